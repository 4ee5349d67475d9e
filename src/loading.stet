// Reads the input files, and turns them into a habitat and a checked survey.
import cli
import io
import ./cameras { Cameras }
import ./command_line { Options }
import ./failures { Failure }
import ./habitat { Habitat }
import ./habitat_file
import ./input { Mistake }
import ./pairs
import ./photos
import ./sightings
import ./survey { Survey }

fn read_input(file: cli.File) -> Text {
  io.read_text(file.path()) catch e { fail Failure.unusable(e.unquoted()) }
}

fn invalid(file: cli.File, mistake: Mistake) -> Failure { :invalid(file.text(), [mistake]) }

pub fn load_habitat(file: cli.File) -> Habitat {
  if habitat_file.read_large(file.path()) is some(large) { return large }
  text = read_input(file)
  habitat.parse(text) catch mistake { fail invalid(file, mistake) }
}

// Stations only count with photos.
fn load_cameras(options: Options, landscape: Habitat) -> Cameras {
  claim if succeeds {
    any read_input(file) returned days {
      file.path() == options.days.path() and cameras.has_days_of(result, days)
    }
  }

  with_stations = options.records is :photos(_, _, _)
  text = read_input(options.cameras)
  var placed = cameras.parse_positions(text, landscape, with_stations) catch mistake {
    fail invalid(options.cameras, mistake)
  }

  if with_stations {
    pairs.check_stations(placed) catch mistake { fail invalid(options.cameras, mistake) }
  }

  days = read_input(options.days)
  cameras.add_working_days(edit placed, days) catch mistake { fail invalid(options.days, mistake) }
  placed
}

fn load_sightings(options: Options, source: cli.File, landscape: Habitat) -> Survey {
  claim if succeeds { survey.has_only_cats(result) }
  claim if succeeds { result.season == options.season }

  // Each row of the sightings file is counted once, for its own animal and camera or else as out of
  // season.
  claim if succeeds {
    any read_input(file) returned text {
      file.path() == source.path() and survey.counts_each_row(result, text)
    }
  }

  // No row is on a day when the days file has its camera off.
  claim if succeeds {
    any read_input(file) returned text {
      any read_input(days_file) returned days {
        file.path() == source.path()
          and days_file.path() == options.days.path()
          and survey.is_on_working_days(text, "date", days)
      }
    }
  }

  working = load_cameras(options, landscape)
  text = read_input(source)
  rows = sightings.parse(text) catch mistake { fail invalid(source, mistake) }
  spec before = working
  spec parsed = rows
  checked = Survey.of(working, rows, options.season) catch rejected {
    fail Failure.invalid(source.text(), rejected.mistakes)
  }

  proof survey.rows_are_counted(checked, parsed, text)
  proof survey.rows_are_possible(parsed, text, before)
  checked
}

fn load_photos(options: Options, source: cli.File, gap: Duration, landscape: Habitat) -> Survey {
  claim if succeeds { survey.has_only_cats(result) }
  claim if succeeds { result.season == options.season }

  // Each row of the photos file is counted once.
  claim if succeeds {
    any read_input(file) returned text {
      file.path() == source.path()
        and survey.counts_each_photo(
          result,
          input.rows_of(text).size,
          photos.unidentified_rows(text),
        )
    }
  }

  // No row is on a day when the days file has its own camera off.
  claim if succeeds {
    any read_input(file) returned text {
      any read_input(days_file) returned days {
        file.path() == source.path()
          and days_file.path() == options.days.path()
          and survey.is_on_working_days(text, "time", days)
      }
    }
  }

  working = load_cameras(options, landscape)
  text = read_input(source)
  taken = photos.parse(text) catch mistake { fail invalid(source, mistake) }
  checked = Survey.of_photos(working, taken, gap, options.season) catch rejected {
    fail Failure.invalid(source.text(), rejected.mistakes)
  }

  proof survey.photos_are_possible(taken, text, working)
  checked
}

pub fn load_survey(options: Options, landscape: Habitat) -> Survey {
  claim if succeeds { survey.has_only_cats(result) }
  claim if succeeds and options.records is :sightings(given) {
    any load_sightings(_, source, _) returned loaded {
      identical(source, given) and identical(result, loaded)
    }
  }

  claim if succeeds and options.records is :photos(given, _, _) {
    any load_photos(_, source, _, _) returned loaded {
      identical(source, given) and identical(result, loaded)
    }
  }

  match options.records {
    :sightings(source) => load_sightings(options, source, landscape)
    :photos(source, gap, _) => load_photos(options, source, gap, landscape)
  }
}

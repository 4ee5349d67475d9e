// Reads the input files, and turns them into a habitat and a checked survey.
import cli
import io
import ./cameras { Cameras }
import ./command_line { Options }
import ./failures { Failure }
import ./habitat { Habitat }
import ./habitat_file
import ./input { Mistake }
import ./pairs
import ./photos
import ./survey { Survey }

fn read_input(file: cli.File) -> Text {
  io.read_text(file.path()) catch e { fail Failure.unusable(e.unquoted()) }
}

fn invalid(file: cli.File, mistake: Mistake) -> Failure { :invalid(file.text(), [mistake]) }

fn load<T: Owned>(file: cli.File, parse: fn(Str) -> T fails Mistake) -> T {
  text = read_input(file)
  parse(text) catch mistake { fail invalid(file, mistake) }
}

pub fn load_habitat(file: cli.File) -> Habitat {
  habitat_file.read_large(file.path()) else load(file, habitat.parse)
}

fn load_sightings(options: Options, source: cli.File, landscape: Habitat) -> Survey {
  claim if succeeds { survey.has_only_cats(result) }
  claim if succeeds { result.season == options.season }

  // Each row of the sightings file is counted once, for its own animal and camera or else as out of
  // season.
  claim if succeeds {
    any read_input(file) returned text {
      file.path() == source.path() and survey.counts_each_row(result, text)
    }
  }

  // No row is on a day when the days file has its camera off.
  claim if succeeds {
    any read_input(file) returned text {
      any read_input(days_file) returned days {
        file.path() == source.path()
          and days_file.path() == options.days.path()
          and survey.is_on_working_days(text, "date", days)
      }
    }
  }

  var traps = load(options.cameras, text => cameras.parse_positions(text, landscape))
  days = read_input(options.days)
  spec idle = traps
  cameras.add_working_days(edit traps, days) catch mistake { fail invalid(options.days, mistake) }
  text = read_input(source)
  sightings = survey.parse_sightings(text) catch mistake { fail invalid(source, mistake) }
  spec working = traps
  spec parsed = sightings
  checked = Survey.of(traps, sightings, options.season) catch rejected {
    fail Failure.invalid(source.text(), rejected.mistakes)
  }

  proof survey.rows_are_counted(checked, parsed, text)
  proof survey.rows_are_possible(parsed, text, working, idle, days)
  checked
}

fn parse_stations(text: Str, landscape: Habitat) -> Cameras {
  claim if succeeds {
    every _, camera in result { camera.periods.is_empty() }
  }

  traps = cameras.parse_positions(text, landscape, with_stations: true)
  pairs.check_stations(traps)
  traps
}

fn load_photos(options: Options, source: cli.File, gap: Duration, landscape: Habitat) -> Survey {
  claim if succeeds { survey.has_only_cats(result) }
  claim if succeeds { result.season == options.season }

  // Each row of the photos file is counted once.
  claim if succeeds {
    any read_input(file) returned text {
      file.path() == source.path()
        and survey.counts_each_photo(
          result,
          input.rows_of(text).size,
          photos.unidentified_rows(text),
        )
    }
  }

  // No row is on a day when the days file has its own camera off.
  claim if succeeds {
    any read_input(file) returned text {
      any read_input(days_file) returned days {
        file.path() == source.path()
          and days_file.path() == options.days.path()
          and survey.is_on_working_days(text, "time", days)
      }
    }
  }

  var traps = load(options.cameras, text => parse_stations(text, landscape))
  days = read_input(options.days)
  spec idle = traps
  cameras.add_working_days(edit traps, days) catch mistake { fail invalid(options.days, mistake) }
  text = read_input(source)
  taken = photos.parse(text) catch mistake { fail invalid(source, mistake) }
  checked = Survey.of_photos(traps, taken, gap, options.season) catch rejected {
    fail Failure.invalid(source.text(), rejected.mistakes)
  }

  proof survey.photos_are_possible(taken, text, traps, idle, days)
  prove survey.is_on_working_days(text, "time", days)
  checked
}

pub fn load_survey(options: Options, landscape: Habitat) -> Survey {
  claim if succeeds { survey.has_only_cats(result) }
  claim if succeeds and options.records is :sightings(given) {
    any load_sightings(_, source, _) returned loaded {
      identical(source, given) and identical(result, loaded)
    }
  }

  claim if succeeds and options.records is :photos(given, _, _) {
    any load_photos(_, source, _, _) returned loaded {
      identical(source, given) and identical(result, loaded)
    }
  }

  match options.records {
    :sightings(source) => load_sightings(options, source, landscape)
    :photos(source, gap, _) => load_photos(options, source, gap, landscape)
  }
}

// The command: it reads the four input files, prints the report and saves the map and sightings.
import cli
import io
import ./cameras { Cameras }
import ./cautions
import ./estimate { Estimate }
import ./failures { Failure, explain }
import ./habitat { Habitat }
import ./habitat_file
import ./input { Mistake }
import ./map { Squares }
import ./command_line { Options }
import ./output_paths
import ./pairs
import ./photos
import ./report
import ./saving { save_map, save_sightings }
import ./survey { Survey }

fn read_input(file: cli.File) -> Text {
  io.read_text(file.path()) catch e { fail Failure.unusable(e.unquoted()) }
}

fn invalid(file: cli.File, mistake: Mistake) -> Failure { :invalid(file.text(), [mistake]) }

fn load<T: Owned>(file: cli.File, parse: fn(Str) -> T fails Mistake) -> T {
  text = read_input(file)
  parse(text) catch mistake { fail invalid(file, mistake) }
}

fn load_sightings(options: Options, source: cli.File, landscape: Habitat) -> Survey {
  claim if succeeds { survey.has_only_cats(result) }
  claim if succeeds { result.season == options.season }

  // Each row of the sightings file is counted once, for its own animal and camera or else as out of
  // season.
  claim if succeeds {
    any read_input(file) returned text {
      file.path() == source.path() and survey.counts_each_row(result, text)
    }
  }

  // No row is on a day when the days file has its camera off.
  claim if succeeds {
    any read_input(file) returned text {
      any read_input(days_file) returned days {
        file.path() == source.path()
          and days_file.path() == options.days.path()
          and survey.is_on_working_days(text, "date", days)
      }
    }
  }

  var traps = load(options.cameras, text => cameras.parse_positions(text, landscape))
  days = read_input(options.days)
  spec idle = traps
  cameras.add_working_days(edit traps, days) catch mistake { fail invalid(options.days, mistake) }
  text = read_input(source)
  sightings = survey.parse_sightings(text) catch mistake { fail invalid(source, mistake) }
  spec working = traps
  spec parsed = sightings
  checked = Survey.of(traps, sightings, options.season) catch rejected {
    fail Failure.invalid(source.text(), rejected.mistakes)
  }

  proof survey.rows_are_counted(checked, parsed, text)
  proof survey.rows_are_possible(parsed, text, working, idle, days)
  checked
}

fn parse_stations(text: Str, landscape: Habitat) -> Cameras {
  claim if succeeds {
    every _, camera in result { camera.periods.is_empty() }
  }

  traps = cameras.parse_positions(text, landscape, with_stations: true)
  pairs.check_stations(traps)
  traps
}

fn load_photos(options: Options, source: cli.File, gap: Duration, landscape: Habitat) -> Survey {
  claim if succeeds { survey.has_only_cats(result) }
  claim if succeeds { result.season == options.season }

  // Each row of the photos file is counted once.
  claim if succeeds {
    any read_input(file) returned text {
      file.path() == source.path()
        and survey.counts_each_photo(
          result,
          input.rows_of(text).size,
          photos.unidentified_rows(text),
        )
    }
  }

  // No row is on a day when the days file has its own camera off.
  claim if succeeds {
    any read_input(file) returned text {
      any read_input(days_file) returned days {
        file.path() == source.path()
          and days_file.path() == options.days.path()
          and survey.is_on_working_days(text, "time", days)
      }
    }
  }

  var traps = load(options.cameras, text => parse_stations(text, landscape))
  days = read_input(options.days)
  spec idle = traps
  cameras.add_working_days(edit traps, days) catch mistake { fail invalid(options.days, mistake) }
  text = read_input(source)
  taken = photos.parse(text) catch mistake { fail invalid(source, mistake) }
  checked = Survey.of_photos(traps, taken, gap, options.season) catch rejected {
    fail Failure.invalid(source.text(), rejected.mistakes)
  }

  proof survey.photos_are_possible(taken, text, traps, idle, days)
  prove survey.is_on_working_days(text, "time", days)
  checked
}

fn load_survey(options: Options, landscape: Habitat) -> Survey {
  claim if succeeds { survey.has_only_cats(result) }
  claim if succeeds and options.records is :sightings(given) {
    any load_sightings(_, source, _) returned loaded {
      identical(source, given) and identical(result, loaded)
    }
  }

  claim if succeeds and options.records is :photos(given, _, _) {
    any load_photos(_, source, _, _) returned loaded {
      identical(source, given) and identical(result, loaded)
    }
  }

  match options.records {
    :sightings(source) => load_sightings(options, source, landscape)
    :photos(source, gap, _) => load_photos(options, source, gap, landscape)
  }
}

fn print(text: Str) {
  io.write_stdout(text) catch e {
    fail Failure.unwritable("the report is incomplete: {e.unquoted()}")
  }
}

fn print_cautions(checked: Survey, landscape: Habitat, range: F64?) {
  for caution in cautions.about(checked, landscape, range) {
    print("\nCaution: {caution.message()}.\n")
  }
}

fn print_map(landscape: Habitat, squares: Squares, checked: Survey, estimated: Estimate) {
  print("\n{map.draw(landscape, squares, checked.cameras)}")
  print_cautions(checked, landscape, estimated.range.best)
}

fn report_on(options: Options, landscape: Habitat, checked: Survey) {
  print(report.totals(checked, landscape))
  estimated = Estimate.of(checked, landscape) catch why {
    // A caution that can't be written mustn't hide why it declined, or change the exit code.
    print_cautions(checked, landscape, none) catch lost { _ = explain(lost) }
    fail Failure.declined(why)
  }

  print("\n{report.results(estimated)}")
  if options.map is some(output) {
    save_map(
      output,
      landscape,
      estimated.homes,
      squares => print_map(landscape, squares, checked, estimated),
    )
  } else {
    print_map(landscape, Squares.of(landscape, estimated.homes), checked, estimated)
  }
}

fn run(options: Options) {
  // The totals and the estimate that are printed are those of the survey that was checked.
  claim before report.totals(shown, _) {
    any load_survey(_, _) returned loaded { identical(shown, loaded) }
  }

  claim before report.results(shown) {
    any load_survey(_, _) returned loaded {
      any Estimate.of(used, _) returned made { identical(used, loaded) and identical(shown, made) }
    }
  }

  // The sightings that are saved are that survey's too.
  claim before photos.to_csv(saved) {
    any load_survey(_, _) returned loaded {
      loaded.thinning is some(thinning) and saved == thinning.visits
    }
  }

  // That survey's cautions are printed with or without an estimate, unless output is lost.
  claim if succeeds or fails :declined(_) {
    any load_survey(_, _) returned loaded {
      any print_cautions(shown, _, _) returned _ { identical(shown, loaded) }
        or any print_cautions(shown, _, _) failed { identical(shown, loaded) }
    }
  }

  claim if succeeds { print_cautions returned _ }

  output_paths.check(options)
  landscape =
    habitat_file.read_large(options.habitat.path()) else load(options.habitat, habitat.parse)
  checked = load_survey(options, landscape)
  unsaved = save_sightings(options, checked)

  // The report is still of use if they weren't saved, but no other failure may hide that.
  report_on(options, landscape, checked) catch failure {
    if unsaved is none { fail failure }
    _ = explain(failure)
  }

  if unsaved is some(failure) { fail failure }
}

fn main() -> u8 {
  options = Options.read() catch e { return cli.report(e) }
  run(options) catch failure { return explain(failure) }
  0
}

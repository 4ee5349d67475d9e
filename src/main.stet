// The command: the order of its steps, and the printing of its report.
import cli
import io
import ./cautions
import ./command_line { Options }
import ./estimate { Estimate }
import ./failures { Failure, explain }
import ./habitat { Habitat }
import ./loading { load_habitat, load_survey }
import ./map { Squares }
import ./output_paths
import ./photos
import ./report
import ./saving { save_map, save_sightings }
import ./survey { Survey }

fn print(text: Str) {
  io.write_stdout(text) catch e {
    fail Failure.unwritable("the report is incomplete: {e.unquoted()}")
  }
}

fn print_cautions(checked: Survey, landscape: Habitat, range: F64?) {
  for caution in cautions.about(checked, landscape, range) {
    print("\nCaution: {caution.message()}.\n")
  }
}

fn print_map(landscape: Habitat, squares: Squares, checked: Survey, estimated: Estimate) {
  print("\n{map.draw(landscape, squares, checked.cameras)}")
  print_cautions(checked, landscape, estimated.range.best)
}

fn report_on(options: Options, landscape: Habitat, checked: Survey) {
  print(report.totals(checked, landscape))
  estimated = Estimate.of(checked, landscape) catch why {
    // A caution that can't be written mustn't hide why it declined, or change the exit code.
    print_cautions(checked, landscape, none) catch lost { _ = explain(lost) }
    fail Failure.declined(why)
  }

  print("\n{report.results(estimated)}")
  if options.map is some(output) {
    save_map(
      output,
      landscape,
      estimated.homes,
      squares => print_map(landscape, squares, checked, estimated),
    )
  } else {
    print_map(landscape, Squares.of(landscape, estimated.homes), checked, estimated)
  }
}

fn run(options: Options) {
  // The totals and the estimate that are printed are those of the survey that was checked.
  claim before report.totals(shown, _) {
    any load_survey(_, _) returned loaded { identical(shown, loaded) }
  }

  claim before report.results(shown) {
    any load_survey(_, _) returned loaded {
      any Estimate.of(used, _) returned made { identical(used, loaded) and identical(shown, made) }
    }
  }

  // The sightings that are saved are that survey's too.
  claim before photos.to_csv(saved) {
    any load_survey(_, _) returned loaded {
      loaded.thinning is some(thinning) and saved == thinning.sightings
    }
  }

  // That survey's cautions are printed with or without an estimate, unless output is lost.
  claim if succeeds or fails :declined(_) {
    any load_survey(_, _) returned loaded {
      any print_cautions(shown, _, _) returned _ { identical(shown, loaded) }
        or any print_cautions(shown, _, _) failed { identical(shown, loaded) }
    }
  }

  claim if succeeds { print_cautions returned _ }

  output_paths.check(options)
  landscape = load_habitat(options.habitat)
  checked = load_survey(options, landscape)
  unsaved = save_sightings(options, checked)

  // The report is still of use if they weren't saved, but no other failure may hide that.
  report_on(options, landscape, checked) catch failure {
    if unsaved is none { fail failure }
    _ = explain(failure)
  }

  if unsaved is some(failure) { fail failure }
}

fn main() -> u8 {
  options = Options.read() catch e { return cli.report(e) }
  run(options) catch failure { return explain(failure) }
  0
}

// Checks, before anything is read, that no output would overwrite an input or the other output.
import cli
import file_details
import io
import ./command_line { Options }
import ./failures { Failure }
import ./saving { sightings_not_saved }

fn protect_inputs(options: Options, option: Str, output: cli.File) {
  for source in [options.cameras, options.days, options.habitat, options.records.file()] {
    is_input = io.is_same_file(source.path(), output.path()) catch e {
      fail Failure.unusable(e.unquoted())
    }

    if is_input {
      fail Failure.unusable("{option} would overwrite the input {source.text()}")
    }
  }
}

// Neither file has to exist yet, and a link to a missing one stands for that file.
fn are_one_file(one: Path, other: Path) -> Bool {
  if io.stat(one) is not none or io.stat(other) is not none { return io.is_same_file(one, other) }
  {
    (first, second) = (file_details.resolve_link(one), file_details.resolve_link(other))
    io.is_within(first, second) and io.is_within(second, first)
  } catch io.Error { reason: :not_folder, .. } {
    false
  }
}

pub fn check(options: Options) {
  if options.map is some(output) { protect_inputs(options, "--map", output) }
  saved = options.save_sightings() else return

  // A path that can't be looked up can't be checked, or saved to.
  _ = io.stat(saved.path()) catch e { fail sightings_not_saved(e) }
  protect_inputs(options, "--save-sightings", saved)
  output = options.map else return
  is_clash = are_one_file(output.path(), saved.path()) catch e { fail sightings_not_saved(e) }
  if is_clash {
    fail Failure.unusable("--map and --save-sightings would overwrite each other")
  }
}

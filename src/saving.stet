// Saves the files that `--save-sightings` and `--map` ask for.
import cli
import file_changes
import io
import ./command_line { Options }
import ./failures { Failure }
import ./habitat { Habitat }
import ./homes { Homes }
import ./map { Squares }
import ./photos
import ./raster
import ./survey { Survey }

// Returns the failure if they were asked for and couldn't be saved.
pub fn save_sightings(options: Options, checked: Survey) -> Failure? {
  (output, thinning) = (try options.save_sightings(), try checked.thinning)
  io.save_or_print(output.path(), add => add(photos.to_csv(thinning.sightings))) catch e {
    return sightings_not_saved(e)
  }

  none
}

pub fn sightings_not_saved(error: io.Error) -> Failure {
  :unwritable("the sightings weren't saved: {error.unquoted()}")
}

// Whether saving to the path puts a new file in its place, as opposed to writing to a pipe, a
// device or whatever a link leads to.
fn is_replaced(path: Path) -> Bool {
  stat = (io.stat_no_follow(path) catch _ { return false }) else return true
  stat.kind == :file
}

// What came of trying to draw the terminal's map and save the raster in one pass over the cells.
type OnePass = saved | skipped | failed_before_report(io.Error) | failed_after_report(io.Error)

// One pass can serve both where the raster goes to a new file. That only gets its name afterward,
// so the report still ends first, and no map is saved if the report is lost.
fn save_in_one_pass(
  path: Path,
  landscape: Habitat,
  homes: Homes,
  end_report: fn(Squares) fails Failure,
) -> OnePass {
  if not is_replaced(path) { return :skipped }
  var is_reported = false
  file_changes.save_by_writer(path, (edit file) => {
    end_report(raster.save(landscape, homes, edit file))
    is_reported = true
  }) catch io.Error(e) {
    return if is_reported { :failed_after_report(e) } else { :failed_before_report(e) }
  }

  :saved
}

// Ends the report, whatever becomes of the map, and then saves the map.
pub fn save_map(
  output: cli.File,
  landscape: Habitat,
  homes: Homes,
  end_report: fn(Squares) fails Failure,
) {
  pass = save_in_one_pass(output.path(), landscape, homes, end_report)
  if pass is :saved { return }
  if pass is not :failed_after_report(_) { end_report(Squares.of(landscape, homes)) }

  // A name in /dev can look missing or like a plain file, and yet can't be replaced. The one pass
  // refuses such a path as invalid, and it has to be written to directly.
  if pass is :failed_before_report(e) | :failed_after_report(e) and e.reason != :invalid {
    fail map_not_saved(e)
  }

  io.save_or_print(output.path(), add => raster.write(landscape, homes, add)) catch e {
    fail map_not_saved(e)
  }
}

fn map_not_saved(error: io.Error) -> Failure {
  :unwritable("the map wasn't saved: {error.unquoted()}")
}

// Saves the files that `--save-sightings` and `--map` ask for.
import cli
import file_changes
import io
import ./command_line { Options }
import ./failures { Failure }
import ./habitat { Habitat }
import ./homes { Homes }
import ./map { Squares }
import ./photos
import ./raster
import ./survey { Survey }

// Returns the failure if they were asked for and couldn't be saved.
pub fn save_sightings(options: Options, checked: Survey) -> Failure? {
  (output, thinning) = (try options.save_sightings(), try checked.thinning)
  io.save_or_print(output.path(), add => add(photos.to_csv(thinning.visits))) catch e {
    return sightings_not_saved(e)
  }

  none
}

pub fn sightings_not_saved(error: io.Error) -> Failure {
  :unwritable("the sightings weren't saved: {error.unquoted()}")
}

// Whether saving to the path puts a new file in its place, as opposed to writing to a pipe, a
// device or whatever a link leads to.
fn is_replaced(path: Path) -> Bool {
  stat = (io.stat_no_follow(path) catch _ { return false }) else return true
  stat.kind == :file
}

// The report has to end before the map is saved. The same pass over the cells can serve both where
// the raster goes to a new file, since that only gets its name afterward.
pub fn save_map(
  output: cli.File,
  landscape: Habitat,
  homes: Homes,
  end_report: fn(Squares) fails Failure,
) {
  var has_ended = false
  if is_replaced(output.path()) {
    {
      file_changes.save_by_writer(output.path(), (edit file) => {
        squares = raster.save(landscape, homes, edit file)
        has_ended = true
        end_report(squares)
      })

      return
    } catch io.Error(e) {
      if not has_ended { end_report(Squares.of(landscape, homes)) }
      has_ended = true
      if e.reason != :invalid { fail map_not_saved(e) }
    }
  }

  if not has_ended { end_report(Squares.of(landscape, homes)) }
  io.save_or_print(output.path(), add => raster.write(landscape, homes, add)) catch e {
    fail map_not_saved(e)
  }
}

fn map_not_saved(error: io.Error) -> Failure {
  :unwritable("the map wasn't saved: {error.unquoted()}")
}

// The ways that a run can fail, with the message and the exit code of each.
import io
import system
import ./estimate { Declined }
import ./input { Mistake }

pub type Failure =
  | invalid(file: Text, mistakes: List<Mistake>)
  | unusable(Text)
  | unwritable(Text)
  | declined(Declined)

// Prints the message on standard error, with any control characters escaped, and returns the code.
fn complain(exit_code: u8, message: Str) -> u8 {
  io.report(exit_code, "leopards: {system.unquoted_line(message)}")
}

// Prints the failure, and returns its exit code.
pub fn explain(failure: Failure) -> u8 {
  match failure {
    :invalid(file, mistakes) => {
      for mistake in mistakes {
        place = if mistake.line is some(line) { "{file}:{line}" } else { "{file}" }
        _ = complain(1, "{place}: {mistake.message}")
      }

      1
    }
    :unusable(message) => complain(2, message)
    :unwritable(message) => complain(3, message)
    :declined(why) => complain(4, "no estimate of density: {why.reason}")
  }
}

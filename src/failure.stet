// The ways in which the command can fail.
import io
import system

// Each case holds the message for the user.
pub type Failure = bad_data(Text) | bad_argument(Text) | write_failed(Text)

// Prints the message, and returns the exit code.
pub fn Failure.report(self) -> u8 {
  (exit_code, message) = match self {
    :bad_data(message) => (u8(1), message)
    :bad_argument(message) => (u8(2), message)
    :write_failed(message) => (u8(3), message)
  }

  io.report(exit_code, "basins: {system.unquoted_line(message)}")
}

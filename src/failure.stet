// What can go wrong in a run, and how the user is told.
import io
import system

// Each text is the message for the user. A reader that has gone, as `head` does, needs none.
pub type Failure = bad_input(Text) | output_lost(Text) | reader_gone

pub type ErrorCode = u8 where it >= 2

fn report_error(exit_code: u8, message: Str) -> u8 {
  io.report(exit_code, "wedgecheck: {system.unquoted_line(message)}")
}

// Tells the user, and returns the exit code. `outcome` ends the message.
pub fn Failure.report(self, outcome: Str = "") -> ErrorCode {
  match self {
    :bad_input(message) => report_error(2, message + outcome)
    :output_lost(message) => report_error(3, message + outcome)
    :reader_gone => 141
  }
}

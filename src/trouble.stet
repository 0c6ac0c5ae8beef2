// The ways that a command can end badly, and the printing that may cause one.
import io

pub table Trouble | exit_code: u8 {
  disagreement    | 1
  bad_input       | 2
  lost_output     | 3
}

pub data Failure { trouble: Trouble, message: Text }

pub fn bad_input(message: Str) -> Failure { Failure { trouble: :bad_input, message } }

pub fn print(text: [u8]) {
  io.write_stdout(text) catch e {
    fail Failure { trouble: :lost_output, message: "the output is incomplete: {e}" }
  }
}

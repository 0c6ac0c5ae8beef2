// The ways that a command can end badly, and the printing that may cause one.
import io

pub table Trouble | exit_code: u8 {
  disagreement    | 1
  bad_input       | 2
  lost_output     | 3
}

pub data Failure { trouble: Trouble, message: Text }

pub fn bad_input(message: Str) -> Failure { Failure { trouble: :bad_input, message } }

// A run goes on after a disagreement with the old router, so this comes at its end.
pub fn fail_on_disagreement(count: Int) {
  if count > 0 {
    fail Failure { trouble: :disagreement, message: "the two routers disagree" }
  }
}

pub fn print(text: [u8]) {
  io.write_stdout(text) catch e {
    fail Failure { trouble: :lost_output, message: "the output is incomplete: {e}" }
  }
}

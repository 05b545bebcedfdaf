// What can go wrong in a run, and its exit codes.
import io

pub table Trouble | exit_code: u8 {
  mismatch        | 1
  bad_input       | 2
  lost_output     | 3
}

pub data Failure { trouble: Trouble, message: Text }

// Refuses to run, because of a file or a folder.
pub fn refusal(path: Str, reason: Str) -> Failure { bad_input("{path}: {reason}") }

pub fn refusal_at(path: Str, line_number: Int, reason: Str) -> Failure {
  refusal("{path}:{line_number}", reason)
}

pub fn unusable(error: io.Error) -> Failure { bad_input(error.unquoted()) }

fn bad_input(message: Str) -> Failure { Failure { trouble: :bad_input, message } }

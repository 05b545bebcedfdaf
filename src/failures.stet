// What can go wrong in a run, and its exit codes.
import io

pub table Trouble | exit_code: u8 {
  mismatch        | 1
  bad_input       | 2
  lost_output     | 3
}

// Something to report when the run is over.
pub data Failure { trouble: Trouble, message: Text }

// Input or options that can't be used. A refusal ends the run before it prints or writes anything.
pub data Refusal { message: Text }

pub fn refusal(path: Str, reason: Str) -> Refusal { Refusal { message: "{path}: {reason}" } }

pub fn refusal_at(path: Str, line_number: Int, reason: Str) -> Refusal {
  refusal("{path}:{line_number}", reason)
}

pub fn unusable(error: io.Error) -> Refusal { Refusal { message: error.unquoted() } }

// Why a command stopped, in the form that main prints.

pub table Reason | exit_code: u8 {
  bad_input      | 1
  usage          | 2
  read_failed    | 2
  write_failed   | 3
}

// The message may have several lines.
pub data Failure { reason: Reason, message: Text }

// Refuses what an input holds.
pub fn bad_input(message: Str) -> Failure { Failure { reason: :bad_input, message } }

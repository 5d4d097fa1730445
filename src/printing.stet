// Standard output, which the reports and the text of `show` and `sets` go to.

import io
import ./failure { Failure }

pub fn print(text: Str) {
  claim if succeeds { io.printed() == text.bytes }

  io.with_stdout(add => add(text)) catch e {
    fail Failure { reason: :write_failed, message: "the output is incomplete: {e.reason}" }
  }
}

// Saves the level that `build` has made.

import cli
import io
import ../failure { Failure }
import ../level { Level }
import ../level_file
import ./deleting

// Saves a level whole or not at all, unless that would overwrite one of its sources, mix it with
// the report, or replace anything but a level.
pub fn save_level(level: Level, out: cli.File, sources: [cli.File]) {
  claim never uses files except [files.read, io.save]
  claim before io.save(path, contents, _) {
    path == out.path()
      and contents == level_file.encode(level)
      and every source in sources { io.is_same_file(source.path(), path) returned false }
  }

  claim before io.save(path, _, _) { build_may_replace(path) }
  claim io.save.calls.size <= 1
  claim if succeeds { io.save returned _ }

  {
    for source in sources {
      if io.is_same_file(source.path(), out.path()) {
        fail Failure { reason: :usage, message: "{out.text()}: --out is one of the inputs" }
      }
    }

    if receives_report(out) {
      fail Failure { reason: :usage, message: "{out.text()}: --out is where the report is printed" }
    }

    // Encoding comes first, to leave the file little time to change between the check and the save.
    encoded = level_file.encode(level)
    require_replaceable(out)
    io.save(out.path(), encoded)
  } catch io.Error(e) {
    fail Failure { reason: :write_failed, message: "{out.text()}: {e.reason}" }
  }
}

// A device such as /dev/null keeps nothing, so there a level and a report can't spoil each other.
fn receives_report(out: cli.File) -> Bool {
  stat = io.stat(out.path()) else return false
  stat.kind is not :char_device and io.is_same_file(out.path(), "/dev/stdout")
}

// A regular file may be replaced only if it's empty or begins as a level does. Anything else is
// left to the save, since reading a pipe or a device could wait forever or use up someone's input.
fn require_replaceable(out: cli.File) {
  stat = io.stat(out.path()) else return
  if stat.kind is not :file { return }

  is_level = deleting.passes_as_level(io.open(out.path()), may_be_empty: true) catch e {
    fail not_replaced(out, "it can't be read: {e.reason}")
  }

  if not is_level { fail not_replaced(out, "it isn't a version 1 level file") }
}

pub fn not_replaced(out: cli.File, why: Str) -> Failure {
  Failure { reason: :write_failed, message: "{out.text()}: it wasn't replaced, since {why}" }
}

// ## The terms of the claims

// Whether the system has said that no regular file is there, or else what's been read of it shows
// that it's empty or begins as a level does.
spec fn build_may_replace(path: Path) -> Bool {
  last io.stat(path) returned found
    and if found is some(stat) and stat.kind is :file {
      every contents: List<u8> {
        if io.holds(path.display(), contents) {
          contents.is_empty() or contents.starts_with("TLVL\u{1}")
        }
      }
    }
}

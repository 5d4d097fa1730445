// Saves the level that `build` has made.

import cli
import io
import ../level { Level }
import ../level_file
import ./deleting
import ./save_error { SaveError }

// Saves a level whole or not at all, unless that would overwrite one of its sources, mix it with
// the report, or replace anything but a level.
pub fn save_level(level: Level, out: cli.File, sources: [cli.File]) {
  claim never uses files except [files.read, io.save]
  claim before io.save(path, contents, _) {
    path == out.path()
      and contents == level_file.encode(level)
      and every source in sources { io.is_same_file(source.path(), path) returned false }
  }

  claim before io.save(path, _, _) { build_may_replace(path) }
  claim io.save.calls.size <= 1
  claim if succeeds { io.save returned _ }

  {
    for source in sources {
      if io.is_same_file(source.path(), out.path()) { fail SaveError.is_input }
    }

    if receives_report(out) { fail SaveError.is_report }

    // Encoding comes first, to leave the file little time to change between the check and the save.
    encoded = level_file.encode(level)
    require_replaceable(out)
    io.save(out.path(), encoded)
  } catch e {
    fail match e {
      SaveError(problem) => problem.to_failure(out)
      io.Error(cause) => SaveError.system(cause.reason).to_failure(out)
    }
  }
}

// A device such as /dev/null keeps nothing, so there a level and a report can't spoil each other.
fn receives_report(out: cli.File) -> Bool {
  stat = io.stat(out.path()) else return false
  stat.kind is not :char_device and io.is_same_file(out.path(), "/dev/stdout")
}

// A regular file may be replaced only if it's empty or begins as a level does. Anything else is
// left to the save, since reading a pipe or a device could wait forever or use up someone's input.
fn require_replaceable(out: cli.File) {
  stat = io.stat(out.path()) else return
  if stat.kind is not :file { return }

  is_level = deleting.passes_as_level(io.open(out.path()), may_be_empty: true) catch e {
    fail SaveError.keeps_file(deleting.unreadable(e))
  }

  if not is_level { fail SaveError.keeps_file(deleting.not_a_level) }
}

// ## The terms of the claims

// Whether the system has said that no regular file is there, or else what's been read of it shows
// that it's empty or begins as a level does.
spec fn build_may_replace(path: Path) -> Bool {
  last io.stat(path) returned found
    and if found is some(stat) and stat.kind is :file {
      every contents: List<u8> {
        if io.holds(path.display(), contents) {
          contents.is_empty() or contents.starts_with("TLVL\u{1}")
        }
      }
    }
}

// Puts a new folder of levels in the place of `--out`, in one step.
//
// The levels are written in a stage, which is a private, locked folder beside `--out`. A swap then
// leaves the old folder in the stage. Another program may have saved something in it at any moment,
// so it's never removed whole, as std/file_trees would: each entry is deleted or moved back.
//
// A save calls `open`, `clear`, `fill`, `replace` if the folder wasn't empty, and `close`. This
// file makes, locks and removes the stage. `fill` and `replace` are in stage_saving.stet, and
// `clear` is in stage_clearing.stet, which lists what a killed run can leave.

part stage_saving, stage_clearing

import cli
import file_details
import file_trees
import fnv
import io
import system { Disk, Fs, OpenFile }
import unix { FileControl, FileInfo }
import ./deleting
import ../level { NamedLevel }
import ../level_file
import ./handles { error_at, kind_of, open_in, rename_new }
import ./names { checked_file_name, file_name }
import ./permissions { Permissions }
import ./save_error { SaveError }

pub type Stage {
  out: cli.File,
  parent: OpenFile,       // The folder that has both `--out` and the stage.
  target_name: List<u8>,  // The name of `--out` there.
  name: List<u8>,         // The stage's name there.
  folder: io.Folder,
  lock: io.File,  // Keeps other runs out for as long as it's open.
}

// The names in a stage. Any folder there but the draft may hold another program's files.
const lock_name = ".partial-tree-lock"
const draft = "draft"  // Levels that are still being written. It has never been `--out`.
const spare = "spare"  // What's swapped with `--out`: the new folder, and then the old one.
const taken = "taken"  // Entries that are being judged, where no other program can replace them.
const aside = "-old"   // Ends the name of a folder that has made way for the one without it.

// ## Opening and closing

// Makes the stage, or takes over the one that a killed run left.
pub fn Stage.open(out: cli.File) -> Stage {
  last_name = out.text().split('/').filter(name => not name.is_empty()).last() else ""
  if last_name is "" | "." | ".." or file_trees.is_unfinished(last_name) {
    fail SaveError.invalid_folder_name
  }

  parent = match FileInfo.open_parent(out.path(), :manage) {
    :ok(handle) => handle
    :failed(reason) => fail io.error(out.path(), reason)
  }

  target_name = system.raw_name_bytes(last_name)
  if kind_of(parent, target_name) is some(kind) and kind is not :folder { fail SaveError.exists }

  name = stage_name(target_name)
  if Fs.mkdir(parent.entry(name), :private_and_owned) is :failed(reason) and reason is not :exists {
    fail error_at(name, reason)
  }

  (folder, lock) = open_and_lock(parent, name) catch e {
    _ = FileControl.remove_folder_in(parent, name)  // If it's empty.
    fail e
  }

  Stage { out, parent, target_name, name, folder, lock }
}

// The runtime lets us make only the names that std's own saves use beside `--out`, so both of these
// forms are copied from std. That includes where a long name is cut: one byte more or less, and the
// name is denied. std doesn't document the long form, but test/overwrite.sh notices if it changes.
fn stage_name(target_name: [u8]) -> List<u8> {
  usual = concat([".partial-tree-of-", target_name])
  if usual.size <= max_name_bytes { return usual }
  hash = fnv.hash_64(target_name).hex(16)
  concat([".", target_name[..bytes_that_std_keeps], ".{hash}.saving~"])
}

const max_name_bytes = 255  // The longest name that a folder's entry can have.
const bytes_that_std_keeps = 222

fn open_and_lock(parent: OpenFile, name: [u8]) -> (io.Folder, io.File) {
  {
    folder = open_in(parent, name)
    (folder, take_lock(folder))
  } catch io.Error(e) {
    fail match e.reason {
      // The stage and its lock go missing when the run that had them ends.
      :busy | :missing => SaveError.in_progress
      :denied | :not_folder => SaveError.stage_in_the_way(system.decode_file_name(name), e.reason)
      else => SaveError.system(e.reason)
    }
  }
}

fn take_lock(folder: io.Folder) -> io.File {
  lock = folder.open_to_write(lock_name, mode: 0o600, durable: false)
  if Disk.lock(lock.handle, system.in_use_byte, 1, :exclusive) is :failed(reason) {
    fail lock.error(reason)
  }

  // Another run may have removed or replaced the file between our opening it and locking it.
  current = folder.stat(lock_name) else fail SaveError.in_progress
  if not current.is_same_file(lock.stat()) { fail SaveError.in_progress }
  lock
}

// Clears the stage and removes it. It fails only if more than levels may have been left there.
pub fn Stage.close(self) {
  @clear() catch e {
    if not @has_nothing_to_keep() {
      fail SaveError.left_in_stage(system.decode_file_name(@name), e.reason)
    }
  }

  @unlock()
}

// If this fails, the next run takes the stage over.
fn Stage.unlock(self) {
  @folder.remove(lock_name, durable: false) catch _ { return }
  _ = FileControl.remove_folder_in(@parent, @name)
}

// ## Shared by both parts

// Opens the folder that's at `--out` now.
fn Stage.target(self) -> io.Folder { open_in(@parent, @target_name) }

fn Stage.has_target(self) -> Bool { kind_of(@parent, @target_name) is not none }

// Makes a change of folders durable, where the disk and the user's rights allow that.
fn Stage.make_durable(self) {
  io.sync_parent(@out.path())
  @folder.sync()
}

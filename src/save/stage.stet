// Puts a new folder of levels in the place of `--out`, in one step.
//
// The levels are written in a stage, which is a private, locked folder beside `--out`. A swap then
// leaves the old folder in the stage. Another program may have saved something in it at any moment,
// so it's never removed whole, as std/file_trees would: each entry is deleted or moved back.

import cli
import file_details
import file_trees
import fnv
import io
import system { Disk, Fs, FsError, OpenFile }
import unix { FileControl, FileInfo }
import ./deleting
import ../level { Level }
import ../level_file
import ./permissions { Permissions }
import ./save_error { SaveError }

// A level, and the name of its file.
pub data Entry { name: Str, level: read Level }

pub type Stage {
  out: cli.File,
  parent: OpenFile,
  target_name: List<u8>,
  name: List<u8>,
  folder: io.Folder,
  lock: io.File,
}

// The names in a stage. Any folder there but the draft may hold another program's files.
const lock_name = ".partial-tree-lock"
const draft = "draft"  // Levels that are still being written. It has never been `--out`.
const spare = "spare"  // What's swapped with `--out`: the new folder, and then the old one.
const taken = "taken"  // Entries that are being judged, where no other program can replace them.
const aside = "-old"   // Ends the name of a folder that has made way for the one without it.

// Makes the stage, or takes over the one that a killed run left.
pub fn Stage.open(out: cli.File) -> Stage {
  last_name = out.text().split('/').filter(name => not name.is_empty()).last() else ""
  if last_name is "" | "." | ".." or file_trees.is_unfinished(last_name) {
    fail SaveError.invalid_folder_name
  }

  parent = match FileInfo.open_parent(out.path(), :manage) {
    :ok(handle) => handle
    :failed(reason) => fail io.error(out.path(), reason)
  }

  target_name = system.raw_name_bytes(last_name)
  if kind_of(parent, target_name) is some(kind) and kind is not :folder { fail SaveError.exists }

  name = stage_name(target_name)
  if Fs.mkdir(parent.entry(name), :private_and_owned) is :failed(reason) and reason is not :exists {
    fail error_at(name, reason)
  }

  (folder, lock) = open_and_lock(parent, name) catch e {
    _ = FileControl.remove_folder_in(parent, name)  // If it's empty.
    fail e
  }

  Stage { out, parent, target_name, name, folder, lock }
}

// The limits allow only the names that std's own saves use beside `--out`.
fn stage_name(target_name: [u8]) -> List<u8> {
  usual = concat([".partial-tree-of-", target_name])
  if usual.size <= 255 { return usual }
  concat([".", target_name[..222], ".{fnv.hash_64(target_name).hex(16)}.saving~"])
}

fn open_and_lock(parent: OpenFile, name: [u8]) -> (io.Folder, io.File) {
  {
    folder = open_in(parent, name)
    (folder, take_lock(folder))
  } catch io.Error(e) {
    fail match e.reason {
      // The stage and its lock go missing when the run that had them ends.
      :busy | :missing => SaveError.in_progress
      :denied | :not_folder => SaveError.stage_in_the_way(system.decode_file_name(name), e.reason)
      else => SaveError.system(e.reason)
    }
  }
}

fn take_lock(folder: io.Folder) -> io.File {
  lock = folder.open_to_write(lock_name, mode: 0o600, durable: false)
  if Disk.lock(lock.handle, system.in_use_byte, 1, :exclusive) is :failed(reason) {
    fail lock.error(reason)
  }

  // Another run may have removed or replaced the file between our opening it and locking it.
  current = folder.stat(lock_name) else fail SaveError.in_progress
  if not current.is_same_file(lock.stat()) { fail SaveError.in_progress }
  lock
}

// Opens the folder that's at `--out` now.
fn Stage.target(self) -> io.Folder { open_in(@parent, @target_name) }

fn Stage.has_target(self) -> Bool { kind_of(@parent, @target_name) is not none }

// ## Saving

// Saves the levels if `--out` is new or empty, and otherwise returns false.
pub fn Stage.fill(self, entries: [Entry]) -> Bool {
  claim never uses FileControl.swap_in
  claim before Fs.rename(_, _) { has_kept_permissions() }

  is_new = not @has_target()
  if is_new {
    @folder.make_folders(draft, durable: false)
    @write(entries)
  } else {
    names = @target().list_names() catch io.Error { reason: :denied, .. } { return false }
    if not names.is_empty() { return false }
    wanted = @make_draft_like_target()
    @write(entries)
    permissions.require_same(@target(), wanted)
  }

  @rename_spare(is_new) catch e {
    if e.reason is not :exists | :not_empty { fail e }
    @clear()
    return false
  }

  @make_durable()
  true
}

// Neither rename can replace a folder that has anything in it.
fn Stage.rename_spare(self, is_new: Bool) {
  if is_new {
    rename_new(@folder.handle, spare, @parent, @target_name)
  } else if Fs.rename(@folder.handle.entry(spare), @parent.entry(@target_name)) is :failed(reason) {
    fail error_at(@target_name, reason)
  }
}

// Saves the levels in place of a folder that holds only levels.
pub fn Stage.replace(self, entries: [Entry]) {
  claim before Stage.swap(_) { Stage.swap called or has_kept_permissions() }

  wanted = @make_draft_like_target()
  @write(entries)

  // Writing the levels takes time, in which the old folder may have changed.
  deleting.require_only_levels(@target())
  permissions.require_same(@target(), wanted)
  @swap()
  @require_harmless_swap(entries, wanted) catch e {
    @swap()
    fail e
  }

  @make_durable()
}

// The permissions come before the levels, so that those get what any new file in `--out` would.
fn Stage.make_draft_like_target(self) -> Permissions {
  target = @target()
  @folder.make_folders(draft, mode: file_details.metadata_of(target).mode & 0o777, durable: false)
  permissions.copy_from(target, to: @folder.subfolder(draft))
}

// Fills the draft, which becomes the spare folder only once its levels are safely on the disk.
fn Stage.write(self, entries: [Entry]) {
  new = @folder.subfolder(draft)
  for entry in entries {
    if entry.name.char_list().any(char => char is '\u{0}'..='\u{1f}' | '\u{7f}'..='\u{9f}') {
      fail SaveError.control_character
    }

    file = new.create_new(entry.name, replacing: none)
    file.write_at(0, level_file.encode(entry.level))
    file.close()
  }

  new.sync_tree()
  rename_new(@folder.handle, draft, @folder.handle, spare)

  // The old folder will be moved to the stage, so a power cut mustn't take that away.
  @make_durable()
}

fn Stage.swap(self) {
  match FileControl.swap_in(@folder.handle, spare, @parent, @target_name) {
    :done => {}
    :failed(reason) => fail error_at(@target_name, reason)
    :unsupported => {
      rename_new(@parent, @target_name, @folder.handle, "{spare}{aside}")
      rename_new(@folder.handle, spare, @parent, @target_name)
      rename_new(@folder.handle, "{spare}{aside}", @folder.handle, spare)
    }
  }
}

// Whatever arrived just before the swap will be moved to the new folder. But that can't be done if
// a new level has its name, and a subfolder can't be moved by someone who may not write it.
fn Stage.require_harmless_swap(self, entries: [Entry], wanted: Permissions) {
  old_folder = @folder.subfolder(spare)
  permissions.require_same(old_folder, wanted)
  new_names = Set.of(entries.map(entry => Text(entry.name)))
  for entry in old_folder.list() {
    if entry.stat.kind is :folder or new_names.has(entry.name) {
      deleting.require_deletable(old_folder, entry.name)
    }
  }
}

// Makes a change of folders durable, where the disk and the user's rights allow that.
fn Stage.make_durable(self) {
  io.sync_parent(@out.path())
  @folder.sync()
}

// ## Clearing away

// Empties the stage of what this run or a killed one has left there. Levels are deleted, and
// anything else is moved to `--out`.
pub fn Stage.clear(self) {
  @remove_draft()

  // The run was stopped between two folders, on a disk that can't swap.
  for name in @subfolders() {
    if name.strip_suffix(aside) is some(other) and @folder.exists(other) {
      rename_new(@folder.handle, system.raw_name_bytes(name), @parent, @target_name)
    }
  }

  names = @subfolders()
  if names.is_empty() { return }

  // A power cut mustn't bring back a folder that has been emptied.
  @make_durable()
  @folder.make_folders(taken, mode: 0o700)
  old_folders = names.filter(name => name != taken)
  for name in old_folders { @take_entries(name) }
  @settle()

  // A program that has a folder open can add to it until it's gone, so this has to be quick.
  for name in old_folders {
    while not @folder.remove_folder_if_empty(name, durable: false) { @take_entries(name) }
  }

  @settle()
  _ = @folder.remove_folder_if_empty(taken, durable: false)
}

fn Stage.remove_draft(self) { @folder.remove_tree(draft, durable: false) }

fn Stage.take_entries(self, name: Str) {
  (from, into) = (@folder.subfolder(name), @folder.subfolder(taken))
  for entry in from.list_names() {
    raw = system.raw_name_bytes(entry)
    if into.exists(entry) { @settle() }
    rename_new(from.handle, raw, into.handle, raw) catch io.Error { reason: :missing, .. } {}
  }
}

fn Stage.subfolders(self) -> List<Text> {
  @folder.list().filter(entry => entry.stat.kind is :folder).map(entry => copy entry.name)
}

// Deletes the levels that were taken, and moves the rest to `--out`, if that has been made.
fn Stage.settle(self) {
  folder = @folder.subfolder(taken)
  for name in folder.list_names() {
    if not remove_if_level(folder, name) and @has_target() { @put_back(folder, name) }
  }

  // An entry has to outlast the folder that it came from.
  if @has_target() { @target().sync() } else { folder.sync() }
}

fn remove_if_level(folder: io.Folder, name: Str) -> Bool {
  claim never uses files except [files.read, io.Folder.remove]
  claim before io.Folder.remove(above, removed, _) { deleting.overwrite_may_delete(above, removed) }

  if deleting.why_kept(folder, name) is not none { return false }
  folder.remove(name, durable: false)
  true
}

// Moves an entry to `--out`, under another name if its own has been taken meanwhile.
fn Stage.put_back(self, from: io.Folder, name: Str) {
  var new_name = Text(name), attempts = 0
  loop {
    from.rename_new(
      name,
      new_name,
      durable: false,
      into: @target(),
    ) catch io.Error { reason: :exists, .. } {
      attempts += 1
      new_name = "{name.first_bytes(230)}.{attempts}"
      continue
    }

    break
  }

  if attempts > 0 {
    io.print_error(
      "{@out.text()}: two files were saved as {name}, so one of them is now {new_name}"
    )
  }
}

// Clears the stage and removes it. It fails only if more than levels may have been left there.
pub fn Stage.close(self) {
  @clear() catch e {
    if not @has_nothing_to_keep() {
      fail SaveError.left_in_stage(system.decode_file_name(@name), e.reason)
    }
  }

  @unlock()
}

// If this fails, the next run takes the stage over.
fn Stage.unlock(self) {
  @folder.remove(lock_name, durable: false) catch _ { return }
  _ = FileControl.remove_folder_in(@parent, @name)
}

fn Stage.has_nothing_to_keep(self) -> Bool {
  {
    for name in @subfolders().filter(name => name != draft) {
      if name.ends_with(aside) { return false }
      deleting.require_only_levels(@folder.subfolder(name))
    }
  } catch _ {
    return false
  }

  true
}

// ## Names in an open folder

fn kind_of(parent: OpenFile, name: [u8]) -> system.FileKind? {
  match Fs.stat_path(parent.entry(name)) {
    :ok(stat) => stat.kind
    :failed(:missing) => none
    :failed(reason) => fail error_at(name, reason)
  }
}

// `parent` needn't be readable, so it can't be an io.Folder.
fn open_in(parent: OpenFile, name: [u8]) -> io.Folder {
  match Disk.open(parent.entry(name), :manage, :private) {
    :ok(handle) => file_details.folder_of(io.File.of(handle, system.decode_file_name(name)))
    :failed(reason) => fail error_at(name, reason)
  }
}

fn rename_new(from: OpenFile, name: [u8], into: OpenFile, new_name: [u8]) {
  if FileControl.rename_new_in(from, name, into, new_name) is :failed(reason) {
    fail error_at(name, reason)
  }
}

fn error_at(name: [u8], reason: FsError) -> io.Error {
  io.Error { path: system.decode_file_name(name), reason }
}

// ## The terms of the claims

// Whether the draft has been given some permissions, and the latest check found those in `--out`.
spec fn has_kept_permissions() -> Bool {
  last permissions.copy_from returned given
    and last permissions.require_same(_, wanted) returned _
    and wanted == given
}

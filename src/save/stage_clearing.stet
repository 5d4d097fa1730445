// Empties the stage, without losing anything that another program saved.
//
// A run clears the stage when it starts and when it ends. Beside the lock, this is what it may
// find, from its own work or from a run that was killed:
//
//   draft                Levels that were being written. It's deleted whole.
//   spare and spare-old  Half of a swap on a disk that can't swap, so `--out` is missing.
//                        spare-old was `--out`, and goes back there. spare is then as below.
//   spare or spare-old   The new levels before a swap, or the old folder after it. There's no
//                        telling which, so its entries are judged one by one.
//   taken                Entries that weren't judged yet, or that had no `--out` to go back to.
//
// An earlier version of the program had other names for spare and spare-old. So a folder of any
// unknown name is treated as spare is, and any name with -old after it as spare-old is.

part of stage

// Deletes the levels in the stage, and moves anything else to `--out`.
pub fn Stage.clear(self) {
  @remove_draft()
  @undo_half_swap()
  @remove_old_folders()
}

fn Stage.remove_draft(self) { @folder.remove_tree(draft, durable: false) }

fn Stage.undo_half_swap(self) {
  for name in @subfolders() {
    if name.strip_suffix(aside) is some(other) and @folder.exists(other) {
      rename_new(@folder.handle, system.raw_name_bytes(name), @parent, @target_name)
    }
  }
}

// A program that has an old folder open can add to it until it's gone, or replace a level there
// just after that was judged. So each entry is moved to `taken` first, and is judged there.
fn Stage.remove_old_folders(self) {
  names = @subfolders()
  if names.is_empty() { return }

  // A power cut mustn't bring back a folder that has been emptied.
  @make_durable()
  @folder.make_folders(taken, mode: 0o700)
  old_folders = names.filter(name => name != taken)
  @drain(old_folders)
  @remove_drained(old_folders)
  _ = @folder.remove_folder_if_empty(taken, durable: false)
}

// Settles what the folders hold while they're still there, so that each kept entry is durable in
// its new place before its old one goes. This is slow, and more may arrive meanwhile.
fn Stage.drain(self, old_folders: [Text]) {
  for name in old_folders { @take_entries(name) }
  @settle_taken()
}

// Removes the folders, and only then settles what arrived in them during `drain`. Settling it first
// would give a busy program the time to add more, again and again.
fn Stage.remove_drained(self, old_folders: [Text]) {
  for name in old_folders {
    while not @folder.remove_folder_if_empty(name, durable: false) { @take_entries(name) }
  }

  @settle_taken()
}

// Moves an old folder's entries to `taken`, which is settled first if it has one of the same name.
fn Stage.take_entries(self, old_folder: Str) {
  (from, into) = (@folder.subfolder(old_folder), @folder.subfolder(taken))
  for entry in from.list_names() {
    raw = system.raw_name_bytes(entry)
    if into.exists(entry) { @settle_taken() }
    rename_new(from.handle, raw, into.handle, raw) catch io.Error { reason: :missing, .. } {}
  }
}

// Deletes the levels that were taken, and moves the rest to `--out`, if that has been made.
fn Stage.settle_taken(self) {
  folder = @folder.subfolder(taken)
  for name in folder.list_names() {
    if not remove_if_level(folder, name) and @has_target() { @put_back(folder, name) }
  }

  // An entry has to outlast the folder that it came from.
  if @has_target() { @target().sync() } else { folder.sync() }
}

fn remove_if_level(folder: io.Folder, name: Str) -> Bool {
  claim never uses files except [files.read, io.Folder.remove]
  claim before io.Folder.remove(above, removed, _) { deleting.overwrite_may_delete(above, removed) }

  if deleting.why_kept(folder, name) is not none { return false }
  folder.remove(name, durable: false)
  true
}

// A name is cut to this, so that a dot and any number still fit in `max_name_bytes`.
const max_bytes_before_number = 230

// Moves an entry to `--out`, under another name if its own has been taken meanwhile.
fn Stage.put_back(self, from: io.Folder, name: Str) {
  var new_name = Text(name), attempts = 0
  loop {
    from.rename_new(
      name,
      new_name,
      durable: false,
      into: @target(),
    ) catch io.Error { reason: :exists, .. } {
      attempts += 1
      new_name = "{name.first_bytes(max_bytes_before_number)}.{attempts}"
      continue
    }

    break
  }

  if attempts > 0 {
    io.print_error(
      "{@out.text()}: two files were saved as {name}, so one of them is now {new_name}"
    )
  }
}

// Whether the stage is known to hold only levels, and no folder that may have to go back whole.
fn Stage.has_nothing_to_keep(self) -> Bool {
  {
    for name in @subfolders().filter(name => name != draft) {
      if name.ends_with(aside) { return false }
      deleting.require_only_levels(@folder.subfolder(name))
    }
  } catch _ {
    return false
  }

  true
}

fn Stage.subfolders(self) -> List<Text> {
  @folder.list().filter(entry => entry.stat.kind is :folder).map(entry => copy entry.name)
}

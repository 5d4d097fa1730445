// Empties the stage, without losing anything that another program saved.

part of stage

// Empties the stage of what this run or a killed one has left there. Levels are deleted, and
// anything else is moved to `--out`.
pub fn Stage.clear(self) {
  @remove_draft()

  // The run was stopped between two folders, on a disk that can't swap.
  for name in @subfolders() {
    if name.strip_suffix(aside) is some(other) and @folder.exists(other) {
      rename_new(@folder.handle, system.raw_name_bytes(name), @parent, @target_name)
    }
  }

  names = @subfolders()
  if names.is_empty() { return }

  // A power cut mustn't bring back a folder that has been emptied.
  @make_durable()
  @folder.make_folders(taken, mode: 0o700)
  old_folders = names.filter(name => name != taken)
  for name in old_folders { @take_entries(name) }
  @settle()

  // A program that has a folder open can add to it until it's gone, so this has to be quick.
  for name in old_folders {
    while not @folder.remove_folder_if_empty(name, durable: false) { @take_entries(name) }
  }

  @settle()
  _ = @folder.remove_folder_if_empty(taken, durable: false)
}

fn Stage.remove_draft(self) { @folder.remove_tree(draft, durable: false) }

fn Stage.take_entries(self, name: Str) {
  (from, into) = (@folder.subfolder(name), @folder.subfolder(taken))
  for entry in from.list_names() {
    raw = system.raw_name_bytes(entry)
    if into.exists(entry) { @settle() }
    rename_new(from.handle, raw, into.handle, raw) catch io.Error { reason: :missing, .. } {}
  }
}

fn Stage.subfolders(self) -> List<Text> {
  @folder.list().filter(entry => entry.stat.kind is :folder).map(entry => copy entry.name)
}

// Deletes the levels that were taken, and moves the rest to `--out`, if that has been made.
fn Stage.settle(self) {
  folder = @folder.subfolder(taken)
  for name in folder.list_names() {
    if not remove_if_level(folder, name) and @has_target() { @put_back(folder, name) }
  }

  // An entry has to outlast the folder that it came from.
  if @has_target() { @target().sync() } else { folder.sync() }
}

fn remove_if_level(folder: io.Folder, name: Str) -> Bool {
  claim never uses files except [files.read, io.Folder.remove]
  claim before io.Folder.remove(above, removed, _) { deleting.overwrite_may_delete(above, removed) }

  if deleting.why_kept(folder, name) is not none { return false }
  folder.remove(name, durable: false)
  true
}

// Moves an entry to `--out`, under another name if its own has been taken meanwhile.
fn Stage.put_back(self, from: io.Folder, name: Str) {
  var new_name = Text(name), attempts = 0
  loop {
    from.rename_new(
      name,
      new_name,
      durable: false,
      into: @target(),
    ) catch io.Error { reason: :exists, .. } {
      attempts += 1
      new_name = "{name.first_bytes(230)}.{attempts}"
      continue
    }

    break
  }

  if attempts > 0 {
    io.print_error(
      "{@out.text()}: two files were saved as {name}, so one of them is now {new_name}"
    )
  }
}

fn Stage.has_nothing_to_keep(self) -> Bool {
  {
    for name in @subfolders().filter(name => name != draft) {
      if name.ends_with(aside) { return false }
      deleting.require_only_levels(@folder.subfolder(name))
    }
  } catch _ {
    return false
  }

  true
}

// Writes the levels in the stage, and moves their folder to `--out`.

part of stage

// Saves the levels if `--out` is new or empty, and otherwise returns false.
pub fn Stage.fill(self, levels: [NamedLevel]) -> Bool {
  claim never uses FileControl.swap_in
  claim before Fs.rename(_, _) { has_kept_permissions() }

  is_new = not @has_target()
  if is_new {
    @folder.make_folders(draft, durable: false)
    @write(levels)
  } else {
    names = @target().list_names() catch io.Error { reason: :denied, .. } { return false }
    if not names.is_empty() { return false }
    wanted = @make_draft_like_target()
    @write(levels)
    permissions.require_same(@target(), wanted)
  }

  @rename_spare(is_new) catch e {
    if e.reason is not :exists | :not_empty { fail e }
    @clear()
    return false
  }

  @make_durable()
  true
}

// Neither rename can replace a folder that has anything in it.
fn Stage.rename_spare(self, is_new: Bool) {
  if is_new {
    rename_new(@folder.handle, spare, @parent, @target_name)
  } else if Fs.rename(@folder.handle.entry(spare), @parent.entry(@target_name)) is :failed(reason) {
    fail error_at(@target_name, reason)
  }
}

// Saves the levels in place of a folder that holds only levels.
pub fn Stage.replace(self, levels: [NamedLevel]) {
  claim before Stage.swap(_) { Stage.swap called or has_kept_permissions() }

  wanted = @make_draft_like_target()
  @write(levels)

  // Writing the levels takes time, in which the old folder may have changed.
  deleting.require_only_levels(@target())
  permissions.require_same(@target(), wanted)
  @swap()
  @require_harmless_swap(levels, wanted) catch e {
    @swap()
    fail e
  }

  @make_durable()
}

// The permissions come before the levels, so that those get what any new file in `--out` would.
fn Stage.make_draft_like_target(self) -> Permissions {
  target = @target()
  @folder.make_folders(draft, mode: file_details.metadata_of(target).mode & 0o777, durable: false)
  permissions.copy_from(target, to: @folder.subfolder(draft))
}

// Fills the draft, which becomes the spare folder only once its levels are safely on the disk.
fn Stage.write(self, levels: [NamedLevel]) {
  new = @folder.subfolder(draft)
  for named in levels { write_level(new, named) }
  new.sync_tree()
  rename_new(@folder.handle, draft, @folder.handle, spare)

  // The old folder will be moved to the stage, so a power cut mustn't take that away.
  @make_durable()
}

fn write_level(folder: io.Folder, named: NamedLevel) {
  file = folder.create_new(checked_file_name(named.name), replacing: none)
  file.write_at(0, level_file.encode(named.level))
  file.close()
}

// Exchanges the spare folder with `--out`. If the disk can't, that takes three renames.
fn Stage.swap(self) {
  match FileControl.swap_in(@folder.handle, spare, @parent, @target_name) {
    :done => {}
    :failed(reason) => fail error_at(@target_name, reason)
    :unsupported => {
      rename_new(@parent, @target_name, @folder.handle, "{spare}{aside}")
      rename_new(@folder.handle, spare, @parent, @target_name)
      rename_new(@folder.handle, "{spare}{aside}", @folder.handle, spare)
    }
  }
}

// Whatever arrived just before the swap will be moved to the new folder. But that can't be done if
// a new level has its name, and a subfolder can't be moved by someone who may not write it.
fn Stage.require_harmless_swap(self, levels: [NamedLevel], wanted: Permissions) {
  old_folder = @folder.subfolder(spare)
  permissions.require_same(old_folder, wanted)
  new_names = Set.of(levels.map(named => Text(file_name(named.name))))
  for entry in old_folder.list() {
    if entry.stat.kind is :folder or new_names.has(entry.name) {
      deleting.require_deletable(old_folder, entry.name)
    }
  }
}

// ## The terms of the claims

// Whether the draft has been given some permissions, and the latest check found those in `--out`.
spec fn has_kept_permissions() -> Bool {
  last permissions.copy_from returned given
    and last permissions.require_same(_, wanted) returned _
    and wanted == given
}

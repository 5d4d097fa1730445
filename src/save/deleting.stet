// Tells the files that a save may delete from those that it has to keep.

import io
import ../level_file
import ./save_error { SaveError }

pub fn require_only_levels(folder: io.Folder) {
  claim if succeeds { overwrite_may_delete_all(folder) }

  for name in folder.list_names() { require_deletable(folder, name) }
}

pub fn require_deletable(folder: io.Folder, name: Str) {
  claim if succeeds { overwrite_may_delete(folder, name) }

  verdict = why_kept(folder, name) catch e { fail SaveError.keeps_entry(name, unreadable(e)) }
  if verdict is some(why) { fail SaveError.keeps_entry(name, why) }
}

// Says why a folder's entry may not be deleted. Returns none if it may be, or if it has just gone.
// A failure says nothing about the entry, which may well be a level.
pub fn why_kept(folder: io.Folder, name: Str) -> Text? {
  claim if succeeds and result is none { overwrite_may_delete(folder, name) }

  {
    stat = try folder.stat(name)
    if stat.kind is not :file { return "isn't a regular file" }
    if not passes_as_level(folder.open(name), may_be_empty: name.ends_with(".lvl")) {
      return not_a_level
    }
  } catch e {
    if e.reason is :denied { return unreadable(e) }
    if e.reason is not :missing { fail e }
  }

  none
}

pub const not_a_level = "isn't a version 1 level file"

pub fn unreadable(e: io.Error) -> Text { "can't be read: {e.reason}" }

// Judges a regular file by its first bytes.
pub fn passes_as_level(file: io.File, may_be_empty: Bool) -> Bool {
  var start = List.filled(level_file.signature.size, u8(0))
  size = file.read_at(0, edit start)
  (size == 0 and may_be_empty) or start[..size] == level_file.signature
}

// ## The terms of the claims

// Whether each name in the folder's latest listing has been found to be safe to delete.
spec fn overwrite_may_delete_all(folder: io.Folder) -> Bool {
  last io.Folder.list_names(listed, path) returned names
    and listed.name == folder.name
    and path == ""
    and every name in names { overwrite_may_delete(folder, name) }
}

// Whether the system has said that nothing is there, or else that it's a regular file, and what's
// been read of it shows that it's an empty .lvl file or begins as a level does.
pub spec fn overwrite_may_delete(folder: io.Folder, name: Str) -> Bool {
  path = folder.name_of(name)
  (any io.Folder.stat(above, at) returned none { above.name_of(at) == path })
    or (any io.Folder.stat(above, at) failed e {
      above.name_of(at) == path and e.reason is :missing
    })
    or (any io.Folder.open(above, at) failed e {
      above.name_of(at) == path and e.reason is :missing
    })
    or (any passes_as_level(file, _) failed e { file.name == path and e.reason is :missing })
    or (any io.Folder.stat(above, at) returned some(stat) {
      above.name_of(at) == path and stat.kind is :file
    })
      and every contents: List<u8> {
        if io.holds(path, contents) {
          (contents.is_empty() and name.ends_with(".lvl")) or contents.starts_with("TLVL\u{1}")
        }
      }
}

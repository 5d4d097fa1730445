// Gives a new folder the permissions of the one whose place it will take.

import file_details
import io
import unix { FileControl, FileInfo }
import ./save_error { SaveError }

// All that decides who may use a folder. Its access lists are by the names of their attributes.
pub data Permissions { user: Int, group: Int, mode: Int, access_lists: Map<Text, List<u8>> }

const set_group_id = 0o2000

// Gives a new folder the permissions of `from`, and returns them.
pub fn copy_from(from: io.Folder, to: io.Folder) -> Permissions {
  claim if succeeds {
    has(from, result)
      and last require_same(checked, expected) returned _
      and checked.name == to.name
      and expected == result
  }

  (wanted, inherited) = (permissions_of(from), permissions_of(to))
  if inherited.user != wanted.user {
    fail SaveError.loses_permissions("it belongs to another user")
  }

  // Someone outside the group can inherit this bit, but would lose it by setting anything.
  if wanted.mode & set_group_id == 0 or inherited != wanted {
    {
      // This sets the group if it can, and fails for an access list that isn't an attribute.
      _ = file_details.copy_permissions(from, to)
      file_details.set_metadata(to, mode: wanted.mode)

      // Setting an empty list removes it.
      for name in inherited.access_lists.keys() + wanted.access_lists.keys() {
        list = wanted.access_lists.get(name) else []
        if FileControl.set_attribute(to.handle, name, list) is :failed(reason) {
          fail to.error("", reason)
        }
      }
    } catch e {
      fail SaveError.loses_permissions("its permissions can't be kept: {e.reason}")
    }
  }

  // The system leaves out some changes without saying so.
  require_same(to, wanted)
  if FileControl.check_write_access_in(to.handle, "", false) is :failed(:denied) {
    fail SaveError.loses_permissions("it's write-protected")
  }

  wanted
}

pub fn require_same(folder: io.Folder, wanted: Permissions) {
  claim if succeeds { has(folder, wanted) }

  given = permissions_of(folder)
  if given == wanted { return }
  part = if given.user != wanted.user {
    "owner"
  } else if given.group != wanted.group {
    "group"
  } else if given.mode != wanted.mode {
    "mode"
  } else {
    "access lists"
  }

  fail SaveError.loses_permissions("its {part} can't be kept")
}

fn permissions_of(folder: io.Folder) -> Permissions {
  var access_lists = Map<Text, List<u8>>()
  names = file_details.attributes(folder) catch io.Error { reason: :unsupported, .. } { [] }
  for name in names.filter(name => name.starts_with("system.")).map(name => name.utf8_lossy()) {
    match FileInfo.get_attribute(folder.handle, name) {
      :ok(list) => if not list.is_empty() { access_lists[name] = list }
      :failed(reason) => fail folder.error("", reason)
    }
  }

  details = file_details.metadata_of(folder)
  Permissions { user: details.user, group: details.group, mode: details.mode, access_lists }
}

// ## The terms of the claims

// Whether the folder has been found to have these permissions.
spec fn has(folder: io.Folder, expected: Permissions) -> Bool {
  any permissions_of(examined) returned found { examined.name == folder.name and found == expected }
}

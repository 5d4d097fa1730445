// System calls on the names in an open folder, which fail with an io.Error as those of io do. The
// folder above `--out` needn't be readable, so it can only be a handle, and not an io.Folder.

import file_details
import io
import system { Disk, Fs, FsError, OpenFile }
import unix { FileControl }

pub fn kind_of(parent: OpenFile, name: [u8]) -> system.FileKind? {
  match Fs.stat_path(parent.entry(name)) {
    :ok(stat) => stat.kind
    :failed(:missing) => none
    :failed(reason) => fail error_at(name, reason)
  }
}

pub fn open_in(parent: OpenFile, name: [u8]) -> io.Folder {
  match Disk.open(parent.entry(name), :manage, :private) {
    :ok(handle) => file_details.folder_of(io.File.of(handle, system.decode_file_name(name)))
    :failed(reason) => fail error_at(name, reason)
  }
}

pub fn rename_new(from: OpenFile, name: [u8], into: OpenFile, new_name: [u8]) {
  if FileControl.rename_new_in(from, name, into, new_name) is :failed(reason) {
    fail error_at(name, reason)
  }
}

pub fn error_at(name: [u8], reason: FsError) -> io.Error {
  io.Error { path: system.decode_file_name(name), reason }
}

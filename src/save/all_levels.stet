// Saves the levels of a rebase or a sync, and decides whether they may replace what's at `--out`.

import cli
import file_details
import io
import system { Fs }
import unix { FileControl }
import ../level { NamedLevel }
import ./deleting
import ./names { file_name }
import ./save_error { SaveError }
import ./stage { Stage }

// Saves the levels in a new folder, which appears with all of them or not at all. Each file is
// named by the last part of its level's name. With `overwrite`, it may take the place of a folder
// that holds only levels, and none of the inputs.
pub fn save_levels(levels: [NamedLevel], folder: cli.File, overwrite: Bool, inputs: [cli.File]) {
  claim never uses files except [
    files.read,
    Stage.open,
    Stage.clear,
    Stage.fill,
    Stage.replace,
    Stage.close,
  ]
  claim before Stage.open(out) { identical(out, folder) }
  claim before Stage.replace(_, _) { overwrite }

  // Apart from the stage's own draft and lock, only a level or an empty folder is ever deleted.
  claim never uses Fs.remove except [
    stage.remove_if_level,
    Stage.remove_draft,
    Stage.unlock,
    io.Folder.remove_folder_if_empty,
    FileControl.remove_folder_in,
  ]

  // Nor can a rename replace anything but an empty folder.
  claim never uses Fs.rename except [
    Stage.rename_spare,
    FileControl.swap_in,
    FileControl.rename_new_in,
    io.Folder.rename_new,
  ]

  // A folder is replaced only once its entries and the inputs have been checked.
  claim before Stage.replace(_, _) {
    any io.Folder.open_to_read(path) returned target {
      path == folder.path()
        and any deleting.require_only_levels(checked) returned _ { checked.name == target.name }
    }
  }

  claim before Stage.replace(_, _) { are_outside(inputs, folder) }

  // A save is only followed by another if it saved nothing.
  claim before Stage.replace(_, _) { last Stage.fill returned false }
  claim Stage.fill.calls.size <= 1 and Stage.replace.calls.size <= 1
  claim if succeeds { Stage.fill returned true or Stage.replace returned _ }

  // Whatever happens, what has arrived in the old folder is given back.
  claim after Stage.open(_) returned _ { Stage.close called }
  claim if succeeds { Stage.close returned _ }

  {
    staged = Stage.open(folder)
    put_in_place(staged, levels, folder, overwrite, inputs) catch e {
      staged.close()
      fail e
    }

    staged.close()
  } catch e {
    fail match e {
      SaveError(problem) => problem.to_failure(folder)
      io.Error { reason: :exists, .. } => SaveError.exists.to_failure(folder)
      io.Error(cause) => SaveError.system(cause.reason).to_failure(folder)
    }
  }
}

fn put_in_place(
  staged: Stage,
  levels: [NamedLevel],
  folder: cli.File,
  overwrite: Bool,
  inputs: [cli.File],
) {
  // What a killed run left comes back first, and is then judged with the rest of the folder.
  staged.clear()

  // This comes first either way, so that `overwrite` makes no difference to a new or empty folder.
  if staged.fill(levels) { return }
  if not overwrite { fail SaveError.not_empty }

  deleting.require_only_levels(io.Folder.open_to_read(folder.path()))
  require_outside(inputs, folder)
  staged.replace(levels)
}

// Replacing the folder mustn't delete an input, or an empty .lvl that a shell made for the report.
fn require_outside(inputs: [cli.File], folder: cli.File) {
  claim if succeeds { are_outside(inputs, folder) }

  for input in inputs {
    if is_in(input.path(), folder) { fail SaveError.holds_input(input.text()) }
  }

  report_file = io.stat("/dev/stdout") else return
  if io.list(folder.path()).any(entry => entry.stat.is_same_file(report_file)) {
    fail SaveError.holds_report
  }
}

// Whether an input would go with the folder. One that just has a hard link there wouldn't.
fn is_in(path: Path, folder: cli.File) -> Bool {
  // A pipe or a deleted file, such as /dev/fd/3 may be, has no real path.
  details = file_details.metadata(path, follow: true) else return false
  if details.kind is not :file or details.links == 0 { return false }

  // Paths are compared only to tell hard links apart, since a folder may be mounted in two places.
  io.is_same_file(path, path_in(folder, file_name(io.real_path(path))))
    and (details.links == 1 or io.is_within(path, folder.path()))
}

fn path_in(folder: cli.File, name: Str) -> Path { "{folder.path()}/{name}" }

// ## The terms of the claims

spec fn are_outside(inputs: [cli.File], folder: cli.File) -> Bool {
  every input in inputs { is_in(input.path(), folder) returned false }
}

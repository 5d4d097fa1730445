// Every way in which a save can be refused or fail, with its message and its exit code.

import cli
import system { FsError }
import ../failure { Failure, Reason }
import ./names { name_in }

pub type SaveError =
  // `--out` clashes with an input, or with the file that the report is printed to.
  | is_input
  | is_report
  | holds_input(input: Text)
  | holds_report
  // What's at `--out` may not be replaced.
  | invalid_folder_name
  | exists
  | not_empty
  | keeps_file(why: Text)
  | keeps_entry(entry: Text, why: Text)
  | loses_permissions(why: Text)
  // The save couldn't be carried out.
  | control_character
  | in_progress
  | stage_in_the_way(stage: Text, FsError)
  | left_in_stage(stage: Text, FsError)
  | system(FsError)

pub fn SaveError.to_failure(self, out: cli.File) -> Failure {
  is_clash = self is :is_input | :is_report | :holds_input(_) | :holds_report
  reason: Reason = if is_clash { :usage } else { :write_failed }
  Failure { reason, message: "{out.text()}: {@message(out)}" }
}

fn SaveError.message(self, out: cli.File) -> Text {
  match self {
    :is_input => "--out is one of the inputs"
    :is_report => "--out is where the report is printed"
    :holds_input(input) => "--out holds {input}, which is one of the inputs"
    :holds_report => "--out holds the file that the report is printed to"
    :invalid_folder_name => "{FsError.invalid}"
    :exists => already_exists
    :not_empty => "{already_exists}: use --overwrite to replace the levels in it"
    :keeps_file(why) => "{not_replaced} it {why}"
    :keeps_entry(entry, why) => "{not_replaced} {name_in(out, entry)} {why}"
    :loses_permissions(why) => "{not_replaced} {why}"
    :control_character => "a level's file name contains a control character"
    :in_progress => "another save to it is in progress"
    :stage_in_the_way(stage, reason) => "{stage} is in the way: {reason}"
    :left_in_stage(stage, reason) =>
      "some of what was in it is left in {stage}, beside it: {reason}"
    :system(reason) => "{reason}"
  }
}

const already_exists = "it already exists, and --out needs a new or empty folder"
const not_replaced = "it wasn't replaced, since"

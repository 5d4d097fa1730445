// The names that updated levels get.

import cli
import ./save_error { SaveError }

// Returns the path that a level will have in the folder that `save_levels` makes.
pub fn name_in(folder: cli.File, level_name: Str) -> Text {
  "{folder.text().trim_suffix("/")}/{file_name(level_name)}"
}

pub fn file_name(path: Str) -> Str { path.cut_last('/').1 else path }

// Returns the name of a level's new file. A control character in it could break the report's lines
// or act on a terminal, and std/file_trees, which used to save the levels, refuses one too. This is
// asked only as the level is written, since every refusal of FOLDER comes first.
pub fn checked_file_name(level_name: Str) -> Str {
  name = file_name(level_name)
  if name.char_list().any(char => char is '\u{0}'..='\u{1f}' | '\u{7f}'..='\u{9f}') {
    fail SaveError.control_character
  }

  name
}

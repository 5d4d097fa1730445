// The names that updated levels get.

import cli

// Returns the path that a level will have in the folder that `save_levels` makes.
pub fn name_in(folder: cli.File, level_name: Str) -> Text {
  "{folder.text().trim_suffix("/")}/{file_name(level_name)}"
}

pub fn file_name(path: Str) -> Str { path.cut_last('/').1 else path }

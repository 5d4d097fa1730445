// Reads the user's files, and says which file a failure is about.

import cli
import file_trees
import io
import ./failure { Failure, bad_input }
import ./game { Game }
import ./level { NamedLevel }
import ./level_file
import ./lines { Mistake }

fn read_input(file: cli.File) -> List<u8> {
  {
    if is_leftover(file.path()) {
      message = "{file.text()}: this is part of an unfinished save, so copy it elsewhere first"
      fail Failure { reason: :read_failed, message }
    }

    io.read(file.path())
  } catch io.Error(e) {
    fail Failure { reason: :read_failed, message: "{file.text()}: {e.reason}" }
  }
}

// Whether a file is part of a save that hasn't finished, under any name that leads to it.
fn is_leftover(path: Path) -> Bool {
  // A pipe has no real path, and reading a missing file will say that it's missing.
  real_path = io.real_path(path) catch io.Error { reason: :missing, .. } { return false }
  real_path.split('/').any(name => file_trees.is_unfinished(name))
}

// Reads a text file, and returns what `parse` makes of it.
pub fn parse_text<T: Owned>(file: cli.File, parse: fn(Str) -> T fails Mistake) -> T {
  text = read_input(file).into_text() else fail bad_input("{file.text()}: this isn't UTF-8 text")
  parse(text) catch mistake {
    fail bad_input("{file.text()}:{mistake.line}: {mistake.message}")
  }
}

fn load_level(file: cli.File) -> NamedLevel {
  claim if succeeds { is_loaded(file, result) }

  contents = read_input(file)
  level = level_file.decode(contents) catch damage {
    fail bad_input("{file.text()}: {damage.message}")
  }

  NamedLevel { name: file.text(), level }
}

pub fn load_levels(level_files: [cli.File]) -> List<NamedLevel> {
  claim if succeeds {
    result.size == level_files.size
      and every index, file in level_files { is_loaded(file, result[index]) }
  }

  level_files.map(file => load_level(file))
}

pub fn load_game(level_files: [cli.File]) -> Game {
  require not level_files.is_empty()
  claim if succeeds {
    result.levels.size == level_files.size
      and every index, file in level_files { is_loaded(file, result.levels[index]) }
  }

  levels = load_levels(level_files)
  Game(levels) catch problem { fail bad_input(problem.message()) }
}

// ## The terms of the claims

// Whether a level is what was read from this file, under the file's name.
spec fn is_loaded(file: cli.File, named: NamedLevel) -> Bool {
  named.name == file.text() and any io.read(path, _) returned contents {
    path == file.path() and level_file.decode(contents) returns level and level == named.level
  }
}

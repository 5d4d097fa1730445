// Reads and writes the user's files, and says which file a failure is about.

import cli
import io
import ./level { Level }
import ./level_file
import ./lines { Mistake }
import ./report { NamedLevel }
import ./tiles { Catalog }

pub table Reason | exit_code: u8 {
  refused        | 1
  usage          | 2
  read_failed    | 2
  write_failed   | 3
}

// Why a command stopped. The message may have several lines.
pub data Failure { reason: Reason, message: Text }

pub fn refusal(message: Str) -> Failure { Failure { reason: :refused, message } }

fn read(file: cli.File) -> List<u8> {
  io.read(file.path()) catch e {
    fail Failure { reason: :read_failed, message: "{file.text()}: {e.reason}" }
  }
}

// Reads a text file, and returns what `parse` makes of it.
pub fn parse_text<T: Owned>(file: cli.File, parse: fn(Str) -> T fails Mistake) -> T {
  text = read(file).into_text() else fail refusal("{file.text()}: this isn't UTF-8 text")
  parse(text) catch mistake {
    fail refusal("{file.text()}:{mistake.line}: {mistake.message}")
  }
}

fn load_level(file: cli.File) -> NamedLevel {
  contents = read(file)
  level = level_file.decode(contents) catch damage {
    fail refusal("{file.text()}: {damage.message}")
  }

  NamedLevel { name: file.text(), level }
}

// Levels that all have the catalog's sets.
pub data Game { catalog: Catalog, levels: List<NamedLevel> }

pub fn load_game(level_files: [cli.File]) -> Game {
  require not level_files.is_empty()

  levels = level_files.map(file => load_level(file))
  first = levels[0]
  catalog = Catalog(first.level.sets) catch problem {
    fail refusal("{first.name}: this level file is damaged: {problem.message()}")
  }

  if levels.first_where(named => named.level.sets != catalog.sets) is some(other) {
    fail refusal("{other.name}: its tile sets aren't the same as those of {first.name}")
  }

  Game { catalog, levels }
}

// Saves a level whole or not at all, unless that would overwrite one of its sources.
pub fn save_level(level: Level, out: cli.File, sources: [cli.File]) {
  {
    for source in sources {
      if io.is_same_file(source.path(), out.path()) {
        fail Failure { reason: :usage, message: "{out.text()}: --out is one of the inputs" }
      }
    }

    io.save(out.path(), level_file.encode(level))
  } catch io.Error(e) {
    fail Failure { reason: :write_failed, message: "{out.text()}: {e.reason}" }
  }
}

pub fn print(text: Str) {
  io.with_stdout(add => add(text)) catch e {
    fail Failure { reason: :write_failed, message: "the output is incomplete: {e.reason}" }
  }
}

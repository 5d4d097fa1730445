// What the tests of an existing FOLDER share: a folder `game` that holds levels, and ways to pause
// a run that overwrites it.

import io
import sim
import server/scenarios { CommandResult, read_file_bytes, run_command, write_file }
import ../main { with_files }
import ./helpers { stopped }

// Runs a test's commands on a machine whose folder `game` has a level, a stale one and a stub.
pub fn with_game(scene: fn()) {
  sources: [(Str, [u8])] = [
    ("sets.txt", "terrain: grass dirt ramp\nprops: torch\n"),
    ("hill.txt", "size 3 1\nlayer ground\nrow grass ramp:h torch\n"),
    ("cave.txt", "size 2 2\nlayer ground\nat 1 1 dirt\n"),
    ("changes.txt", "add sand after grass\n"),
    ("current.txt", "props: torch chest\nterrain: grass ramp\n"),
    ("small.txt", "terrain: grass\nprops: torch\n"),
    ("game/stub.lvl", ""),
  ]

  with_files(sources, () => {
    expect run_command("build sets.txt hill.txt -o hill.lvl") == CommandResult {
      stdout: "hill.lvl: layer ground is dense, 12 bytes\nunresolved cells: 0\n",
    }

    expect run_command("build sets.txt cave.txt -o cave.lvl") == CommandResult {
      stdout: "cave.lvl: layer ground is sparse, 12 bytes\nunresolved cells: 0\n",
    }

    expect run_command("build sets.txt hill.txt -o game/hill.lvl").exit_code == 0
    expect run_command("build sets.txt cave.txt -o game/stale.lvl").exit_code == 0
    scene()
  })
}

// Each command that takes --overwrite, with its inputs.
pub const rebase_both = "rebase changes.txt hill.lvl cave.lvl"
pub const sync_hill = "sync current.txt hill.lvl"
pub const updates: List<Text> = [rebase_both, sync_hill]

pub const overwrite_game: Text = "{rebase_both} -o game --overwrite"

// ## What a folder holds

// What a folder holds, in order of name. Only a file has bytes.
pub type Contents = List<Entry>
pub data Entry { name: Text, bytes: List<u8>? }

pub fn contents_of(folder: Str) -> Contents {
  io.list_names("./{folder}").map(name => Entry { name, bytes: read_file_bytes("{folder}/{name}") })
}

pub fn without(contents: Contents, name: Str) -> Contents {
  contents.filter(entry => entry.name != name)
}

pub fn reset_game(contents: Contents) {
  io.remove_tree("game")
  io.make_folders("game")
  for entry in contents {
    write_file("game/{entry.name}", entry.bytes else panic("it's a file"))
  }
}

// ## Refusals

pub fn kept(why: Str) -> CommandResult { stopped(3, "game: it wasn't replaced, since {why}") }

pub fn kept_file(name: Str) -> CommandResult { kept("game/{name} isn't a version 1 level file") }

// Expects a command to be stopped, and to leave `game` as it was and nothing beside it.
pub fn expect_refusal(command: Str, refusal: CommandResult) {
  before = (contents_of("game"), io.list_names("."))
  expect run_command(command) == refusal
  expect (contents_of("game"), io.list_names(".")) == before
}

// ## Pausing a run

// Overwrites `game`, and calls `interfere` just before that file operation. Its result is none if
// the run didn't have so many.
pub fn overwrite_pausing<T: Owned>(
  operation: Int,
  interfere: concurrent fn(Int) -> T,
) -> (CommandResult, T?) {
  sim.pause_at_file_operation(
    operation,
    1m,
    () => run_command(overwrite_game),
    process => interfere(process),
  )
}

// Steps through an overwrite of `game`. Each run starts from the same contents, and is paused
// `stride` file operations later than the one before.
pub type PausedRuns { start: Contents, stride: Int, operation: Int = 1 }

pub fn PausedRuns.new(start: Contents, stride: Int = 1) -> PausedRuns {
  PausedRuns { start, stride }
}

// Makes the next run, and returns its outcome and what `interfere` did in the pause, or none once a
// run ends before its pause. `interfere` gets the process, and the folder that was `game` at first.
pub fn PausedRuns.next<T: Owned>(
  edit self,
  interfere: concurrent fn(Int, io.Folder) -> T,
) -> (CommandResult, T)? {
  reset_game(@start)
  old_folder = io.Folder.open_to_edit("game")
  (outcome, done) = overwrite_pausing(@operation, process => interfere(process, old_folder))
  expect done is not none or @operation > 1  // Otherwise a test's loop would check nothing.
  @operation += @stride
  (outcome, try done)
}

// What the end-to-end tests share: some small games to start from, and the commonest refusals.

import server/scenarios { CommandResult, run_command, write_file }
import ../level { Grid, Level }
import ../level_file
import ../main { with_files }
import ../tiles { TileSet }

// ## Games

pub const sets_source = "terrain: grass ramp_up ramp_down lava\nprops: torch chest\n"

pub const cave_source = """
  size 3 2
  layer ground
  row ramp_up grass ramp_down:r90
  row lava grass:v ramp_down:h
  layer props
  at 2 1 torch:h
  """

pub const changes = "add sand after grass\nreplace ramp_down with ramp_up:h\nreplace lava with .\n"

// Runs a test's commands on a machine that has these sources, and cave.lvl built from them.
pub fn with_cave(scene: fn()) {
  sources: [(Str, [u8])] = [("sets.txt", sets_source), ("cave.txt", cave_source)]
  with_files(sources, () => {
    expect run_command("build sets.txt cave.txt -o cave.lvl").exit_code == 0
    scene()
  })
}

// Builds yard.lvl, which has a chest and a cell that names no tile.
pub fn build_yard() -> CommandResult {
  write_file("yard.txt", "size 40 30\nlayer props\nat 7 20 chest:v 7:h")
  run_command("build sets.txt yard.txt -o yard.lvl")
}

// Runs a test's commands on a machine that has a cave whose cells were written as numbers.
pub fn with_numbered_cave(scene: fn()) {
  sources: [(Str, [u8])] = [
    ("sets.txt", "terrain: grass  # to do: sand\ndirt\n  cave_walls: wall\n  door\n"),
    ("cave.txt", "size 2 1\nlayer ground\nrow 3 4\n"),
    ("current.txt", "terrain: grass dirt\ncave_walls: wall\n"),
    ("a.txt", "replace door with wall:h\n"),
    ("b.txt", "replace door with .\n"),
    ("changes.txt", "add sand after grass\n"),
  ]

  with_files(sources, () => {
    expect run_command("build sets.txt cave.txt -o cave.lvl")
      == CommandResult { stdout: "cave.lvl: layer ground is dense, 8 bytes\nunresolved cells: 0\n" }
    scene()
  })
}

// Writes a level with no layers, whose sets may be ones that `build` would refuse.
pub fn write_bare_level(path: Str, sets: [TileSet]) {
  level = Level { sets, grid: Grid { width: 1, height: 1 }, layers: [] }
  write_file(path, level_file.encode(level))
}

// ## Refusals

pub fn stopped(exit_code: u8, message: Str) -> CommandResult {
  CommandResult { exit_code, stderr: "{message}\n" }
}

pub const already_exists = "it already exists, and --out needs a new or empty folder"

pub fn not_empty(out: Str) -> CommandResult {
  stopped(3, "{out}: {already_exists}: use --overwrite to replace the levels in it")
}

pub fn sets_differ(name: Str, first: Str) -> CommandResult {
  stopped(1, "{name}: its tile sets aren't the same as those of {first}: use `sync` to update both")
}

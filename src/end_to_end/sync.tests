// The command `sync`, to a new folder.

import server/scenarios {
  CommandResult, check_all_or_nothing, check_concurrent, read_file_bytes, run_command, write_file,
}
import ../main { with_files }
import ../tiles { TileSet }
import ./helpers { stopped, write_bare_level }

const old_cave_source = """
  size 3 2
  layer ground
  row grass dirt:v slope
  row slope:r90 0:h 7:v
  layer props
  row sign torch sign:h
  row . sign .
  """

// Runs a test's commands on a machine that has two levels of different ages, and newer sets.
fn with_old_levels(scene: fn()) {
  sources: [(Str, [u8])] = [
    ("first.txt", "terrain: grass dirt slope\nprops: torch sign crate\n"),
    ("cave.txt", old_cave_source),
    ("branch.txt", "props: torch grass\nland: ramp_down dirt\n"),
    ("hill.txt", "size 4 1\nlayer ground\nrow grass ramp_down ramp_down:v 6\n"),
    ("sets.txt", "terrain: grass sand dirt ramp\nwater:\nprops: chest torch lamp key\n"),
  ]

  with_files(sources, () => {
    expect run_command("build first.txt cave.txt -o cave.lvl") == CommandResult {
      stdout: """
        cave.lvl: layer ground is dense, 24 bytes
        cave.lvl: layer props is dense, 24 bytes
        unresolved cells: 1
          cave.lvl, layer ground, at 2 1: no tile has number 7

        """,
    }

    expect run_command("build branch.txt hill.txt -o hill.lvl") == CommandResult {
      stdout: """
        hill.lvl: layer ground is dense, 16 bytes
        unresolved cells: 1
          hill.lvl, layer ground, at 3 0: no tile has number 6

        """,
    }

    scene()
  })
}

// These have every tile that the old levels show, but not the cave's unused crate.
const roomy_sets = "all: grass sign slope ramp_down\nmore: sand dirt torch\n"

const gone = """
  replace ramp_down with ramp:h
  replace sign with post
  replace slope with ramp_down:r90
  replace post with .
  replace candle with lamp
  """

// ## What it writes

test "sync reads each level by its own sets, and writes what build would" with scenarios {
  with_old_levels(() => {
    write_file("sets.txt", roomy_sets)
    old_hill = read_file_bytes("hill.lvl")
    expect run_command("sync sets.txt cave.lvl ./hill.lvl -o new/") == CommandResult {
      stdout: """
        new/cave.lvl: 6 renumbered, 0 replaced
        new/hill.lvl: 4 renumbered, 0 replaced
        new/cave.lvl: layer ground is dense, 24 bytes
        new/cave.lvl: layer props is dense, 24 bytes
        new/hill.lvl: layer ground is dense, 16 bytes
        unused tiles: 1
          more: sand
        unresolved cells: 2
          new/cave.lvl, layer ground, at 2 1: no tile has number 8
          new/hill.lvl, layer ground, at 3 0: no tile has number 9

        """,
    }

    write_file("cave.txt", old_cave_source.replace("7:v", "8:v"))
    expect run_command("build sets.txt cave.txt -o built.lvl").exit_code == 0
    expect read_file_bytes("new/cave.lvl") == read_file_bytes("built.lvl")
    expect run_command("show new/hill.lvl").stdout.ends_with("row grass ramp_down ramp_down:v 9\n")
    expect read_file_bytes("hill.lvl") == old_hill
  })
}

test "a cell whose number stays the same isn't counted, even if its set is another" with scenarios {
  with_old_levels(() => {
    write_file("sets.txt", "one: grass dirt\nother: slope sign torch lamp")
    expect run_command("sync sets.txt cave.lvl -o new").stdout
      .starts_with("new/cave.lvl: 4 renumbered, 0 replaced\n")
  })
}

test "sync replaces the missing tiles, and a second sync changes nothing" with scenarios {
  with_old_levels(() => {
    write_file("gone.txt", gone)
    expect run_command("sync sets.txt cave.lvl hill.lvl -o new --replacements gone.txt")
      == CommandResult {
        stdout: """
          new/cave.lvl: 3 renumbered, 5 replaced
          new/hill.lvl: 2 renumbered, 2 replaced
          new/cave.lvl: layer ground is dense, 24 bytes
          new/cave.lvl: layer props is sparse, 12 bytes
          new/hill.lvl: layer ground is dense, 16 bytes
          unused tiles: 4
            terrain: sand
            props: chest lamp key
          unresolved cells: 2
            new/cave.lvl, layer ground, at 2 1: no tile has number 9
            new/hill.lvl, layer ground, at 3 0: no tile has number 10

          """,
      }

    expect run_command("show new/cave.lvl") == CommandResult {
      stdout: """
        size 3 2

        layer ground  # dense, 24 bytes
        row grass  dirt:v ramp:d:r180
        row ramp:v 0:h    9:v

        layer props  # sparse, 12 bytes
        at 1 0 torch

        """,
    }

    expect run_command("sync sets.txt hill.lvl new/cave.lvl -o again --replacements gone.txt")
      == CommandResult {
        stdout: """
          again/hill.lvl: 2 renumbered, 2 replaced
          again/cave.lvl: 0 renumbered, 0 replaced
          again/hill.lvl: layer ground is dense, 16 bytes
          again/cave.lvl: layer ground is dense, 24 bytes
          again/cave.lvl: layer props is sparse, 12 bytes
          unused tiles: 4
            terrain: sand
            props: chest lamp key
          unresolved cells: 2
            again/hill.lvl, layer ground, at 3 0: no tile has number 10
            again/cave.lvl, layer ground, at 2 1: no tile has number 9

          """,
      }

    for name in ["cave.lvl", "hill.lvl"] {
      expect read_file_bytes("again/{name}") == read_file_bytes("new/{name}")
    }
  })
}

test "a renamed tile's cells count as replaced, though their number stays" with scenarios {
  with_old_levels(() => {
    write_file("sets.txt", "props: torch grass\nland: ramp dirt\n")
    write_file("gone.txt", "replace ramp_down with ramp")
    expect run_command("sync sets.txt hill.lvl -o new --replacements gone.txt").stdout
      .starts_with("new/hill.lvl: 0 renumbered, 2 replaced\n")
    expect run_command("show new/hill.lvl").stdout.ends_with("row grass ramp ramp:v 6\n")
  })
}

// ## What it refuses

test "sync lists every missing tile of every level, and writes no level" with scenarios {
  with_old_levels(() => {
    expect run_command("sync sets.txt cave.lvl hill.lvl -o new") == stopped(1, """
      sets.txt: slope is missing and needs a replacement, for 2 cells, starting in cave.lvl, layer ground, at 2 0
      sets.txt: sign is missing and needs a replacement, for 3 cells, starting in cave.lvl, layer props, at 0 0
      sets.txt: ramp_down is missing and needs a replacement, for 2 cells, starting in hill.lvl, layer ground, at 1 0
      No level was written.
      """)
    expect read_file_bytes("new/cave.lvl") is none
  })
}

test "a bad replacements file is refused, though no cell needs it" with scenarios {
  with_old_levels(() => {
    write_file("gone.txt", gone)
    _ = run_command("sync sets.txt cave.lvl -o new --replacements gone.txt")
    command = "sync sets.txt new/cave.lvl -o never --replacements"

    write_file("loop.txt", "replace left with right:h\nreplace right with left:h\n")
    expect run_command("{command} loop.txt")
      == stopped(1, "loop.txt:2: replacing right with left makes a loop")

    write_file("kept.txt", "replace candle with lamp\nreplace sand with dirt\n")
    expect run_command("{command} kept.txt")
      == stopped(1, "kept.txt:2: sand is in the sets, so it can't be replaced")

    expect run_command("{command} none") == stopped(2, "none: no such file or folder")
    expect read_file_bytes("never/cave.lvl") is none
  })
}

test "sync shifts an unresolved number as far as it fits, and no further" with scenarios {
  with_old_levels(() => {
    write_file("far.txt", "size 2 1\nlayer a\nrow 0x1ffffffd:h 7")
    _ = run_command("build first.txt far.txt -o far.lvl")
    expect run_command("sync sets.txt far.lvl -o new").exit_code == 0
    expect run_command("show new/far.lvl").stdout.ends_with("row 536870911:h 9\n")

    write_file("none.txt", "")
    expect run_command("sync none.txt far.lvl -o bare").exit_code == 0
    expect run_command("show bare/far.lvl").stdout.ends_with("row 536870903:h 1\n")

    write_file("more.txt", "x: a b c d e f g h i")
    expect run_command("sync more.txt far.lvl -o never") == stopped(1, """
      more.txt: no number is left for the unresolved tile of 1 cell, starting in far.lvl, layer a, at 0 0
      No level was written.
      """)
    expect read_file_bytes("never/far.lvl") is none
  })
}

test "one bad input stops the whole sync" with scenarios {
  with_old_levels(() => {
    write_file("sets.txt", roomy_sets)
    write_file("twice.txt", "{roomy_sets}grass")
    write_bare_level("bad.lvl", [TileSet { name: "x", tiles: ["dirt", "dirt"] }])

    expect run_command("sync twice.txt cave.lvl -o new")
      == stopped(1, "twice.txt:3: there's already a tile named grass")
    expect run_command("sync sets.txt cave.lvl bad.lvl -o new")
      == stopped(1, "bad.lvl: this level file is damaged: there's already a tile named dirt")
    expect run_command("sync sets.txt cave.lvl cave.txt -o new")
      == stopped(1, "cave.txt: this isn't a level file")
    for inputs in ["none cave.lvl", "sets.txt cave.lvl none"] {
      expect run_command("sync {inputs} -o new") == stopped(2, "none: no such file or folder")
    }

    expect run_command("sync sets.txt cave.lvl ./cave.lvl -o new")
      == stopped(2, "new/cave.lvl: two of the levels would get this name")
    expect run_command("sync sets.txt -o new").exit_code == 2
    expect read_file_bytes("new/cave.lvl") is none
    expect run_command("sync sets.txt cave.lvl -o sets.txt")
      == stopped(3, "sets.txt: it already exists, and --out needs a new or empty folder")
  })
}

// ## Faults and other runs

test "whatever fails, sync writes all of the levels or none" with scenarios {
  with_old_levels(() => {
    write_file("sets.txt", roomy_sets)
    check_all_or_nothing("sync sets.txt cave.lvl hill.lvl -o new")
  })
}

test "a sync and another command don't mix their levels in one folder" with scenarios {
  with_old_levels(() => {
    write_file("sets.txt", roomy_sets)
    write_file("others.txt", "first: moss\n{roomy_sets}")
    write_file("changes.txt", "add moss before grass")
    other = each("sync others.txt cave.lvl hill.lvl -o new", "rebase changes.txt cave.lvl -o new")
    check_concurrent("sync sets.txt cave.lvl hill.lvl -o new", other, busy: ["in progress"])
  })
}

// The command line. These tests run the real main on a simulated machine, as do those in
// src/end_to_end/, which has a file for each command or topic.

import io
import server/scenarios { CommandResult, read_file_bytes, run_command, write_file }
import ./end_to_end/game_folder { contents_of }
import ./end_to_end/helpers { not_empty, sets_differ, stopped, with_cave, with_numbered_cave }

// Runs a test's commands on a machine that has the program, and these files.
pub fn with_files(sources: [(Str, [u8])], scene: fn()) {
  scenarios.run(main, autostart: false, files: sources, () => scene())
}

// ## The commands together

const reshuffle = """
  add-set slopes
  add slope to slopes
  replace ramp with slope:v
  move-set slopes before terrain
  move torch before grass
  remove-set water
  merge props into terrain
  """

test "a level is built, rebased and shown, and the refusals between change no file" with scenarios {
  sources: [(Str, [u8])] = [
    ("sets.txt", "terrain: grass dirt ramp\nwater: pool\nprops: torch chest\n"),
    ("changes.txt", reshuffle),
    ("unsafe.txt", "replace ramp with pool:h\nremove-set water\n"),
    ("more.txt", "add sand after grass\n"),
  ]

  with_files(sources, () => {
    write_file(
      "cave.txt",
      """
        size 3 2
        layer ground
        row grass ramp:r90 0x80000003
        row dirt 0:v 8
        layer props
        at 2 1 torch:d
        """,
    )
    expect run_command("build sets.txt cave.txt -o cave.lvl") == CommandResult {
      stdout: """
        cave.lvl: layer ground is dense, 24 bytes
        cave.lvl: layer props is sparse, 12 bytes
        unresolved cells: 1
          cave.lvl, layer ground, at 2 1: no tile has number 8

        """,
    }

    expect run_command("rebase changes.txt cave.lvl -o new") == CommandResult {
      stdout: """
        new/cave.lvl: layer ground is dense, 24 bytes
        new/cave.lvl: layer props is sparse, 12 bytes
        unused tiles: 1
          terrain: chest
        unresolved cells: 1
          new/cave.lvl, layer ground, at 2 1: no tile has number 7

        """,
    }

    expect io.list_names("new") == ["cave.lvl"]
    before = (io.list_names("."), read_file_bytes("cave.lvl"), contents_of("new"))
    expect run_command("rebase unsafe.txt cave.lvl -o never") == stopped(1, """
      unsafe.txt:2: pool needs a replacement, for 2 cells, starting in cave.lvl, layer ground, at 1 0
      No level was written.
      """)
    expect run_command("rebase more.txt cave.lvl -o new") == not_empty("new")
    expect run_command("rebase more.txt new/cave.lvl -o new --overwrite")
      == stopped(2, "new: --out holds new/cave.lvl, which is one of the inputs")
    expect run_command("report cave.lvl new/cave.lvl") == sets_differ("new/cave.lvl", "cave.lvl")
    expect run_command("sets new/cave.lvl") == CommandResult {
      stdout: "slopes:\n  slope  # 1\nterrain:\n  torch grass dirt chest  # 2-5\n",
    }

    expect run_command("show --numbers new/cave.lvl") == CommandResult {
      stdout: """
        size 3 2

        layer ground  # dense, 24 bytes
        row 3 536870913  3221225473
        row 4 1073741824 7

        layer props  # sparse, 12 bytes
        at 2 1 536870914

        """,
    }

    expect (io.list_names("."), read_file_bytes("cave.lvl"), contents_of("new")) == before
  })
}

test "a failure names its file" with scenarios {
  with_cave(() => {
    write_file("bad.txt", "size 1 1\nlayer a\nrow ice")
    expect run_command("build sets.txt bad.txt -o bad.lvl")
      == stopped(1, "bad.txt:3: there's no tile named `ice`")
    expect read_file_bytes("bad.lvl") is none
    expect run_command("show cave.txt") == stopped(1, "cave.txt: this isn't a level file")
    expect run_command("build cave.lvl cave.txt -o x")
      == stopped(1, "cave.lvl: this isn't UTF-8 text")
    expect run_command("sets none") == stopped(2, "none: no such file or folder")
    expect run_command("build sets.txt cave.txt -o none/x")
      == stopped(3, "none/x: no such file or folder")
    expect run_command("build sets.txt").exit_code == 2
  })
}

// ## Options

test "an option with a value can't be given twice, in any spelling" with scenarios {
  with_numbered_cave(() => {
    before = io.list_names(".")
    sync = "sync current.txt cave.lvl --replacements a.txt"
    for again in ["--replacements b.txt", "--replacements=a.txt"] {
      expect run_command("{sync} -o new {again}")
        == stopped(2, "rebaser: --replacements was given twice (see --help)")
    }

    command = each("build sets.txt cave.txt", "rebase changes.txt cave.lvl", sync)
    first = each("-o new", "--out=new")
    for again in ["-o two", "-onew", "--out new", "--out=two"] {
      expect run_command("{command} {first} {again}")
        == stopped(2, "rebaser: --out was given twice (see --help)")
    }

    expect io.list_names(".") == before
  })
}

test "an option with no value may be repeated" with scenarios {
  with_numbered_cave(() => {
    expect run_command("show --numbers cave.lvl --numbers").stdout.ends_with("row 3 4\n")
    expect run_command("rebase changes.txt cave.lvl -o new --overwrite --overwrite").exit_code == 0
  })
}

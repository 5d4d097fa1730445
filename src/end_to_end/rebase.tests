// The command `rebase`, to a new folder.

import server/scenarios {
  CommandResult, check_all_or_nothing, check_concurrent, read_file, read_file_bytes, run_command,
  write_file,
}
import ../tiles { TileSet }
import ./helpers { build_yard, changes, not_empty, stopped, with_cave, write_bare_level }

// ## What it writes

test "rebase writes the updated levels, and reports on them" with scenarios {
  with_cave(() => {
    _ = build_yard()
    write_file("changes.txt", changes)
    old_cave = read_file_bytes("cave.lvl")
    expect run_command("rebase changes.txt cave.lvl ./yard.lvl -o new/") == CommandResult {
      stdout: """
        new/cave.lvl: layer ground is dense, 24 bytes
        new/cave.lvl: layer props is sparse, 12 bytes
        new/yard.lvl: layer props is sparse, 20 bytes
        unused tiles: 1
          terrain: sand
        unresolved cells: 1
          new/yard.lvl, layer props, at 8 20: no tile has number 6

        """,
    }

    expect run_command("show new/cave.lvl").stdout
      .contains("row ramp_up grass   ramp_up:d:r180\nrow .       grass:v ramp_up\n")
    expect run_command("sets new/yard.lvl").stdout
      == "terrain:\n  grass sand ramp_up  # 1-3\nprops:\n  torch chest  # 4-5\n"
    expect read_file_bytes("cave.lvl") == old_cave
  })
}

test "a layer that's mostly erased becomes sparse" with scenarios {
  with_cave(() => {
    write_file("changes.txt", "replace grass with .\nreplace ramp_down with .")
    expect run_command("rebase changes.txt cave.lvl -o new").stdout
      .starts_with("new/cave.lvl: layer ground is sparse, 20 bytes\n")
  })
}

test "levels from any folder keep just their file names" with scenarios {
  with_cave(() => {
    cave = read_file_bytes("cave.lvl") else panic("the cave was built")
    write_file("world/deep/pit.lvl", cave)
    write_file("world/cave.lvl", cave)
    write_file("changes.txt", "")
    expect run_command("rebase changes.txt cave.lvl world/deep/pit.lvl world/cave.lvl -o new")
      == stopped(2, "new/cave.lvl: two of the levels would get this name")
    expect run_command("rebase changes.txt world/deep/pit.lvl -o new").exit_code == 0
    expect read_file_bytes("new/pit.lvl") == cave
  })
}

test "a level file with a stray character in a name can still be used" with scenarios {
  with_cave(() => {
    write_bare_level("odd.lvl", [TileSet { name: "x", tiles: ["a\u{a0}b"] }])
    write_file("changes.txt", "add c to x")
    expect run_command("rebase changes.txt odd.lvl -o new").exit_code == 0
    expect run_command("sets new/odd.lvl").stdout == "x:\n  a\u{a0}b c  # 1-2\n"
  })
}

// ## What it refuses

test "removing used tiles lists them all, and writes no level" with scenarios {
  with_cave(() => {
    _ = build_yard()
    write_file("changes.txt", "remove grass\nremove lava")
    expect run_command("rebase changes.txt yard.lvl cave.lvl -o new") == stopped(1, """
      changes.txt:1: grass needs a replacement, for 2 cells, starting in cave.lvl, layer ground, at 1 0
      changes.txt:2: lava needs a replacement, for 1 cell, starting in cave.lvl, layer ground, at 0 1
      No level was written.
      """)
    expect read_file_bytes("new/yard.lvl") is none
  })
}

test "a used tile is found in the last cell of the last layer of the last level" with scenarios {
  with_cave(() => {
    _ = run_command("build sets.txt cave.txt -o twin.lvl")
    write_file("far.txt", "size 3 2\nlayer a\nlayer b\nlayer c\nat 2 1 chest:d")
    _ = run_command("build sets.txt far.txt -o far.lvl")
    write_file("changes.txt", "remove chest")
    expect run_command("rebase changes.txt cave.lvl twin.lvl far.lvl -o new") == stopped(1, """
      changes.txt:1: chest needs a replacement, for 1 cell, starting in far.lvl, layer c, at 2 1
      No level was written.
      """)
    expect read_file_bytes("new/cave.lvl") is none
  })
}

test "an unresolved number that can't shift is refused" with scenarios {
  with_cave(() => {
    write_file("far.txt", "size 1 1\nlayer a\nrow 0x1fffffff")
    write_file("changes.txt", "add sand to terrain")
    _ = run_command("build sets.txt far.txt -o far.lvl")
    expect run_command("rebase changes.txt far.lvl -o new") == stopped(1, """
      changes.txt: no number is left for the unresolved tile of 1 cell, starting in far.lvl, layer a, at 0 0
      No level was written.
      """)
  })
}

test "one bad input stops the whole rebase" with scenarios {
  with_cave(() => {
    write_file("changes.txt", changes)
    write_file("typo.txt", "{changes}remove chests")
    expect run_command("rebase typo.txt cave.lvl -o new")
      == stopped(1, "typo.txt:4: there's no tile named chests at this point")
    expect run_command("rebase changes.txt cave.lvl cave.txt -o new")
      == stopped(1, "cave.txt: this isn't a level file")
    expect run_command("rebase changes.txt cave.lvl none.lvl -o new")
      == stopped(2, "none.lvl: no such file or folder")
    expect read_file_bytes("new/cave.lvl") is none
  })
}

test "rebase never replaces a file" with scenarios {
  with_cave(() => {
    write_file("changes.txt", changes)
    write_file("old/cave.lvl", read_file_bytes("cave.lvl") else panic("the cave was built"))
    expect run_command("rebase changes.txt old/cave.lvl -o old") == not_empty("old")
    for input in ["old/cave.lvl", "changes.txt"] {
      expect run_command("rebase changes.txt old/cave.lvl -o {input}")
        == stopped(3, "{input}: it already exists, and --out needs a new or empty folder")
    }

    expect read_file_bytes("old/cave.lvl") == read_file_bytes("cave.lvl")
    expect read_file("changes.txt") == changes
    expect run_command("rebase changes.txt cave.lvl old/cave.lvl -o new")
      == stopped(2, "new/cave.lvl: two of the levels would get this name")
  })
}

// ## Faults and other runs

test "whatever fails, rebase writes all of the levels or none" with scenarios {
  with_cave(() => {
    _ = build_yard()
    write_file("changes.txt", changes)
    check_all_or_nothing("rebase changes.txt cave.lvl yard.lvl -o new")
  })
}

test "two rebases into one folder don't mix their levels" with scenarios {
  with_cave(() => {
    _ = build_yard()
    write_file("changes.txt", changes)
    write_file("others.txt", "merge terrain into props")
    check_concurrent(
      "rebase changes.txt cave.lvl yard.lvl -o new",
      "rebase others.txt cave.lvl yard.lvl -o new",
      busy: ["in progress"],
    )
  })
}

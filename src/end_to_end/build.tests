// The command `build`, and `show` and `sets`, which print what it reads.

import file_details
import server/scenarios {
  CommandResult, check_all_or_nothing, check_concurrent, read_file, read_file_bytes, run_command,
  write_file,
}
import ./helpers { build_yard, cave_source, changes, sets_source, stopped, with_cave }

// ## Building and showing

test "build says how each layer is stored, and which cells name no tile" with scenarios {
  with_cave(
    () => expect build_yard() == CommandResult {
      stdout: """
        yard.lvl: layer props is sparse, 20 bytes
        unresolved cells: 1
          yard.lvl, layer props, at 8 20: no tile has number 7

        """,
    }
  )
}

test "a level that's built can be shown" with scenarios {
  with_cave(() => {
    expect run_command("show cave.lvl").stdout == """
      size 3 2

      layer ground  # dense, 24 bytes
      row ramp_up grass   ramp_down:r90
      row lava    grass:v ramp_down:h

      layer props  # sparse, 12 bytes
      at 2 1 torch:h

      """
    expect run_command("show --numbers cave.lvl").stdout.ends_with("at 2 1 2147483653\n")
  })
}

test "what's shown builds the same file again" with scenarios {
  with_cave(() => {
    write_file("sets2.txt", run_command("sets cave.lvl").stdout)
    write_file("cave2.txt", run_command(each("show cave.lvl", "show --numbers cave.lvl")).stdout)
    expect run_command("build sets2.txt cave2.txt -o cave2.lvl").exit_code == 0
    expect read_file_bytes("cave2.lvl") == read_file_bytes("cave.lvl")
  })
}

// ## What it may replace

test "build won't overwrite a source" with scenarios {
  with_cave(() => {
    out = each("./cave.txt", "sets.txt")
    expect run_command("build sets.txt cave.txt -o {out}")
      == stopped(2, "{out}: --out is one of the inputs")
    expect read_file("cave.txt") == cave_source and read_file("sets.txt") == sets_source
  })
}

fn not_a_level(out: Str) -> CommandResult {
  stopped(3, "{out}: it wasn't replaced, since it isn't a version 1 level file")
}

test "build won't overwrite a list of changes" with scenarios {
  with_cave(() => {
    write_file("changes.txt", changes)
    expect run_command("build sets.txt cave.txt -o changes.txt") == not_a_level("changes.txt")
    expect read_file("changes.txt") == changes
  })
}

test "build replaces an empty file or a level, however it's damaged further on" with scenarios {
  with_cave(() => {
    write_file("sets.txt", "walls: wall door\nprops: torch\n")
    write_file("cave.txt", "size 2 1\nlayer ground\nrow wall door\n")
    write_file("old.lvl", each("", "TLVL\u{1}", "TLVL\u{1}cut short"))
    for out in ["new.lvl", "cave.lvl", "old.lvl"] {
      expect run_command("build sets.txt cave.txt -o {out}")
        == CommandResult { stdout: "{out}: layer ground is dense, 8 bytes\nunresolved cells: 0\n" }
      expect read_file_bytes(out) == read_file_bytes("new.lvl")
    }
  })
}

test "build keeps a file that only nearly begins as a level does" with scenarios {
  with_cave(() => {
    contents =
      each("\n", "\u{0}", "T", "TLVL", "TLVL\u{0}", "TLVL\u{2}more", "tLVL\u{1}", " TLVL\u{1}")
    write_file("old.lvl", contents)
    expect run_command("build sets.txt cave.txt -o old.lvl") == not_a_level("old.lvl")
    expect read_file("old.lvl") == contents
  })
}

test "build keeps a file that it may write but not read" with scenarios {
  with_cave(() => {
    contents = each("", "TLVL\u{1}", "notes")
    write_file("old.lvl", contents)
    file_details.chmod("old.lvl", 0o200)
    expect run_command("build sets.txt cave.txt -o old.lvl")
      == stopped(3, "old.lvl: it wasn't replaced, since it can't be read: access is denied")
    expect read_file("old.lvl") == contents
  })
}

test "a mistake in a source is reported before what --out holds" with scenarios {
  with_cave(() => {
    write_file("bad.txt", "size 1 1\nlayer a\nrow ice")
    expect run_command("build sets.txt bad.txt -o cave.txt")
      == stopped(1, "bad.txt:3: there's no tile named `ice`")
  })
}

// ## Faults and other runs

test "whatever fails, build leaves the old level or the new one" with scenarios {
  with_cave(() => {
    write_file("cave.txt", "size 1 1")
    check_all_or_nothing("build sets.txt cave.txt -o cave.lvl")
  })
}

test "two builds of one file leave one of their levels" with scenarios {
  with_cave(() => {
    _ = build_yard()
    out = each("cave.lvl", "new.lvl")
    check_concurrent("build sets.txt yard.txt -o {out}", "build sets.txt cave.txt -o {out}")
  })
}

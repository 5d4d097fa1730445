// The command line. These tests run the real main on a simulated machine, as do those in
// src/end_to_end/, which has a file for each command or topic.

import io
import server/scenarios { read_file_bytes, run_command, write_file }
import ./end_to_end/helpers { stopped, with_cave, with_numbered_cave }

// Runs a test's commands on a machine that has the program, and these files.
pub fn with_files(sources: [(Str, [u8])], scene: fn()) {
  scenarios.run(main, autostart: false, files: sources, () => scene())
}

test "a failure names its file" with scenarios {
  with_cave(() => {
    write_file("bad.txt", "size 1 1\nlayer a\nrow ice")
    expect run_command("build sets.txt bad.txt -o bad.lvl")
      == stopped(1, "bad.txt:3: there's no tile named `ice`")
    expect read_file_bytes("bad.lvl") is none
    expect run_command("show cave.txt") == stopped(1, "cave.txt: this isn't a level file")
    expect run_command("build cave.lvl cave.txt -o x")
      == stopped(1, "cave.lvl: this isn't UTF-8 text")
    expect run_command("sets none") == stopped(2, "none: no such file or folder")
    expect run_command("build sets.txt cave.txt -o none/x")
      == stopped(3, "none/x: no such file or folder")
    expect run_command("build sets.txt").exit_code == 2
  })
}

test "an option with a value can't be given twice, in any spelling" with scenarios {
  with_numbered_cave(() => {
    before = io.list_names(".")
    sync = "sync current.txt cave.lvl --replacements a.txt"
    for again in ["--replacements b.txt", "--replacements=a.txt"] {
      expect run_command("{sync} -o new {again}")
        == stopped(2, "rebaser: --replacements was given twice (see --help)")
    }

    command = each("build sets.txt cave.txt", "rebase changes.txt cave.lvl", sync)
    first = each("-o new", "--out=new")
    for again in ["-o two", "-onew", "--out new", "--out=two"] {
      expect run_command("{command} {first} {again}")
        == stopped(2, "rebaser: --out was given twice (see --help)")
    }

    expect io.list_names(".") == before
  })
}

test "an option with no value may be repeated" with scenarios {
  with_numbered_cave(() => {
    expect run_command("show --numbers cave.lvl --numbers").stdout.ends_with("row 3 4\n")
    expect run_command("rebase changes.txt cave.lvl -o new --overwrite --overwrite").exit_code == 0
  })
}

// These tests run the real main on a simulated machine.
import server/scenarios {
  CommandResult, check_all_or_nothing, read_file, read_file_bytes, run_command, write_file,
}

const sets_source = "terrain: grass ramp_up ramp_down lava\nprops: torch chest\n"

const cave_source = """
  size 3 2
  layer ground
  row ramp_up grass ramp_down:r90
  row lava grass:v ramp_down:h
  layer props
  at 2 1 torch:h
  """

// Runs a test's commands on a machine that has these sources, and cave.lvl built from them.
fn with_cave(scene: fn()) {
  sources: [(Str, [u8])] = [("sets.txt", sets_source), ("cave.txt", cave_source)]
  scenarios.run(main, autostart: false, files: sources, () => {
    expect run_command("build sets.txt cave.txt -o cave.lvl").exit_code == 0
    scene()
  })
}

// Builds yard.lvl, which has a chest and a cell that names no tile.
fn build_yard() -> CommandResult {
  write_file("yard.txt", "size 40 30\nlayer props\nat 7 20 chest:v 7:h")
  run_command("build sets.txt yard.txt -o yard.lvl")
}

fn stopped(exit_code: u8, message: Str) -> CommandResult {
  CommandResult { exit_code, stderr: "{message}\n" }
}

test "a level that's built can be shown" with scenarios {
  with_cave(() => {
    expect run_command("show cave.lvl").stdout == """
      size 3 2

      layer ground  # dense, 24 bytes
      row ramp_up grass   ramp_down:r90
      row lava    grass:v ramp_down:h

      layer props  # sparse, 12 bytes
      at 2 1 torch:h

      """
    expect run_command("show --numbers cave.lvl").stdout.ends_with("at 2 1 2147483653\n")
  })
}

test "what's shown builds the same file again" with scenarios {
  with_cave(() => {
    write_file("sets2.txt", run_command("sets cave.lvl").stdout)
    write_file("cave2.txt", run_command(each("show cave.lvl", "show --numbers cave.lvl")).stdout)
    expect run_command("build sets2.txt cave2.txt -o cave2.lvl").exit_code == 0
    expect read_file_bytes("cave2.lvl") == read_file_bytes("cave.lvl")
  })
}

test "a failure names its file" with scenarios {
  with_cave(() => {
    write_file("bad.txt", "size 1 1\nlayer a\nrow ice")
    expect run_command("build sets.txt bad.txt -o bad.lvl")
      == stopped(1, "bad.txt:3: there's no tile named `ice`")
    expect read_file_bytes("bad.lvl") is none
    expect run_command("show cave.txt") == stopped(1, "cave.txt: this isn't a level file")
    expect run_command("build cave.lvl cave.txt -o x")
      == stopped(1, "cave.lvl: this isn't UTF-8 text")
    expect run_command("sets none") == stopped(2, "none: no such file or folder")
    expect run_command("build sets.txt cave.txt -o none/x")
      == stopped(3, "none/x: no such file or folder")
    expect run_command("build sets.txt").exit_code == 2
  })
}

test "build won't overwrite a source" with scenarios {
  with_cave(() => {
    expect run_command("build sets.txt cave.txt -o ./cave.txt")
      == stopped(2, "./cave.txt: --out is one of the inputs")
    expect read_file("cave.txt") == cave_source
  })
}

test "whatever fails, build leaves the old level or the new one" with scenarios {
  with_cave(() => {
    write_file("cave.txt", "size 1 1")
    check_all_or_nothing("build sets.txt cave.txt -o cave.lvl")
  })
}

test "build says how each layer is stored, and which cells name no tile" with scenarios {
  with_cave(
    () => expect build_yard() == CommandResult {
      stdout: """
        yard.lvl: layer props is sparse, 20 bytes
        unresolved cells: 1
          yard.lvl, layer props, at 8 20: no tile has number 7

        """,
    }
  )
}

test "a tile is unused only if none of the levels has it" with scenarios {
  with_cave(() => {
    _ = build_yard()
    expect run_command("report cave.lvl").stdout == """
      cave.lvl: layer ground is dense, 24 bytes
      cave.lvl: layer props is sparse, 12 bytes
      unused tiles: 1
        props: chest
      unresolved cells: 0

      """
    expect run_command("report yard.lvl").stdout
      .contains("unused tiles: 5\n  terrain: grass ramp_up ramp_down lava\n  props: torch\n")
    expect run_command("report cave.lvl yard.lvl").stdout
      .contains("unused tiles: 0\nunresolved cells: 1\n")
  })
}

test "levels with different sets aren't mixed" with scenarios {
  with_cave(() => {
    write_file("sets.txt", "terrain: grass ramp_up ramp_down lava\nprops: chest torch")
    _ = build_yard()
    expect run_command("report cave.lvl yard.lvl")
      == stopped(1, "yard.lvl: its tile sets aren't the same as those of cave.lvl")
  })
}

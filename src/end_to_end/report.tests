// The command `report`, and the levels that it and `rebase` take together.

import server/scenarios { read_file_bytes, run_command, write_file }
import ../tiles { TileSet }
import ./helpers { build_yard, sets_differ, stopped, with_cave, write_bare_level }

test "a tile is unused only if none of the levels has it" with scenarios {
  with_cave(() => {
    _ = build_yard()
    expect run_command("report cave.lvl").stdout == """
      cave.lvl: layer ground is dense, 24 bytes
      cave.lvl: layer props is sparse, 12 bytes
      unused tiles: 1
        props: chest
      unresolved cells: 0

      """
    expect run_command("report yard.lvl").stdout
      .contains("unused tiles: 5\n  terrain: grass ramp_up ramp_down lava\n  props: torch\n")
    expect run_command("report cave.lvl yard.lvl").stdout
      .contains("unused tiles: 0\nunresolved cells: 1\n")
  })
}

// Each of these differs from the cave's sets in just one way.
const other_sets: List<Text> = [
  "terrain: grass ramp_up ramp_down lava\nprops: chest torch",       // The order of the tiles.
  "terrain: grass ramp_up ramp_down magma\nprops: torch chest",      // A tile's name.
  "terrain: grass ramp_up ramp_down lava\nprops: torch chest sign",  // One more tile.
  "ground: grass ramp_up ramp_down lava\nprops: torch chest",        // A set's name.
  "props: grass ramp_up ramp_down lava\nterrain: torch chest",       // Which set has which name.
  "terrain: grass ramp_up ramp_down\nprops: lava torch chest",       // Where a set ends.
  "terrain: grass ramp_up ramp_down lava torch chest",               // Two sets are one.
  // One more set, with no tiles.
  "terrain: grass ramp_up ramp_down lava\nprops: torch chest\nspare:",
]

test "levels with different sets aren't mixed" with scenarios {
  with_cave(() => {
    _ = run_command("build sets.txt cave.txt -o twin.lvl")
    write_file("sets.txt", each(other_sets))
    expect build_yard().exit_code == 0
    write_file("changes.txt", "")
    for command in ["report", "rebase -o new changes.txt"] {
      for levels in [
        "cave.lvl yard.lvl",
        "cave.lvl yard.lvl twin.lvl",
        "cave.lvl twin.lvl yard.lvl",
      ] {
        expect run_command("{command} {levels}") == sets_differ("yard.lvl", "cave.lvl")
      }

      expect run_command("{command} yard.lvl cave.lvl") == sets_differ("cave.lvl", "yard.lvl")
    }

    expect read_file_bytes("new/cave.lvl") is none
  })
}

test "a level whose sets repeat a name is refused as damaged" with scenarios {
  with_cave(() => {
    sets = [TileSet { name: "x", tiles: ["a"] }, TileSet { name: "y", tiles: ["a"] }]
    write_bare_level("bad.lvl", sets)
    expect run_command("report bad.lvl")
      == stopped(1, "bad.lvl: this level file is damaged: there's already a tile named a")
  })
}

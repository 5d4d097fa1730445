import ./layers_text
import ./sets_text

// Its tiles have the numbers 1 to 3.
fn sample_catalog() -> Catalog { sets_text.parse("terrain: grass dirt\nspare:\nprops: torch") }

fn level_named(name: Str, text: Str) -> NamedLevel {
  NamedLevel { name, level: layers_text.parse(text, sample_catalog()) }
}

test "every unresolved cell is listed, from the first corner to the last" {
  levels = [
    level_named("a", "size 3 2\nlayer low\nrow 4 4 3\nrow 0:h 9:v 5\nlayer high\nat 0 0 6"),
    level_named("b", "size 1 1\nlayer low\nrow torch"),
    level_named(
      "c",
      "size 65535 65537\nlayer bare\nlayer far\nat 65534 65536 0xffffffff\nat 0 0 4",
    ),
  ]

  expect unresolved_cells(levels, sample_catalog()) == """
    unresolved cells: 7
      a, layer low, at 0 0: no tile has number 4
      a, layer low, at 1 0: no tile has number 4
      a, layer low, at 1 1: no tile has number 9
      a, layer low, at 2 1: no tile has number 5
      a, layer high, at 0 0: no tile has number 6
      c, layer far, at 0 0: no tile has number 4
      c, layer far, at 65534 65536: no tile has number 536870911

    """
}

test "a tile is used by any cell of any layer, whatever its flips" {
  levels = [
    level_named("a", "size 2 1\nlayer low\nrow 0:h 4\nlayer high\nrow . torch:r90"),
    level_named("b", "size 1 1\nlayer bare\nlayer low\nrow grass:v"),
  ]

  expect unused_tiles(levels[..1], sample_catalog()) == "unused tiles: 2\n  terrain: grass dirt\n"
  expect unused_tiles(levels[1..], sample_catalog())
    == "unused tiles: 2\n  terrain: dirt\n  props: torch\n"
  expect unused_tiles(levels, sample_catalog()) == "unused tiles: 1\n  terrain: dirt\n"
}

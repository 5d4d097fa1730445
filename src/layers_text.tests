import ./level { gather }
import ./sets_text

fn sample_catalog() -> Catalog { sets_text.parse("terrain: grass ramp\nprops: torch row") }

fn cells_of(text: Str) -> List<Cell> {
  level = parse(text, sample_catalog())
  level.layers[0].spread(level.grid)
}

// Returns "LINE: MESSAGE".
fn mistake_in(text: Str) -> Text {
  _ = parse(text, sample_catalog()) catch mistake { return "{mistake.line}: {mistake.message}" }
  "none"
}

test "a cell is a name or a packed number, with any turns" {
  expect cells_of("size 4 1\nlayer a\nrow . row ramp:v ramp:r90:h")
    == [0, 4, 0x4000_0002, 0x2000_0002]
  expect cells_of("size 4 1\nlayer a\nrow 0 99 0x80000001:h 4294967295") == [0, 99, 1, 0xffff_ffff]
}

test "a packed number's own flips come before its turns" {
  expect cells_of("size 2 1\nlayer a\nrow 0x80000002:r90 0xa0000002:h")
    == [0xe000_0002, 0x2000_0002]
}

test "`at` lines come in any order, and run to the right" {
  expect cells_of("size 3 2\nlayer a\nat 1 1 grass ramp\nat 0 0 . torch") == [0, 3, 0, 0, 1, 2]
  expect cells_of("size 2 1\nlayer a") == [0, 0]
}

test "cells that are far apart are put in order" {
  text = "size 65535 65537\nlayer a\nat 65534 65536 3\nat 1 1 2\nat 5 0 1"
  expect parse(text, sample_catalog()).layers[0].cells.map(placed => (placed.position, placed.cell))
    == [(5, 1), (65_536, 2), (0xffff_fffe, 3)]
}

test "each layer is printed in the form that it's stored in" {
  source = "size 2 2\nlayer a\nat 0 0 ramp:d:h 7:v\nat 0 1 . grass\nlayer b\nrow . .\nrow torch ."
  level = parse(source, sample_catalog())
  expect format(level, sample_catalog(), :names) == """
    size 2 2

    layer a  # dense, 16 bytes
    row ramp:r90 7:v
    row .        grass

    layer b  # sparse, 12 bytes
    at 0 1 torch

    """
  expect format(level, sample_catalog(), :numbers).contains("row 2684354562 1073741831\n")
}

test "what's printed reads back" (rows: List<(Cell?, Cell?)>, notation: Notation) {
  var all_cells: List<Cell> = [empty, empty]
  for (left, right) in rows { all_cells.extend([left else empty, right else empty]) }
  level = Level {
    sets: sample_catalog().sets,
    grid: Grid { width: 2, height: u32(rows.size + 1) },
    layers: [Layer { name: "a", cells: gather(all_cells) }],
  }

  expect parse(format(level, sample_catalog(), notation), sample_catalog()) == level
}

test "mistakes in the size" {
  expect mistake_in("") == "1: expected `size WIDTH HEIGHT`"
  expect mistake_in("\nlayer a") == "2: expected `size WIDTH HEIGHT`"
  expect mistake_in("size 2 -1") == "1: expected a whole number, but found `-1`"
  expect mistake_in(each("size 0 1", "size 65536 65536", "size 9223372036854775807 2"))
    == "1: a level has to have from 1 to 4,294,967,295 cells"
}

test "mistakes in a layer" {
  expect mistake_in("size 2 2\nrow . .") == "2: expected `layer NAME`"
  expect mistake_in("size 1 3\nlayer a\nrow .\nrow .\nlayer b")
    == "2: expected 3 rows in this layer, but found 2"
  for (lines, expected) in [
    ("layer a", "3: there's already a layer named a"),
    ("layer b\nlayer a", "4: there's already a layer named a"),
    ("at 0 0", "3: expected `layer NAME`, `row CELL...` or `at X Y CELL...`"),
    ("row .", "3: expected 2 cells in this row, but found 1"),
    ("row . . grass", "3: expected 2 cells in this row, but found 3"),
    ("row . .", "2: expected 2 rows in this layer, but found 1"),
    ("row . .\nrow . .\nrow . .", "5: this row is below the bottom of the level"),
    ("row . .\nat 0 0 grass", "4: a layer can't have both `row` and `at` lines"),
    ("at 1 0 grass grass", "3: this is outside the level, which is 2 by 2"),
    ("at 0 0 . . grass", "3: this is outside the level, which is 2 by 2"),
    ("at 0 2 grass", "3: this is outside the level, which is 2 by 2"),
    ("at 0 0 . .\nat 1 0 grass", "4: the cell at 1 0 is already set"),
    ("at 0 0 lava", "3: there's no tile named `lava`"),
    ("at 0 0 4294967296", "3: `4294967296` isn't a 32-bit number"),
    ("at 0 0 0x100000001", "3: `0x100000001` isn't a 32-bit number"),
    ("at 0 0 ramp:x", "3: `ramp:x` has an unknown flip: use h, v, d, r90, r180 or r270"),
  ] {
    expect mistake_in("size 2 2\nlayer a\n{lines}") == expected
  }
}

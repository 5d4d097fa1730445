// The text that gives a level's size and its layers:
//
//     size 3 2
//     layer ground
//     row grass ramp:h .
//     row dirt  dirt   0x80000002
//     layer props
//     at 1 0 torch chest

import ./cell { Cell, empty, number_of, orientation_of, pack }
import ./level { Grid, Layer, Level, Placed, max_area }
import ./level_file
import ./lines { Line, Mistake, each_line }
import ./tiles { Catalog, Name }

// A layer whose lines are still being read. It has either all of its rows or only `at` lines.
type Draft {
  name: Name,
  first_line: Int,
  cells: List<Placed> = [],
  row_count: Int = 0,
  positions_set_by_at: Set<u32> = Set(),
}

pub fn parse(text: Str, catalog: Catalog) -> Level {
  claim if succeeds { result.sets == catalog.sets }

  var size: Grid? = none, drafts = List<Draft>(), layer_names = Set<Text>()
  each_line(text, line => {
    grid = size else {
      size = parse_size(line)
      return
    }

    if line.words is ["layer", name] {
      if layer_names.has(name) { fail line.mistake("there's already a layer named {name}") }
      layer_names.add(name)
      drafts.push(Draft { name: line.name(name), first_line: line.number })
    } else {
      if drafts.is_empty() { fail line.mistake("expected `layer NAME`") }
      drafts[drafts.size - 1].add_line(line, grid, catalog)
    }
  })

  grid = size else fail Mistake { line: 1, message: "expected `size WIDTH HEIGHT`" }
  var layers = List<Layer>()
  for draft in take drafts { layers.push((take draft).finish(grid)) }
  Level { sets: catalog.sets, grid, layers }
}

fn parse_size(line: Line) -> Grid {
  ["size", width_word, height_word] =
    line.words else fail line.mistake("expected `size WIDTH HEIGHT`")

  Grid.checked(parse_count(line, width_word), parse_count(line, height_word))
    else fail line.mistake("a level has to have from 1 to {max_area.with_commas()} cells")
}

fn parse_count(line: Line, word: Str) -> Int {
  word.parse_digits(10) else fail line.mistake("expected a whole number, but found `{word}`")
}

fn Draft.add_line(edit self, line: Line, grid: Grid, catalog: Catalog) {
  match line.words {
    ["row", ..] => @add_row(line, grid, catalog)
    ["at", x, y, _, ..] => @add_run(line, parse_count(line, x), parse_count(line, y), grid, catalog)
    else => fail line.mistake("expected `layer NAME`, `row CELL...` or `at X Y CELL...`")
  }

  if @row_count > 0 and not @positions_set_by_at.is_empty() {
    fail line.mistake("a layer can't have both `row` and `at` lines")
  }
}

fn Draft.add_row(edit self, line: Line, grid: Grid, catalog: Catalog) {
  words = line.words[1..]
  if words.size != grid.width {
    fail line.mistake("expected {grid.width} cells in this row, but found {words.size}")
  }

  if @row_count == grid.height {
    fail line.mistake("this row is below the bottom of the level")
  }

  for x, word in words {
    @place(grid.position(x, @row_count), parse_cell(line, word, catalog))
  }

  @row_count += 1
}

// Adds the cells of an `at` line, from (left, y) to the right.
fn Draft.add_run(edit self, line: Line, left: Int, y: Int, grid: Grid, catalog: Catalog) {
  words = line.words[3..]
  if left > grid.width - words.size or y >= grid.height {
    fail line.mistake("this is outside the level, which is {grid.width} by {grid.height}")
  }

  for offset, word in words {
    position = grid.position(left + offset, y)
    if @positions_set_by_at.has(position) {
      fail line.mistake("the cell at {left + offset} {y} is already set")
    }

    @positions_set_by_at.add(position)
    @place(position, parse_cell(line, word, catalog))
  }
}

fn Draft.place(edit self, position: u32, cell: Cell) {
  if cell != empty { @cells.push(Placed { position, cell }) }
}

fn Draft.finish(take self, grid: Grid) -> Layer {
  if 0 < @row_count < grid.height {
    message = "expected {grid.height} rows in this layer, but found {@row_count}"
    fail Mistake { line: @first_line, message }
  }

  var cells = take @cells
  cells.sort_by_int(placed => Int(placed.position))

  // allow(slow-guard): one pass over the cells costs less than sorting them did.
  Layer { name: @name, cells }
}

fn parse_cell(line: Line, word: Str, catalog: Catalog) -> Cell {
  if word == "." { return empty }
  (tile, orientation) = line.split_turns(word)
  if not (tile.get(0) is some(first) and first.is_digit()) {
    number = catalog.number_of(tile) else fail line.mistake("there's no tile named `{tile}`")
    return pack(number, orientation)
  }

  cell = parse_packed(tile) else fail line.mistake("`{tile}` isn't a 32-bit number")
  pack(number_of(cell), orientation_of(cell).then(orientation))
}

fn parse_packed(word: Str) -> Cell? {
  hex_digits = word.strip_prefix("0x") else return u32.of(try word.parse_digits(10))
  u32.of(try hex_digits.parse_digits(16))
}

// How to write a cell: as its tile's name and turns, or as the packed number that a game reads.
pub type Notation = names | numbers

// Returns text that `parse` reads, with rows for dense layers and `at` lines for sparse ones.
pub fn format(level: Level, catalog: Catalog, notation: Notation) -> Text {
  var text = "size {level.grid.width} {level.grid.height}\n"
  for layer in level.layers {
    form = level_file.smaller_form(layer, level.grid)
    text.add("\nlayer {layer.name}  # {form}, {form.size(layer, level.grid)} bytes\n")
    match form {
      :dense => add_rows(edit text, layer.spread(level.grid), level.grid, catalog, notation)
      :sparse => for placed in layer.cells {
        (x, y) = level.grid.coordinates(placed.position)
        text.add("at {x} {y} {format_cell(placed.cell, catalog, notation)}\n")
      }
    }
  }

  text
}

// Adds the rows with their columns lined up.
fn add_rows(edit text: Text, all_cells: [Cell], grid: Grid, catalog: Catalog, notation: Notation) {
  var widths = List.filled(grid.width, 0)
  for row in all_cells.chunks(grid.width) {
    for x, cell in row[..row.size - 1] {
      widths[x] = max(widths[x], format_cell(cell, catalog, notation).char_count())
    }
  }

  for row in all_cells.chunks(grid.width) {
    text.add("row")
    for x, cell in row {
      text.add(" {format_cell(cell, catalog, notation).pad_end(widths[x])}")
    }

    text.add("\n")
  }
}

fn format_cell(cell: Cell, catalog: Catalog, notation: Notation) -> Text {
  if notation is :numbers { return "{cell}" }
  if cell == empty { return "." }
  number = number_of(cell)
  var word = if catalog.name_of(number) is some(name) { copy name } else { "{number}" }
  for turn in orientation_of(cell).turns() { word.add(":{turn}") }
  word
}

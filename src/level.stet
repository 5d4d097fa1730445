// A level in memory. A layer lists only its occupied cells, however it's stored, so a huge level
// that's mostly empty takes little memory.

import ./cell { Cell, empty }
import ./tiles { Name, TileSet }

// A cell's position is stored in 32 bits.
pub const max_area = 0xffff_ffff

pub data Grid { width: u32, height: u32 }
  where width >= 1, height >= 1, Int(width) <= max_area / height

pub fn Grid.checked(width: Int, height: Int) -> Grid? {
  if width < 1 or height < 1 or width > max_area / height { return none }
  Grid { width: u32(width), height: u32(height) }
}

pub fn Grid.area(self) -> Int {
  claim 1 <= result <= max_area

  Int(@width) * @height
}

pub fn Grid.position(self, x: Int, y: Int) -> u32 {
  require 0 <= x < @width, 0 <= y < @height

  u32(y * @width + x)
}

// Returns the column and the row of a position, counted from 0 at the top left.
pub fn Grid.coordinates(self, position: u32) -> (Int, Int) {
  (Int(position % @width), Int(position / @width))
}

// An occupied cell. Positions run along each row in turn.
pub data Placed { position: u32, cell: Cell } where cell != empty

pub data Layer { name: Name, cells: List<Placed> } where is_in_order(cells)

pub fn is_in_order(cells: [Placed]) -> Bool {
  every index in 1..cells.size { cells[index - 1].position < cells[index].position }
}

pub fn Layer.fits(self, grid: Grid) -> Bool { @cells.all(placed => placed.position < grid.area()) }

// A level carries the sets that its numbers refer to, so it can't be read with the wrong ones.
pub data Level { sets: List<TileSet>, grid: Grid, layers: List<Layer> }
  where layers.all(layer => layer.fits(grid))

// A level, and the name of its file as the user should see it.
pub data NamedLevel { name: Text, level: Level }

// Returns every cell of a layer, including the empty ones.
pub fn Layer.spread(self, grid: Grid) -> List<Cell> {
  require @fits(grid)
  claim result == spread_out(@cells, grid.area())

  var all_cells = List.filled(grid.area(), empty)
  for placed in @cells { all_cells[placed.position] = placed.cell }

  all_cells
}

// Returns the occupied cells among all the cells of a layer.
pub fn gather(all_cells: [Cell]) -> List<Placed> {
  require all_cells.size <= max_area
  claim is_in_order(result)
  claim every position: Int {
    cell_at(result, position) == (all_cells.get(position) else empty)
  }

  claim every layer: Layer {
    if all_cells == spread_out(layer.cells, all_cells.size)
        and every placed in layer.cells { placed.position < all_cells.size } {
      result == layer.cells
    }
  } by {
    listing_is_unique(result, layer.cells)
  }

  var cells = List<Placed>()
  for position, cell in all_cells {
    if cell != empty { cells.push(Placed { position: u32(position), cell }) }
  }

  cells
}

// ## The terms of the claims

pub spec fn cell_at(cells: [Placed], position: Int) -> Cell {
  claim if every placed in cells { placed.position != position } { result == empty }

  last = cells.last() else return empty
  if last.position == position { last.cell } else { cell_at(cells[..cells.size - 1], position) }
}

pub spec fn spread_out(cells: [Placed], area: Int) -> List<Cell> {
  range_list(0, area).map(position => cell_at(cells, position))
}

// There's only one way to list a layer's cells in order.
proof fn listing_is_unique(a: [Placed], b: [Placed]) {
  require every index in 1..a.size { a[index - 1].position < a[index].position }
  require every index in 1..b.size { b[index - 1].position < b[index].position }
  require every position: Int { cell_at(a, position) == cell_at(b, position) }
  claim a == b

  if a.last() is some(last) { prove cell_at(b, last.position) == last.cell }
  if b.last() is some(last) { prove cell_at(a, last.position) == last.cell }
  if a.last() is some(last_a) and b.last() is some(last_b) {
    prove last_a == last_b
    rest_a = a[..a.size - 1]
    rest_b = b[..b.size - 1]

    listing_is_unique(rest_a, rest_b)
  }
}

// A level in memory. A layer lists only its occupied cells, however it's stored, so a huge level
// that's mostly empty takes little memory.

import ./cell { Cell, empty }
import ./tiles { Name, TileSet }

// A cell's position is stored in 32 bits.
pub const max_area = 0xffff_ffff

pub data Grid { width: u32, height: u32 }
  where width >= 1, height >= 1, Int(width) <= max_area / height

pub fn Grid.checked(width: Int, height: Int) -> Grid? {
  if width < 1 or height < 1 or width > max_area / height { return none }
  Grid { width: u32(width), height: u32(height) }
}

pub fn Grid.area(self) -> Int {
  claim 1 <= result <= max_area

  Int(@width) * @height
}

pub fn Grid.position(self, x: Int, y: Int) -> u32 {
  require 0 <= x < @width, 0 <= y < @height

  u32(y * @width + x)
}

// Returns the column and the row of a position, counted from 0 at the top left.
pub fn Grid.coordinates(self, position: u32) -> (Int, Int) {
  (Int(position % @width), Int(position / @width))
}

// An occupied cell. Positions run along each row in turn.
pub data Placed { position: u32, cell: Cell } where cell != empty

pub data Layer { name: Name, cells: List<Placed> } where is_in_order(cells)

pub fn is_in_order(cells: [Placed]) -> Bool {
  every index in 1..cells.size { cells[index - 1].position < cells[index].position }
}

pub fn Layer.fits(self, grid: Grid) -> Bool { @cells.all(placed => placed.position < grid.area()) }

// A level carries the sets that its numbers refer to, so it can't be read with the wrong ones.
pub data Level { sets: List<TileSet>, grid: Grid, layers: List<Layer> }
  where layers.all(layer => layer.fits(grid))

// Returns every cell of a layer, including the empty ones.
pub fn Layer.spread(self, grid: Grid) -> List<Cell> {
  require @fits(grid)

  var all_cells = List.filled(grid.area(), empty)
  for placed in @cells { all_cells[placed.position] = placed.cell }
  all_cells
}

// Returns the occupied cells among all the cells of a layer.
pub fn gather(all_cells: [Cell]) -> List<Placed> {
  require all_cells.size <= max_area

  var cells = List<Placed>()
  for position, cell in all_cells {
    if cell != empty { cells.push(Placed { position: u32(position), cell }) }
  }

  cells
}

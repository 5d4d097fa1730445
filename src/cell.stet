// A cell is a tile's number and its orientation, packed into 32 bits as a game reads them.

import ./orientation { Orientation }

pub type Cell = u32

pub const empty: Cell = 0

const horizontal_bit: u32 = 1 << 31
const vertical_bit: u32 = 1 << 30
const diagonal_bit: u32 = 1 << 29

// The largest number that fits below the three flip bits.
pub const max_number = (1 << 29) - 1

// Tiles are numbered from 1, straight through all the sets. 0 is no tile.
pub type Number = Int where 0 <= it <= max_number

pub fn pack(number: Number, orientation: Orientation) -> Cell {
  claim number_of(result) == number and orientation_of(result) == orientation

  var cell = u32(number)
  if orientation.horizontal { cell |= horizontal_bit }
  if orientation.vertical { cell |= vertical_bit }
  if orientation.diagonal { cell |= diagonal_bit }
  cell
}

pub fn number_of(cell: Cell) -> Number { Int(cell & max_number) }

pub fn orientation_of(cell: Cell) -> Orientation {
  Orientation {
    diagonal: (cell & diagonal_bit) != 0,
    horizontal: (cell & horizontal_bit) != 0,
    vertical: (cell & vertical_bit) != 0,
  }
}

import ./orientation { Turn, upright }

test "the top three bits are the horizontal, vertical and diagonal flips" {
  expect pack(5, upright) == 5
  expect pack(5, Turn.h.orientation) == 0x8000_0005
  expect pack(5, Turn.v.orientation) == 0x4000_0005
  expect pack(5, Turn.d.orientation) == 0x2000_0005
  expect pack(max_number, Turn.r90.orientation) == 0xbfff_ffff
}

test "unpacking a cell loses no bit" (cell: Cell) {
  expect pack(number_of(cell), orientation_of(cell)) == cell
}

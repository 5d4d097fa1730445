fn level_of(width: u32, height: u32, all_cells: [Cell]) -> Level {
  Level {
    sets: [TileSet { name: "s", tiles: ["a", "b"] }],
    grid: Grid { width, height },
    layers: [Layer { name: "g", cells: gather(all_cells) }],
  }
}

fn words(numbers: [u32]) -> List<u8> { numbers.flat_map(number => copy number.le_bytes()[..]) }

fn with_checksum(body: [u8]) -> List<u8> { body + words([crc.crc32(0, body)]) }

// A file with the sets and the one layer of `level_of`, written out by hand.
fn file_of(width: u32, height: u32, tag: u8, numbers: [u32]) -> List<u8> {
  head: List<u8> = ['T', 'L', 'V', 'L', 1, 1, 1, 's', 2, 1, 'a', 1, 'b']
  with_checksum(head + words([width, height]) + [1, 1, 'g', tag] + words(numbers))
}

test "the layout of each form" {
  expect encode(level_of(2, 2, [1, 0, 0x8000_0002, 1])) == file_of(2, 2, 0, [1, 0, 0x8000_0002, 1])
  expect encode(level_of(2, 2, [0, 0, 0, 2])) == file_of(2, 2, 1, [1, 3, 2])
}

test "a tie is stored dense" {
  expect encode(level_of(3, 1, [0, 2, 0])) == file_of(3, 1, 0, [0, 2, 0])
  expect encode(level_of(1, 1, [0])) == file_of(1, 1, 0, [0])
}

test "a layer takes the smaller form's room, and reads back" (cells: List<Cell?>) {
  all_cells = cells.map(cell => cell else empty) + [empty]
  level = level_of(1, u32(all_cells.size), all_cells)
  occupied = all_cells.count(cell => cell != empty)
  expect encode(level).size == file_of(1, 1, 0, []).size + min(4 * all_cells.size, 4 + 8 * occupied)
  expect decode(encode(level)) == level
}

test "the largest grid costs nothing while it's empty" {
  file = file_of(65_535, 65_537, 1, [1, 0xffff_fffe, 2])
  expect encode(decode(file)) == file
}

test "a changed or missing byte is noticed" {
  file = encode(level_of(2, 2, [1, 0, 2, 1]))
  for at in 0..file.size {
    var changed = copy file
    changed[at] ^= 0x10
    expect decode(changed) fails _
    expect decode(file[..at]) fails _
  }
}

test "a file with a good checksum still has to make sense" {
  expect decode("size 1 1") fails :not_a_level
  expect decode(with_checksum(['T', 'L', 'V', 'L', 0])) fails :other_version
  expect decode(with_checksum(['T', 'L', 'V', 'L', 2])) fails :other_version
  expect decode(with_checksum(['T', 'L', 'V', 'L', 1, 1, 1, '#'])) fails :bad_name
  expect decode(file_of(0, 1, 0, [])) fails :bad_size
  expect decode(file_of(65_536, 65_536, 1, [0])) fails :bad_size
  expect decode(file_of(65_535, 65_535, 0, [1])) fails :bad_length
  expect decode(file_of(9, 9, 1, [0xffff_ffff])) fails :bad_length
  expect decode(file_of(1, 1, 0, [1, 1])) fails :bad_length
}

test "an invalid layer is refused" {
  expect decode(file_of(1, 1, 2, [1])) fails :bad_layer              // There's no such form.
  expect decode(file_of(9, 9, 1, [1, 81, 1])) fails :bad_layer       // It's outside the grid.
  expect decode(file_of(9, 9, 1, [2, 5, 1, 5, 2])) fails :bad_layer  // A position is repeated.
  expect decode(file_of(9, 9, 1, [1, 5, 0])) fails :bad_layer        // An empty cell is listed.
  expect decode(file_of(2, 1, 0, [0, 0])) fails :bad_layer           // Sparse would be smaller.
  expect decode(file_of(2, 1, 1, [1, 0, 1])) fails :bad_layer        // Dense would be smaller.
  expect decode(file_of(3, 1, 1, [1, 0, 1])) fails :bad_layer        // A tie is stored dense.
}

test "any body is read or refused, without a panic" (body: List<u8>) {
  _ = decode(with_checksum(magic + [version] + body)) catch _ { return }
}

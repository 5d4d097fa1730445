// The bytes of each part of a level file, for the claims in level_file.stet. None of this is built.

import leb128
import ./level { Grid, Layer, Level, Placed, spread_out }
import ./tiles { Name, TileSet }

pub spec fn word_bytes(word: u32) -> List<u8> {
  [u8.wrap(word), u8.wrap(word >> 8), u8.wrap(word >> 16), u8.wrap(word >> 24)]
}

pub spec fn name_bytes(name: Name) -> List<u8> { leb128.encoding(name.size) + name.bytes }

pub spec fn names_bytes(names: [Name]) -> List<u8> {
  leb128.encoding(names.size) + names.flat_map(name_bytes)
}

pub spec fn set_bytes(set: TileSet) -> List<u8> { name_bytes(set.name) + names_bytes(set.tiles) }

pub spec fn sets_bytes(sets: [TileSet]) -> List<u8> {
  leb128.encoding(sets.size) + sets.flat_map(set_bytes)
}

pub spec fn dense_bytes(layer: Layer, grid: Grid) -> List<u8> {
  claim result.size == 4 * grid.area()

  all_cells = spread_out(layer.cells, grid.area())
  proof four_bytes_each(all_cells)
  all_cells.flat_map(word_bytes)
}

pub spec fn placed_bytes(placed: Placed) -> List<u8> {
  word_bytes(placed.position) + word_bytes(placed.cell)
}

pub spec fn sparse_bytes(cells: [Placed]) -> List<u8> {
  claim result.size == 4 + 8 * cells.size

  proof eight_bytes_each(cells)

  word_bytes(u32.wrap(cells.size)) + cells.flat_map(placed_bytes)
}

// This is where the rule about forms is stated: it writes out both, and keeps the shorter.
pub spec fn layer_bytes(layer: Layer, grid: Grid) -> List<u8> {
  dense = dense_bytes(layer, grid)
  sparse = sparse_bytes(layer.cells)
  name_bytes(layer.name) + if sparse.size < dense.size { [1] + sparse } else { [0] + dense }
}

pub spec fn layers_bytes(layers: [Layer], grid: Grid) -> List<u8> {
  leb128.encoding(layers.size) + layers.flat_map(layer => layer_bytes(layer, grid))
}

pub spec fn level_bytes(level: Level) -> List<u8> {
  sets_bytes(level.sets)
    + word_bytes(level.grid.width)
    + word_bytes(level.grid.height)
    + layers_bytes(level.layers, level.grid)
}

proof fn four_bytes_each(words: [u32]) {
  claim words.flat_map(word_bytes).size == 4 * words.size

  if words.size > 0 { four_bytes_each(words[..words.size - 1]) }
}

proof fn eight_bytes_each(cells: [Placed]) {
  claim cells.flat_map(placed_bytes).size == 8 * cells.size

  if cells.size > 0 { eight_bytes_each(cells[..cells.size - 1]) }
}

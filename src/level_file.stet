// The binary level file. README.md gives its layout.
//
// Each part's writer claims to append the bytes that layout.stet gives for it. Its reader claims
// that if those bytes come next, it returns the same value and moves past them.

import crc
import cursor { Cursor }
import leb128
import ./cell { Cell, empty }
import ./layout {
  layer_bytes, layers_bytes, level_bytes, name_bytes, names_bytes, placed_bytes, set_bytes,
  sets_bytes, sparse_bytes, word_bytes,
}
import ./level { Grid, Layer, Level, Placed, gather, is_in_order, max_area }
import ./tiles { Name, TileSet }

const magic: [u8] = ['T', 'L', 'V', 'L']
const version: u8 = 1

// How every level file begins.
pub const signature: List<u8> = magic + [version]

pub table Damage | message: Str {
  not_a_level    | "this isn't a level file"
  other_version  | "this level file is in another version of the format"
  bad_checksum   | "this level file is damaged: its checksum is wrong"
  bad_length     | "this level file is damaged: its length doesn't match its contents"
  bad_name       | "this level file is damaged: it has an invalid name"
  bad_size       | "this level file is damaged: its width or height is invalid"
  bad_layer      | "this level file is damaged: it has an invalid layer"
}

pub table Form | tag: u8 {
  dense        | 0
  sparse       | 1
}

// Returns how many bytes a layer's cells take in a form.
pub fn Form.size(self, layer: Layer, grid: Grid) -> Int {
  match self {
    :dense => 4 * grid.area()
    :sparse => 4 + 8 * layer.cells.size
  }
}

// A tie goes to the dense form, which a game can use without unpacking it.
pub fn smaller_form(layer: Layer, grid: Grid) -> Form {
  if Form.sparse.size(layer, grid) < Form.dense.size(layer, grid) { :sparse } else { :dense }
}

pub fn encode(level: Level) -> List<u8> {
  claim result.size >= 4 and result[..result.size - 4] == magic + [version] + level_bytes(level)

  var out = copy magic
  out.push(version)
  put_level(edit out, level)
  out.put_le32(crc.crc32(0, out))
  out
}

pub fn decode(file: [u8]) -> Level fails Damage {
  if not file.starts_with(magic) { fail Damage.not_a_level }
  if file.size < magic.size + 5 { fail Damage.bad_length }
  if file[magic.size] != version { fail Damage.other_version }

  end = file.size - 4
  if file.le32(end) != crc.crc32(0, file[..end]) { fail Damage.bad_checksum }

  var input = cursor.new(file[magic.size + 1..end])
  level = read_level(edit input) catch cursor.Error(_) { fail Damage.bad_length }
  if not input.is_at_end() { fail Damage.bad_length }
  level
}

// A level that's saved is read back as it was.
pub proof fn reads_back(level: Level) { claim decode(encode(level)) == level }

fn put_level(edit out: List<u8>, level: Level) {
  claim out == old out + level_bytes(level)

  put_sets(edit out, level.sets)
  out.put_le32(level.grid.width)
  out.put_le32(level.grid.height)
  put_layers(edit out, level.layers, level.grid)
}

// No reader reserves memory for a count, since the file may not hold that many items.
fn read_level(edit input: Cursor) -> Level {
  claim every level: Level {
    if (old input.rest).starts_with(level_bytes(level)) {
      succeeds and result == level and old input.rest == level_bytes(level) + input.rest
    }
  }

  sets = read_sets(edit input)
  width = read_word(edit input)
  height = read_word(edit input)
  grid = Grid.checked(width, height) else fail Damage.bad_size

  // allow(slow-guard): one more pass over the cells costs less than reading them did.
  Level { sets, grid, layers: read_layers(edit input, grid) }
}

fn read_word(edit input: Cursor) -> u32 {
  claim every word: u32 {
    if (old input.rest).starts_with(word_bytes(word)) {
      succeeds and result == word and old input.rest == word_bytes(word) + input.rest
    }
  }

  input.le32()
}

// ## Names

fn put_name(edit out: List<u8>, name: Name) {
  claim out == old out + name_bytes(name)

  cursor.put_length_prefixed(edit out, name.bytes)
}

fn read_name(edit input: Cursor) -> Name {
  claim every name: Name {
    if (old input.rest).starts_with(name_bytes(name)) {
      succeeds and result == name and old input.rest == name_bytes(name) + input.rest
    }
  }

  text = input.length_prefixed().utf8() else fail Damage.bad_name
  Name.of(text) else fail Damage.bad_name
}

fn put_names(edit out: List<u8>, names: [Name]) {
  claim out == old out + names_bytes(names)

  leb128.put(edit out, u64(names.size))
  for index, name in names {
    invariant out == old out + leb128.encoding(names.size) + names[..index].flat_map(name_bytes)

    put_name(edit out, name)
  }
}

fn read_names(edit input: Cursor) -> List<Name> {
  claim every names: List<Name> {
    if (old input.rest).starts_with(names_bytes(names)) {
      succeeds and result == names and old input.rest == names_bytes(names) + input.rest
    }
  }

  count = input.varint_size()
  var found = List<Name>()
  for index in 0..count {
    invariant every names: List<Name> {
      if (old input.rest).starts_with(names_bytes(names)) {
        count == names.size
          and found == names[..index]
          and old input.rest
            == leb128.encoding(count) + names[..index].flat_map(name_bytes) + input.rest
      }
    }

    found.push(read_name(edit input))
  }

  found
}

// ## Sets

fn put_set(edit out: List<u8>, set: TileSet) {
  claim out == old out + set_bytes(set)

  put_name(edit out, set.name)
  put_names(edit out, set.tiles)
}

fn read_set(edit input: Cursor) -> TileSet {
  claim every set: TileSet {
    if (old input.rest).starts_with(set_bytes(set)) {
      succeeds and result == set and old input.rest == set_bytes(set) + input.rest
    }
  }

  name = read_name(edit input)
  TileSet { name, tiles: read_names(edit input) }
}

fn put_sets(edit out: List<u8>, sets: [TileSet]) {
  claim out == old out + sets_bytes(sets)

  leb128.put(edit out, u64(sets.size))
  for index, set in sets {
    invariant out == old out + leb128.encoding(sets.size) + sets[..index].flat_map(set_bytes)

    put_set(edit out, set)
  }
}

fn read_sets(edit input: Cursor) -> List<TileSet> {
  claim every sets: List<TileSet> {
    if (old input.rest).starts_with(sets_bytes(sets)) {
      succeeds and result == sets and old input.rest == sets_bytes(sets) + input.rest
    }
  }

  count = input.varint_size()
  var found = List<TileSet>()
  for index in 0..count {
    invariant every sets: List<TileSet> {
      if (old input.rest).starts_with(sets_bytes(sets)) {
        count == sets.size
          and found == sets[..index]
          and old input.rest
            == leb128.encoding(count) + sets[..index].flat_map(set_bytes) + input.rest
      }
    }

    found.push(read_set(edit input))
  }

  found
}

// ## Layers

fn put_layer(edit out: List<u8>, layer: Layer, grid: Grid) {
  require layer.fits(grid)
  claim out == old out + layer_bytes(layer, grid)

  form = smaller_form(layer, grid)
  put_name(edit out, layer.name)
  out.push(form.tag)
  match form {
    :dense => put_dense(edit out, layer.spread(grid))
    :sparse => put_sparse(edit out, layer.cells)
  }
}

fn read_layer(edit input: Cursor, grid: Grid) -> Layer {
  claim every layer: Layer {
    if layer.fits(grid) and (old input.rest).starts_with(layer_bytes(layer, grid)) {
      succeeds and result == layer and old input.rest == layer_bytes(layer, grid) + input.rest
    }
  }

  name = read_name(edit input)
  tag = input.u8()
  form = Form.all.first_where(form => form.tag == tag) else fail Damage.bad_layer
  cells = match form {
    :dense => gather(read_dense(edit input, grid.area()))
    :sparse => read_sparse(edit input)
  }

  if not is_in_order(cells) { fail Damage.bad_layer }
  found = Layer { name, cells }
  if not found.fits(grid) or form != smaller_form(found, grid) { fail Damage.bad_layer }
  found
}

fn put_layers(edit out: List<u8>, layers: [Layer], grid: Grid) {
  require every layer in layers { layer.fits(grid) }
  claim out == old out + layers_bytes(layers, grid)

  leb128.put(edit out, u64(layers.size))
  for index, layer in layers {
    invariant out
      == old out
        + leb128.encoding(layers.size)
        + layers[..index].flat_map(layer => layer_bytes(layer, grid))

    put_layer(edit out, layer, grid)
  }
}

fn read_layers(edit input: Cursor, grid: Grid) -> List<Layer> {
  claim every layers: List<Layer> {
    if layers.all(layer => layer.fits(grid))
        and (old input.rest).starts_with(layers_bytes(layers, grid)) {
      succeeds and result == layers and old input.rest == layers_bytes(layers, grid) + input.rest
    }
  }

  count = input.varint_size()
  var found = List<Layer>()
  for index in 0..count {
    invariant every layers: List<Layer> {
      if layers.all(layer => layer.fits(grid))
          and (old input.rest).starts_with(layers_bytes(layers, grid)) {
        count == layers.size
          and found == layers[..index]
          and old input.rest
            == leb128.encoding(count)
              + layers[..index].flat_map(layer => layer_bytes(layer, grid))
              + input.rest
      }
    }

    found.push(read_layer(edit input, grid))
  }

  found
}

// ## The two forms

fn put_dense(edit out: List<u8>, all_cells: [Cell]) {
  claim out == old out + all_cells.flat_map(word_bytes)

  for cell in all_cells { out.put_le32(cell) }
}

fn read_dense(edit input: Cursor, area: Size) -> List<Cell> {
  claim every all_cells: List<Cell> {
    if all_cells.size == area and (old input.rest).starts_with(all_cells.flat_map(word_bytes)) {
      succeeds
        and result == all_cells
        and old input.rest == all_cells.flat_map(word_bytes) + input.rest
    }
  }

  var found = List<Cell>()
  for index in 0..area {
    invariant every all_cells: List<Cell> {
      if all_cells.size == area and (old input.rest).starts_with(all_cells.flat_map(word_bytes)) {
        found == all_cells[..index]
          and old input.rest == all_cells[..index].flat_map(word_bytes) + input.rest
      }
    }

    found.push(read_word(edit input))
  }

  found
}

fn put_sparse(edit out: List<u8>, cells: [Placed]) {
  claim out == old out + sparse_bytes(cells)

  out.put_le32(u32(cells.size))
  for index, placed in cells {
    invariant out == old out + word_bytes(u32(cells.size)) + cells[..index].flat_map(placed_bytes)

    out.put_le32(placed.position)
    out.put_le32(placed.cell)
  }
}

fn read_sparse(edit input: Cursor) -> List<Placed> {
  claim every cells: List<Placed> {
    if cells.size <= max_area and (old input.rest).starts_with(sparse_bytes(cells)) {
      succeeds and result == cells and old input.rest == sparse_bytes(cells) + input.rest
    }
  }

  count = read_word(edit input)
  var found = List<Placed>()
  for index in 0..Int(count) {
    invariant every cells: List<Placed> {
      if cells.size <= max_area and (old input.rest).starts_with(sparse_bytes(cells)) {
        count == cells.size
          and found == cells[..index]
          and old input.rest
            == word_bytes(count) + cells[..index].flat_map(placed_bytes) + input.rest
      }
    }

    found.push(read_placed(edit input))
  }

  found
}

fn read_placed(edit input: Cursor) -> Placed {
  claim every placed: Placed {
    if (old input.rest).starts_with(placed_bytes(placed)) {
      succeeds and result == placed and old input.rest == placed_bytes(placed) + input.rest
    }
  }

  position = read_word(edit input)
  cell = read_word(edit input)
  if cell == empty { fail Damage.bad_layer }
  Placed { position, cell }
}

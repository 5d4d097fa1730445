// The binary level file. README.md gives its layout.

import crc
import cursor { Cursor }
import leb128
import ./cell { Cell, empty }
import ./level { Grid, Layer, Level, Placed, gather, is_in_order }
import ./tiles { Name, TileSet }

const magic: [u8] = ['T', 'L', 'V', 'L']
const version: u8 = 1

pub table Damage | message: Str {
  not_a_level    | "this isn't a level file"
  other_version  | "this level file is in another version of the format"
  bad_checksum   | "this level file is damaged: its checksum is wrong"
  bad_length     | "this level file is damaged: its length doesn't match its contents"
  bad_name       | "this level file is damaged: it has an invalid name"
  bad_size       | "this level file is damaged: its width or height is invalid"
  bad_layer      | "this level file is damaged: it has an invalid layer"
}

pub table Form | tag: u8 {
  dense        | 0
  sparse       | 1
}

// Returns how many bytes a layer's cells take in a form.
pub fn Form.size(self, layer: Layer, grid: Grid) -> Int {
  match self {
    :dense => 4 * grid.area()
    :sparse => 4 + 8 * layer.cells.size
  }
}

// A tie goes to the dense form, which a game can use without unpacking it.
pub fn smaller_form(layer: Layer, grid: Grid) -> Form {
  if Form.sparse.size(layer, grid) < Form.dense.size(layer, grid) { :sparse } else { :dense }
}

pub fn encode(level: Level) -> List<u8> {
  var out = copy magic
  out.push(version)
  put_level(edit out, level)
  out.put_le32(crc.crc32(0, out))
  out
}

pub fn decode(file: [u8]) -> Level fails Damage {
  if not file.starts_with(magic) { fail Damage.not_a_level }
  if file.size < magic.size + 5 { fail Damage.bad_length }
  if file[magic.size] != version { fail Damage.other_version }

  end = file.size - 4
  if file.le32(end) != crc.crc32(0, file[..end]) { fail Damage.bad_checksum }

  var input = cursor.new(file[magic.size + 1..end])
  level = read_level(edit input) catch cursor.Error(_) { fail Damage.bad_length }
  if not input.is_at_end() { fail Damage.bad_length }
  level
}

fn put_level(edit out: List<u8>, level: Level) {
  leb128.put(edit out, u64(level.sets.size))
  for set in level.sets { put_set(edit out, set) }
  out.put_le32(level.grid.width)
  out.put_le32(level.grid.height)
  leb128.put(edit out, u64(level.layers.size))
  for layer in level.layers { put_layer(edit out, layer, level.grid) }
}

// No reader reserves memory for a count, since the file may not hold that many items.
fn read_level(edit input: Cursor) -> Level {
  var sets = List<TileSet>(), layers = List<Layer>()
  for _ in 0..input.varint_size() { sets.push(read_set(edit input)) }
  width = input.le32()
  height = input.le32()
  grid = Grid.checked(width, height) else fail Damage.bad_size
  for _ in 0..input.varint_size() { layers.push(read_layer(edit input, grid)) }
  Level { sets, grid, layers }
}

fn put_name(edit out: List<u8>, name: Name) { cursor.put_length_prefixed(edit out, name.bytes) }

fn read_name(edit input: Cursor) -> Name {
  text = input.length_prefixed().utf8() else fail Damage.bad_name
  Name.of(text) else fail Damage.bad_name
}

fn put_set(edit out: List<u8>, set: TileSet) {
  put_name(edit out, set.name)
  leb128.put(edit out, u64(set.tiles.size))
  for tile in set.tiles { put_name(edit out, tile) }
}

fn read_set(edit input: Cursor) -> TileSet {
  name = read_name(edit input)
  var tiles = List<Name>()
  for _ in 0..input.varint_size() { tiles.push(read_name(edit input)) }
  TileSet { name, tiles }
}

fn put_layer(edit out: List<u8>, layer: Layer, grid: Grid) {
  form = smaller_form(layer, grid)
  put_name(edit out, layer.name)
  out.push(form.tag)
  match form {
    :dense => for cell in layer.spread(grid) { out.put_le32(cell) }
    :sparse => {
      out.put_le32(u32(layer.cells.size))
      for placed in layer.cells {
        out.put_le32(placed.position)
        out.put_le32(placed.cell)
      }
    }
  }
}

fn read_layer(edit input: Cursor, grid: Grid) -> Layer {
  name = read_name(edit input)
  tag = input.u8()
  form = Form.all.first_where(form => form.tag == tag) else fail Damage.bad_layer
  cells = match form {
    :dense => gather(read_dense(edit input, grid))
    :sparse => read_sparse(edit input)
  }

  if not is_in_order(cells) { fail Damage.bad_layer }
  layer = Layer { name, cells }
  if not layer.fits(grid) or form != smaller_form(layer, grid) { fail Damage.bad_layer }
  layer
}

fn read_dense(edit input: Cursor, grid: Grid) -> List<Cell> {
  var all_cells = List<Cell>()
  for _ in 0..grid.area() { all_cells.push(input.le32()) }
  all_cells
}

fn read_sparse(edit input: Cursor) -> List<Placed> {
  var cells = List<Placed>()
  for _ in 0..input.le32() {
    position = input.le32()
    cell = input.le32()
    if cell == empty { fail Damage.bad_layer }
    cells.push(Placed { position, cell })
  }

  cells
}

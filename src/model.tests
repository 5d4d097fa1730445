// A slow and obvious model of a rebase. It makes each change to every cell at once, by moving the
// corners of pictures around, and it calls none of the program's code.

pub type Tile = a | b | c | d | e | f
pub type SetName = x | y | z
pub type Flip = h | v | d | r90 | r180 | r270

pub type Step =
  | add(Tile, SetName)
  | move_before(Tile, Tile)
  | remove(Tile)
  | replace(Tile, Tile, Flip?)
  | erase(Tile)
  | add_set(SetName)
  | merge(SetName, SetName)
  | move_set_after(SetName, SetName)

// Which of a tile's corners is seen at the top left, top right, bottom left and bottom right.
type Corners = List<Int>

const unturned: Corners = [0, 1, 2, 3]

fn flipped(corners: Corners, flip: Flip?) -> Corners {
  [top_left, top_right, bottom_left, bottom_right] = corners else panic("a tile has four corners")
  match flip {
    none => corners
    some(:h) => [top_right, top_left, bottom_right, bottom_left]
    some(:v) => [bottom_left, bottom_right, top_left, top_right]
    some(:d) => [top_left, bottom_left, top_right, bottom_right]
    some(:r90) => [bottom_left, top_left, bottom_right, top_right]
    some(:r180) => [bottom_right, bottom_left, top_right, top_left]
    some(:r270) => [top_right, bottom_right, top_left, bottom_left]
  }
}

pub type Picture = blank | of(Tile, Corners) | lost

pub data Model {
  sets: List<(SetName, List<Tile>)> = [(:x, [:a, :b, :c]), (:y, [:d, :e])],
  cells: List<Picture> = [],
}

pub fn Model.sets_text(self) -> Text {
  @sets.map(((name, tiles)) => "{name}: {tiles.map(tile => "{tile}").join(" ")}\n").join("")
}

pub fn Model.tiles(self) -> List<Tile> { @sets.flat_map(((_, tiles)) => copy tiles) }

// Adds a cell, which is blank if there's no such tile, and returns its word for the level's text.
pub fn Model.add_cell(edit self, tile: Tile, first: Flip?, second: Flip?) -> Text {
  if not @tiles().has(tile) {
    @cells.push(:blank)
    return "."
  }

  @cells.push(:of(tile, flipped(flipped(unturned, first), second)))
  "{tile}{suffix(first)}{suffix(second)}"
}

fn suffix(flip: Flip?) -> Text {
  if flip is some(name) { ":{name}" } else { "" }
}

// Makes a change and returns its line for the change list, or returns none if it's invalid.
pub fn Model.take_step(edit self, step: Step) -> Text? {
  tiles = @tiles()
  match step {
    :add(tile, set) if not tiles.has(tile) => {
      @sets[try @find_set(set)].1.push(tile)
      "add {tile} to {set}"
    }
    :move_before(tile, other) if tile != other and tiles.has(tile) and tiles.has(other) => {
      @take_out(tile)
      for edit set in @sets {
        if set.1.find(other) is some(at) { set.1.insert(at, tile) }
      }

      "move {tile} before {other}"
    }
    :remove(tile) if tiles.has(tile) => {
      @redraw(tile, _ => :lost)
      "remove {tile}"
    }
    :erase(tile) if tiles.has(tile) => {
      @redraw(tile, _ => :blank)
      "replace {tile} with ."
    }
    :replace(tile, other, flip) if tile != other and tiles.has(tile) and tiles.has(other) => {
      stand_in = flipped(unturned, flip)
      @redraw(tile, seen => :of(other, seen.map(corner => stand_in[corner])))
      "replace {tile} with {other}{suffix(flip)}"
    }
    :add_set(set) if @find_set(set) is none => {
      @sets.push((set, []))
      "add-set {set}"
    }
    :merge(set, other) if set != other and @find_set(other) is not none => {
      (_, moved) = @sets.remove(try @find_set(set))
      @sets[try @find_set(other)].1.extend(moved)
      "merge {set} into {other}"
    }
    :move_set_after(set, other) if set != other and @find_set(other) is not none => {
      moved = @sets.remove(try @find_set(set))
      @sets.insert((try @find_set(other)) + 1, moved)
      "move-set {set} after {other}"
    }
    else => none
  }
}

fn Model.find_set(self, name: SetName) -> Int? { @sets.find_where(set => set.0 == name) }

fn Model.take_out(edit self, tile: Tile) {
  for edit set in @sets { set.1.retain(other => other != tile) }
}

// Removes a tile, and gives each of its cells a new picture.
fn Model.redraw(edit self, tile: Tile, picture: fn(Corners) -> Picture) {
  @take_out(tile)
  for edit cell in @cells {
    if cell is :of(shown, corners) and shown == tile { cell = picture(corners) }
  }
}

// Returns what a game would draw for a packed number.
pub fn Model.draw(self, packed: Int) -> Picture {
  if packed == 0 { return :blank }
  var corners = unturned
  if packed / 0x2000_0000 % 2 == 1 { corners = flipped(corners, :d) }
  if packed / 0x8000_0000 % 2 == 1 { corners = flipped(corners, :h) }
  if packed / 0x4000_0000 % 2 == 1 { corners = flipped(corners, :v) }
  :of(@tiles()[packed % 0x2000_0000 - 1], corners)
}

pub fn Model.unused_report(self) -> Text {
  unused = @tiles().filter(tile => not @cells.any(cell => cell is :of(shown, _) and shown == tile))
  var text = "unused tiles: {unused.size}\n"
  for (name, tiles) in @sets {
    names = tiles.filter(tile => unused.has(tile)).map(tile => "{tile}")
    if not names.is_empty() { text.add("  {name}: {names.join(" ")}\n") }
  }

  text
}

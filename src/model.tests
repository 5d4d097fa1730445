// A slow and obvious model of a rebase. It makes each change to every cell at once, by moving the
// corners of pictures around, and it calls none of the program's code.

pub type Tile = a | b | c | d | e | f | g | h
pub type SetName = w | x | y | z
pub type Flip = h | v | d | r90 | r180 | r270
pub type Side = before | after
pub type Place = to(SetName) | beside(Side, Tile)
pub type Flips = List<Flip> where it.size <= 2

// Every form of change that README.md gives.
pub type Step =
  | add(List<Tile>, Place)
  | move(List<Tile>, Place)
  | remove(List<Tile>)
  | replace(Tile, Tile, Flips)
  | erase(Tile)
  | add_set(SetName)
  | move_set(SetName, Side, SetName)
  | merge(SetName, SetName)
  | remove_set(SetName)

// Which of a tile's corners is seen at the top left, top right, bottom left and bottom right.
type Corners = List<Int>

const unturned: Corners = [0, 1, 2, 3]

fn flipped(corners: Corners, flip: Flip) -> Corners {
  [top_left, top_right, bottom_left, bottom_right] = corners else panic("a tile has four corners")
  match flip {
    :h => [top_right, top_left, bottom_right, bottom_left]
    :v => [bottom_left, bottom_right, top_left, top_right]
    :d => [top_left, bottom_left, top_right, bottom_right]
    :r90 => [bottom_left, top_left, bottom_right, top_right]
    :r180 => [bottom_right, bottom_left, top_right, top_left]
    :r270 => [top_right, bottom_right, top_left, bottom_left]
  }
}

fn corners_after(flips: [Flip]) -> Corners {
  var corners = unturned
  for flip in flips { corners = flipped(corners, flip) }
  corners
}

pub type Picture = blank | of(Tile, Corners) | lost

pub data Model {
  sets: List<(SetName, List<Tile>)> = [(:x, [:a, :b, :c]), (:y, [:d, :e]), (:z, [:f])],
  cells: List<Picture> = [],
}

pub fn Model.sets_text(self) -> Text {
  @sets.map(((name, tiles)) => "{name}: {words(tiles)}\n").join("")
}

pub fn Model.tiles(self) -> List<Tile> { @sets.flat_map(((_, tiles)) => copy tiles) }

// Adds a cell, which is blank if there's no such tile, and returns its word for the level's text.
pub fn Model.add_cell(edit self, tile: Tile, flips: [Flip]) -> Text {
  if not @tiles().has(tile) {
    @cells.push(:blank)
    return "."
  }

  @cells.push(:of(tile, corners_after(flips)))
  "{tile}{suffix(flips)}"
}

fn suffix(flips: [Flip]) -> Text { flips.map(flip => ":{flip}").join("") }

fn words(tiles: [Tile]) -> Text { tiles.map(tile => "{tile}").join(" ") }

// Makes a change and returns its line for the change list, or returns none if it's invalid. Of
// several tiles, it leaves out those that would make it invalid.
pub fn Model.take_step(edit self, step: Step) -> Text? {
  tiles = @tiles()
  match step {
    :add(named, place) if @has_place(place) => {
      added = try usable(named, tile => not tiles.has(tile))
      @put(added, place)
      "add {words(added)} {place_words(place)}"
    }
    :move(named, place) if @has_place(place) => {
      moved = try usable(named, tile => tiles.has(tile) and not is_beside(place, tile))
      for tile in moved { @take_out(tile) }
      @put(moved, place)
      "move {words(moved)} {place_words(place)}"
    }
    :remove(named) => {
      removed = try usable(named, tile => tiles.has(tile))
      for tile in removed { @redraw(tile, _ => :lost) }
      "remove {words(removed)}"
    }
    :erase(tile) if tiles.has(tile) => {
      @redraw(tile, _ => :blank)
      "replace {tile} with ."
    }
    :replace(tile, other, flips) if tile != other and tiles.has(tile) and tiles.has(other) => {
      stand_in = corners_after(flips)
      @redraw(tile, seen => :of(other, seen.map(corner => stand_in[corner])))
      "replace {tile} with {other}{suffix(flips)}"
    }
    :add_set(set) if @find_set(set) is none => {
      @sets.push((set, []))
      "add-set {set}"
    }
    :move_set(set, side, other) if set != other and @find_set(other) is not none => {
      moved = @sets.remove(try @find_set(set))
      at = try @find_set(other)
      @sets.insert(if side is :before { at } else { at + 1 }, moved)
      "move-set {set} {side} {other}"
    }
    :merge(set, other) if set != other and @find_set(other) is not none => {
      (_, moved) = @sets.remove(try @find_set(set))
      @put(moved, :to(other))
      "merge {set} into {other}"
    }
    :remove_set(set) => {
      (_, removed) = @sets.remove(try @find_set(set))
      for tile in removed { @redraw(tile, _ => :lost) }
      "remove-set {set}"
    }
    else => none
  }
}

// Returns the tiles that pass a test, once each, or none if there aren't any.
fn usable(tiles: [Tile], passes: fn(Tile) -> Bool) -> List<Tile>? {
  var found = List<Tile>()
  for tile in tiles {
    if passes(tile) { found.push_unique(tile) }
  }

  if found.is_empty() { none } else { found }
}

fn is_beside(place: Place, tile: Tile) -> Bool { place is :beside(_, other) and other == tile }

fn place_words(place: Place) -> Text {
  match place {
    :to(set) => "to {set}"
    :beside(side, tile) => "{side} {tile}"
  }
}

fn Model.has_place(self, place: Place) -> Bool {
  match place {
    :to(set) => @find_set(set) is not none
    :beside(_, tile) => @tiles().has(tile)
  }
}

fn Model.find_set(self, name: SetName) -> Int? { @sets.find_where(set => set.0 == name) }

fn Model.put(edit self, tiles: [Tile], place: Place) {
  for edit set in @sets {
    var listed = List<Tile>()
    for tile in set.1 {
      if place == :beside(:before, tile) { listed.extend(tiles) }
      listed.push(tile)
      if place == :beside(:after, tile) { listed.extend(tiles) }
    }

    if place == :to(set.0) { listed.extend(tiles) }
    set.1 = listed
  }
}

fn Model.take_out(edit self, tile: Tile) {
  for edit set in @sets { set.1.retain(other => other != tile) }
}

// Removes a tile, and gives each of its cells a new picture.
fn Model.redraw(edit self, tile: Tile, picture: fn(Corners) -> Picture) {
  @take_out(tile)
  for edit cell in @cells {
    if cell is :of(shown, corners) and shown == tile { cell = picture(corners) }
  }
}

// Returns what a game would draw for a packed number.
pub fn Model.draw(self, packed: Int) -> Picture {
  if packed == 0 { return :blank }
  var corners = unturned
  if packed / 0x2000_0000 % 2 == 1 { corners = flipped(corners, :d) }
  if packed / 0x8000_0000 % 2 == 1 { corners = flipped(corners, :h) }
  if packed / 0x4000_0000 % 2 == 1 { corners = flipped(corners, :v) }
  :of(@tiles()[packed % 0x2000_0000 - 1], corners)
}

pub fn Model.unused_report(self) -> Text {
  unused = @tiles().filter(tile => not @cells.any(cell => cell is :of(shown, _) and shown == tile))
  var text = "unused tiles: {unused.size}\n"
  for (name, tiles) in @sets {
    names = tiles.filter(tile => unused.has(tile)).map(tile => "{tile}")
    if not names.is_empty() { text.add("  {name}: {names.join(" ")}\n") }
  }

  text
}

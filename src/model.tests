// A slow and obvious model of a rebase and a sync. It makes each change to every cell at once, by
// moving the corners of pictures around, and it calls none of the program's code. It writes its own
// level files and reports, as README.md describes them.

import crc

pub type Tile = a | b | c | d | e | f | g | h
pub type SetName = w | x | y | z
pub type Flip = h | v | d | r90 | r180 | r270
pub type Side = before | after
pub type Place = to(SetName) | beside(Side, Tile)
pub type Flips = List<Flip> where it.size <= 2

// Every form of change that README.md gives.
pub type Step =
  | add(List<Tile>, Place)
  | move(List<Tile>, Place)
  | remove(List<Tile>)
  | replace(Tile, Tile, Flips)
  | erase(Tile)
  | add_set(SetName)
  | move_set(SetName, Side, SetName)
  | merge(SetName, SetName)
  | remove_set(SetName)

// What a designer drew. The model starts with six tiles, so the numbers above 6 are unresolved.
type CellNumber = Int where 0 <= it <= 8
type Length = Int where 1 <= it <= 4
pub data CellPlan { number: CellNumber, flips: Flips, is_packed: Bool }
pub data LayerPlan { cells: List<CellPlan>, has_rows: Bool } where cells.size <= 16
pub data LevelPlan { width: Length, height: Length, layers: List<LayerPlan> } where layers.size <= 3

// Which of a tile's corners is seen at the top left, top right, bottom left and bottom right.
type Corners = List<Int>

const unturned: Corners = [0, 1, 2, 3]

fn flipped(corners: Corners, flip: Flip) -> Corners {
  [top_left, top_right, bottom_left, bottom_right] = corners else panic("a tile has four corners")
  match flip {
    :h => [top_right, top_left, bottom_right, bottom_left]
    :v => [bottom_left, bottom_right, top_left, top_right]
    :d => [top_left, bottom_left, top_right, bottom_right]
    :r90 => [bottom_left, top_left, bottom_right, top_right]
    :r180 => [bottom_right, bottom_left, top_right, top_left]
    :r270 => [top_right, bottom_right, top_left, bottom_left]
  }
}

fn corners_after(flips: [Flip]) -> Corners {
  var corners = unturned
  for flip in flips { corners = flipped(corners, flip) }
  corners
}

type Picture =
  | nothing(Corners)  // The number 0, whose flips are kept.
  | of(Tile, Corners)
  | unresolved(past_last_tile: Int, Corners)
  | lost(line: Int, Tile)

const blank: Picture = :nothing(unturned)

// Each layer has a picture for every position. Layers are named l0, l1 and so on.
pub data Drawing { name: Text, width: Int, height: Int, layers: List<List<Picture>> }

pub data Model {
  sets: List<(SetName, List<Tile>)> = [(:x, [:a, :b, :c]), (:y, [:d, :e]), (:z, [:f])],
  levels: List<Drawing> = [],
  changes: List<Text> = [],
}

pub fn Model.sets_text(self) -> Text {
  @sets.map(((name, tiles)) => "{name}: {words(tiles)}\n").join("")
}

fn Model.tiles(self) -> List<Tile> { @sets.flat_map(((_, tiles)) => copy tiles) }

// ## Drawing

// Adds a level, and returns its text. A layer's cells fill it from the top left.
pub fn Model.add_level(edit self, name: Str, plan: LevelPlan) -> Text {
  var text = "size {plan.width} {plan.height}\n", layers = List<List<Picture>>()
  for index, layer in plan.layers {
    var pictures = List.filled(plan.width * plan.height, blank)
    var cell_words = List.filled(pictures.size, copy ".")
    for position, cell in layer.cells.first_items(pictures.size) {
      pictures[position] = @picture_of(cell)
      cell_words[position] = @word_for(cell)
    }

    text.add("layer l{index}\n")
    for y, row in cell_words.chunks(plan.width).list() {
      text.add("{if layer.has_rows { "row" } else { "at 0 {y}" }} {row.join(" ")}\n")
    }

    layers.push(pictures)
  }

  @levels.push(Drawing { name, width: plan.width, height: plan.height, layers })
  text
}

fn Model.picture_of(self, cell: CellPlan) -> Picture {
  corners = corners_after(cell.flips)
  if cell.number == 0 { return :nothing(corners) }
  tile = @tiles().get(cell.number - 1) else return :unresolved(cell.number - @tiles().size, corners)
  :of(tile, corners)
}

fn Model.word_for(self, cell: CellPlan) -> Text {
  picture = @picture_of(cell)
  if cell.is_packed { return "{@packed(picture)}" }
  if picture is :of(tile, _) { return "{tile}{suffix(cell.flips)}" }
  "{cell.number}{suffix(cell.flips)}"
}

// ## Changes

fn suffix(flips: [Flip]) -> Text { flips.map(flip => ":{flip}").join("") }

fn words(tiles: [Tile]) -> Text { tiles.map(tile => "{tile}").join(" ") }

// Makes a change and adds it to the list, unless it's invalid.
pub fn Model.take_step(edit self, step: Step) {
  if @make(step, @changes.size + 1) is some(change) { @changes.push(change) }
}

// Makes a change and returns its text, or returns none if it's invalid. Of several tiles, it leaves
// out those that would make it invalid.
fn Model.make(edit self, step: Step, line: Int) -> Text? {
  tiles = @tiles()
  match step {
    :add(named, place) if @has_place(place) => {
      added = try usable(named, tile => not tiles.has(tile))
      @put(added, place)
      "add {words(added)} {place_words(place)}"
    }
    :move(named, place) if @has_place(place) => {
      moved = try usable(named, tile => tiles.has(tile) and not is_beside(place, tile))
      for tile in moved { @take_out(tile) }
      @put(moved, place)
      "move {words(moved)} {place_words(place)}"
    }
    :remove(named) => {
      removed = try usable(named, tile => tiles.has(tile))
      for tile in removed { @redraw(tile, _ => :lost(line, tile)) }
      "remove {words(removed)}"
    }
    :erase(tile) if tiles.has(tile) => {
      @redraw(tile, _ => blank)
      "replace {tile} with ."
    }
    :replace(tile, other, flips) if tile != other and tiles.has(tile) and tiles.has(other) => {
      stand_in = corners_after(flips)
      @redraw(tile, seen => :of(other, seen.map(corner => stand_in[corner])))
      "replace {tile} with {other}{suffix(flips)}"
    }
    :add_set(set) if @find_set(set) is none => {
      @sets.push((set, []))
      "add-set {set}"
    }
    :move_set(set, side, other) if set != other and @find_set(other) is not none => {
      moved = @sets.remove(try @find_set(set))
      at = try @find_set(other)
      @sets.insert(if side is :before { at } else { at + 1 }, moved)
      "move-set {set} {side} {other}"
    }
    :merge(set, other) if set != other and @find_set(other) is not none => {
      (_, moved) = @sets.remove(try @find_set(set))
      @put(moved, :to(other))
      "merge {set} into {other}"
    }
    :remove_set(set) => {
      (_, removed) = @sets.remove(try @find_set(set))
      for tile in removed { @redraw(tile, _ => :lost(line, tile)) }
      "remove-set {set}"
    }
    else => none
  }
}

// Returns the tiles that pass a test, once each, or none if there aren't any.
fn usable(tiles: [Tile], passes: fn(Tile) -> Bool) -> List<Tile>? {
  var found = List<Tile>()
  for tile in tiles {
    if passes(tile) { found.push_unique(tile) }
  }

  if found.is_empty() { none } else { found }
}

fn is_beside(place: Place, tile: Tile) -> Bool { place is :beside(_, other) and other == tile }

fn place_words(place: Place) -> Text {
  match place {
    :to(set) => "to {set}"
    :beside(side, tile) => "{side} {tile}"
  }
}

fn Model.has_place(self, place: Place) -> Bool {
  match place {
    :to(set) => @find_set(set) is not none
    :beside(_, tile) => @tiles().has(tile)
  }
}

fn Model.find_set(self, name: SetName) -> Int? { @sets.find_where(set => set.0 == name) }

fn Model.put(edit self, tiles: [Tile], place: Place) {
  for edit set in @sets {
    var listed = List<Tile>()
    for tile in set.1 {
      if place == :beside(:before, tile) { listed.extend(tiles) }
      listed.push(tile)
      if place == :beside(:after, tile) { listed.extend(tiles) }
    }

    if place == :to(set.0) { listed.extend(tiles) }
    set.1 = listed
  }
}

fn Model.take_out(edit self, tile: Tile) {
  for edit set in @sets { set.1.retain(other => other != tile) }
}

// Removes a tile, and gives each of its cells a new picture.
fn Model.redraw(edit self, tile: Tile, picture: fn(Corners) -> Picture) {
  @take_out(tile)
  for edit level in @levels {
    for edit layer in level.layers {
      for edit cell in layer {
        if cell is :of(shown, corners) and shown == tile { cell = picture(corners) }
      }
    }
  }
}

// ## Syncing

// Each tile is in one of the sets, or in none. A lower rank comes earlier in its set.
pub data TilePlan { set: SetName?, rank: u8 }
pub data SetsPlan { names: List<SetName>, tiles: [TilePlan; 8] }

pub fn Model.with_sets(plan: SetsPlan) -> Model {
  var names = List<SetName>()
  for name in plan.names { names.push_unique(name) }
  for tile in plan.tiles {
    if tile.set is some(name) { names.push_unique(name) }
  }

  ranked = Tile.all.sorted_by(tile => plan.tiles[Int(tile)].rank)
  Model {
    sets: names.map(name => (name, ranked.filter(tile => plan.tiles[Int(tile)].set == name))),
  }
}

// A line of a replacements file. With no `other`, it empties the tile's cells.
pub data Rule { tile: Tile, other: Tile?, flips: Flips }

pub fn rules_text(rules: [Rule]) -> Text {
  rules
    .map(rule => match rule.other {
      some(other) => "replace {rule.tile} with {other}{suffix(rule.flips)}\n"
      none => "replace {rule.tile} with .\n"
    })
    .join("")
}

// Returns the numbers of all the lines that the file could be refused for.
pub fn Model.lines_at_fault(self, rules: [Rule]) -> List<Int> {
  var lines = List<Int>()
  for index, rule in rules {
    is_replaced_twice = rules.count(each => each.tile == rule.tile) > 1
    is_dead_end = rule.other is some(other)
      and not @tiles().has(other)
      and not rules.any(each => each.tile == other)
    if @tiles().has(rule.tile) or is_replaced_twice or is_dead_end or is_in_loop(rule, rules) {
      lines.push(index + 1)
    }
  }

  lines
}

fn is_in_loop(first: Rule, rules: [Rule]) -> Bool {
  var next = first.other
  for _ in rules {
    if next == first.tile { return true }
    next = rules.first_where(rule => rule.tile == next)?.other
  }

  false
}

// A rule whose `other` is chosen from the tiles that keep the file valid, and its place in the
// file.
pub data RulePlan { other: u8, flips: Flips, rank: u8 }

// Returns a valid file, which replaces each tile that these sets are missing unless it's skipped.
// There's a plan for each of the eight tiles.
pub fn Model.valid_rules(self, plans: [RulePlan], skipped: [Tile]) -> List<Rule> {
  var rules = List<Rule>()
  for tile in Tile.all {
    if @tiles().has(tile) or skipped.has(tile) { continue }

    // The latest rules' tiles come first, so that small numbers make long chains.
    others = rules.reversed().map(rule => rule.tile) + @tiles()
    plan = plans[Int(tile)]
    rules.push(Rule {
      tile,
      other: others.get(Int(plan.other) % (others.size + 1)),
      flips: plan.flips,
    })
  }

  rules.sorted_by(rule => plans[Int(rule.tile)].rank)
}

// Takes in another model's levels, and returns their lines of the summary.
pub fn Model.sync(edit self, older: Model, rules: [Rule], folder: Str) -> Text {
  var summary = ""
  for level in older.levels {
    var renumbered = 0, replaced = 0
    for picture in level.pictures() {
      if picture is :of(tile, _) and not @tiles().has(tile) {
        replaced += 1
      } else if @packed(picture) != older.packed(picture) {
        renumbered += 1
      }
    }

    summary.add("{folder}/{level.name}: {renumbered} renumbered, {replaced} replaced\n")
    layers = level.layers.map(layer => layer.map(picture => followed(picture, rules)))
    @levels.push(Drawing { ..level, layers })
  }

  summary
}

fn followed(picture: Picture, rules: [Rule]) -> Picture {
  :of(tile, seen) = picture else return picture
  rule = rules.first_where(each => each.tile == tile) else return picture
  other = rule.other else return blank
  stand_in = corners_after(rule.flips)
  followed(:of(other, seen.map(corner => stand_in[corner])), rules)
}

// Returns a line for each tile that a level still shows after a sync, but that isn't in the sets.
pub fn Model.missing_tiles(self) -> Text {
  var text = ""
  for level in @levels {
    shown: List<Tile?> =
      level.pictures().map(picture => if picture is :of(tile, _) { some(tile) } else { none })
    for index, each in shown {
      if each is some(tile) and not @tiles().has(tile) and not shown[..index].has(tile) {
        count = shown.count(other => other == tile)
        text.add("sets: {tile} is missing and needs a replacement, for {count} ")
        text.add(
          "{if count == 1 { "cell" } else { "cells" }}, starting in {level.location(index)}\n"
        )
      }
    }
  }

  text
}

// ## Level files

// Returns the number from which a game would draw a picture.
fn Model.packed(self, picture: Picture) -> Int {
  match picture {
    :nothing(corners) => flip_bits(corners)
    :of(tile, corners) =>
      (@tiles().find(tile) else panic("it was redrawn")) + 1 + flip_bits(corners)
    :unresolved(past_last_tile, corners) => @tiles().size + past_last_tile + flip_bits(corners)
    :lost(_, _) => panic("a level with a lost cell isn't written")
  }
}

// Tries each setting of the three bits, in the way that a game draws them.
fn flip_bits(wanted: Corners) -> Int {
  for bits in 0..8 {
    var corners = unturned
    if bits % 2 == 1 { corners = flipped(corners, :d) }
    if bits / 4 == 1 { corners = flipped(corners, :h) }
    if bits / 2 % 2 == 1 { corners = flipped(corners, :v) }
    if corners == wanted { return bits * 0x2000_0000 }
  }

  panic("there are only eight ways to lay a tile")
}

// Writes out both forms of a layer, and returns the shorter one's name and its words.
fn Model.stored(self, layer: [Picture]) -> (Text, List<Int>) {
  dense = layer.map(picture => @packed(picture))
  var sparse: List<Int> = [dense.count(cell => cell != 0)]
  for position, cell in dense {
    if cell != 0 { sparse.extend([position, cell]) }
  }

  if sparse.size < dense.size { ("sparse", sparse) } else { ("dense", dense) }
}

// Every count here is small enough to take one byte.
pub fn Model.file_of(self, level: Drawing) -> List<u8> {
  var file = concat(["TLVL", [1, u8(@sets.size)]])
  for (set, tiles) in @sets {
    file.extend(concat([[1], "{set}", [u8(tiles.size)]]))
    for tile in tiles { file.extend(concat([[1], "{tile}"])) }
  }

  file.put_le32(u32(level.width))
  file.put_le32(u32(level.height))
  file.push(u8(level.layers.size))
  for index, layer in level.layers {
    (form, numbers) = @stored(layer)
    file.extend(concat([[2], "l{index}", [if form == "dense" { 0 } else { 1 }]]))
    for number in numbers { file.put_le32(u32(number)) }
  }

  file.put_le32(crc.crc32(0, file))
  file
}

// ## Reports

fn Drawing.pictures(self) -> List<Picture> { @layers.flat_map(layer => copy layer) }

// Returns where one of `pictures()` is.
fn Drawing.location(self, index: Int) -> Text {
  layer = index / (@width * @height)
  "{@name}, layer l{layer}, at {index % @width} {index / @width % @height}"
}

// The report on the levels, once they're in a folder.
pub fn Model.report(self, folder: Str) -> Text {
  var text = ""
  for level in @levels {
    for index, layer in level.layers {
      (form, numbers) = @stored(layer)
      text.add("{folder}/{level.name}: layer l{index} is {form}, {4 * numbers.size} bytes\n")
    }
  }

  "{text}{@unused_report()}{@unresolved_report(folder)}"
}

fn Model.unused_report(self) -> Text {
  cells = @levels.flat_map(level => level.pictures())
  unused = @tiles().filter(tile => not cells.any(cell => cell is :of(shown, _) and shown == tile))
  var text = "unused tiles: {unused.size}\n"
  for (set, tiles) in @sets {
    listed = tiles.filter(tile => unused.has(tile))
    if not listed.is_empty() { text.add("  {set}: {words(listed)}\n") }
  }

  text
}

fn Model.unresolved_report(self, folder: Str) -> Text {
  var lines = List<Text>()
  for level in @levels {
    for index, picture in level.pictures() {
      :unresolved(past_last_tile, _) = picture else continue
      number = @tiles().size + past_last_tile
      lines.push("  {folder}/{level.location(index)}: no tile has number {number}\n")
    }
  }

  "unresolved cells: {lines.size}\n{lines.join("")}"
}

// Returns a line for each removal that has lost cells, in each level.
pub fn Model.objections(self) -> Text {
  var text = ""
  for level in @levels {
    pictures = level.pictures()
    for index, picture in pictures {
      if picture is :lost(line, tile) and not pictures[..index].has(picture) {
        count = pictures.count(other => other == picture)
        text.add("changes:{line}: {tile} needs a replacement, for {count} ")
        text.add(
          "{if count == 1 { "cell" } else { "cells" }}, starting in {level.location(index)}\n"
        )
      }
    }
  }

  text
}

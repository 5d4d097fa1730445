// The changes that a designer can make to the tile sets. Nothing here knows about cells or numbers.

import ./orientation { Orientation }
import ./tiles { Catalog, CatalogError, Name, TileSet }

pub table Side | offset: Int {
  before       | 0
  after        | 1
}

// Where tiles go: at the end of a set, or next to another tile.
pub type Place = end_of(Name) | beside(Side, Name)

// What a removed tile's cells are to show: another tile turned some way, or nothing.
pub type Replacement = tile(Name, Orientation) | empty

pub type Change =
  | add(List<Name>, Place)
  | move(List<Name>, Place)
  | remove(List<Name>)
  | replace(Name, Replacement)
  | add_set(Name)
  | move_set(Name, Side, Name)
  | merge(from: Name, into: Name)
  | remove_set(Name)

// A tile that left the sets, and the line of the change list that removed it.
pub data Removal { line: Int, tile: Name, replacement: Replacement? }

pub type EditError = no_tile(Name) | no_set(Name) | named_twice(Name) | invalid_sets(CatalogError)

pub fn EditError.message(self) -> Text {
  match self {
    :no_tile(name) => "there's no tile named {name} at this point"
    :no_set(name) => "there's no set named {name} at this point"
    :named_twice(name) => "{name} is named twice in this change"
    :invalid_sets(problem) => problem.message()
  }
}

// The sets as the changes so far have left them, and the removals in the order that they were made.
pub type Editor {
  pub readonly sets: List<TileSet>,
  pub readonly removals: List<Removal> = [],
  tiles: Set<Name>,
}

pub fn Editor.new(catalog: Catalog) -> Editor {
  Editor { sets: catalog.sets, tiles: Set.of(catalog.names) }
}

// A change that fails may have been made in part, so drop the editor after a failure.
pub fn Editor.apply(edit self, change: Change, line: Int) {
  match change {
    :add(names, place) => @insert(names, place)
    :move(names, place) => {
      if place is :beside(_, anchor) and names.has(anchor) { fail EditError.named_twice(anchor) }
      @take_out(names)
      @insert(names, place)
    }
    :remove(names) => @remove(names, none, line)
    :replace(name, replacement) => {
      if replacement is :tile(other, _) {
        if other == name { fail EditError.named_twice(name) }
        if not @tiles.has(other) { fail EditError.no_tile(other) }
      }

      @remove([name], replacement, line)
    }
    :add_set(name) => {
      if @sets.any(set => set.name == name) { fail EditError.invalid_sets(:repeated_set(name)) }
      @sets.push(TileSet { name, tiles: [] })
    }
    :move_set(name, side, anchor) => {
      if name == anchor { fail EditError.named_twice(name) }
      set = @sets.remove(@find_set(name))
      @sets.insert(@find_set(anchor) + side.offset, set)
    }
    :merge(from, into) => {
      if from == into { fail EditError.named_twice(from) }
      merged = @sets.remove(@find_set(from))
      @sets[@find_set(into)].tiles.extend(merged.tiles)
    }
    :remove_set(name) => {
      index = @find_set(name)
      @remove(@sets[index].tiles, none, line)
      _ = @sets.remove(index)
    }
  }
}

fn Editor.find_set(self, name: Name) -> Int {
  @sets.find_where(set => set.name == name) else fail EditError.no_set(name)
}

// Returns the index of the set that a place is in, and its index within that set.
fn Editor.find_place(self, place: Place) -> (Int, Int) {
  match place {
    :end_of(name) => {
      set_index = @find_set(name)
      (set_index, @sets[set_index].tiles.size)
    }
    :beside(side, anchor) => {
      for set_index, set in @sets {
        if set.tiles.find(anchor) is some(index) { return (set_index, index + side.offset) }
      }

      fail EditError.no_tile(anchor)
    }
  }
}

fn Editor.insert(edit self, names: [Name], place: Place) {
  (set_index, index) = @find_place(place)
  for name in names {
    if @tiles.has(name) { fail EditError.invalid_sets(:repeated_tile(name)) }
    @tiles.add(name)
  }

  edit tiles = @sets[set_index].tiles
  later_tiles = tiles.split_off(index)
  tiles.extend(names)
  tiles.append(later_tiles)
}

fn Editor.take_out(edit self, names: [Name]) {
  var taken = Set<Name>()
  for name in names {
    if taken.has(name) { fail EditError.named_twice(name) }
    if not @tiles.has(name) { fail EditError.no_tile(name) }
    taken.add(name)
    _ = @tiles.swap_remove(name)
  }

  for edit set in @sets { set.tiles.retain(tile => not taken.has(tile)) }
}

fn Editor.remove(edit self, names: [Name], replacement: Replacement?, line: Int) {
  @take_out(names)
  for tile in names { @removals.push(Removal { line, tile, replacement }) }
}

// The changes that a designer can make to the tile sets. Nothing here knows about cells or numbers.

part proofs/edits

import ./intent {
  all_but, are_new, are_present, has_place, has_set, has_tile, is_allowed, leads_to, put_in_place,
  removals_of, set_names, tiles_in, wanted_removals,
}
import ./orientation { Orientation }
import ./tiles { Catalog, CatalogError, Name, TileSet, are_distinct }

pub table Side | offset: Int {
  before       | 0
  after        | 1
}

// Where tiles go: at the end of a set, or next to another tile.
pub type Place = end_of(Name) | beside(Side, Name)

// What a removed tile's cells are to show: another tile turned some way, or nothing.
pub type Replacement = tile(Name, Orientation) | empty

pub type Change =
  | add(List<Name>, Place)
  | move(List<Name>, Place)
  | remove(List<Name>)
  | replace(Name, Replacement)
  | add_set(Name)
  | move_set(Name, Side, Name)
  | merge(from: Name, into: Name)
  | remove_set(Name)

// A tile that left the sets, and the line of the change list that removed it. A sync has no
// such list, so its removals have no line.
pub data Removal { line: Int?, tile: Name, replacement: Replacement? }

pub type EditError = no_tile(Name) | no_set(Name) | named_twice(Name) | invalid_sets(CatalogError)

pub fn EditError.message(self) -> Text {
  match self {
    :no_tile(name) => "there's no tile named {name} at this point"
    :no_set(name) => "there's no set named {name} at this point"
    :named_twice(name) => "{name} is named twice in this change"
    :invalid_sets(problem) => problem.message()
  }
}

// The sets as the changes so far have left them, and the removals in the order that they were made.
pub type Editor {
  pub readonly sets: List<TileSet>,
  pub readonly removals: List<Removal> = [],
  tiles: Set<Name>,
}

pub fn Editor.new(catalog: Catalog) -> Editor {
  claim result.sets == catalog.sets and result.removals.is_empty() and result.is_sound()

  proof catalog_sets_are_apart(catalog.sets)
  Editor { sets: catalog.sets, tiles: Set.of(catalog.names) }
}

// A change that fails may have been made in part, so drop the editor after a failure.
pub fn Editor.apply(edit self, change: Change, line: Int) {
  proved require @is_sound()
  claim succeeds == is_allowed(change, old @sets)
  claim if succeeds { leads_to(change, old @sets, @sets) }
  claim if succeeds {
    @removals == old @removals + wanted_removals(change, old @sets, line)
  }

  claim if succeeds { @is_sound() }

  // Whatever the change, no tile vanishes unrecorded, and no tile that stays loses its cells.
  claim if succeeds {
    accounts_for(@removals[(old @removals).size..], old @sets, @sets)
  }

  match change {
    :add(names, place) => @insert(names, place)
    :move(names, place) => @move(names, place)
    :remove(names) => @remove(names, none, line)
    :replace(name, replacement) => {
      if replacement is :tile(other, _) {
        if other == name { fail EditError.named_twice(name) }
        if not @tiles.has(other) { fail EditError.no_tile(other) }
      }

      @remove([name], replacement, line)
    }
    :add_set(name) => @add_set(name)
    :move_set(name, side, anchor) => @move_set(name, side, anchor)
    :merge(from, into) => @merge(from, into)
    :remove_set(name) => @remove_set(name, line)
  }
}

// ## Tiles

fn Editor.insert(edit self, names: [Name], place: Place) {
  proved require @is_sound()
  claim succeeds == (are_new(names, old @sets) and has_place(old @sets, place))
  claim if succeeds { @is_sound() and @removals == old @removals }
  claim if succeeds { keeps_tiles(old @sets, @sets) }
  claim if succeeds {
    @sets.size == (old @sets).size and every index, set in old @sets {
      @sets[index].name == set.name
        and @sets[index].tiles == put_in_place(set.name, set.tiles, names, place)
    }
  }

  (set_index, index) = @find_place(place)
  for at, name in names {
    invariant are_new(names[..at], @sets)
    invariant every tile: Name {
      @tiles.has(tile) == (has_tile(@sets, tile) or names[..at].has(tile))
    }

    if @tiles.has(name) { fail EditError.invalid_sets(:repeated_tile(name)) }
    @tiles.add(name)
  }

  spec before = @sets
  edit tiles = @sets[set_index].tiles
  later_tiles = tiles.split_off(index)
  tiles.extend(names)
  tiles.append(later_tiles)
  proof inserting_keeps_sets_apart(before, @sets, set_index, index, names)
}

fn Editor.take_out(edit self, names: [Name]) {
  proved require @is_sound()
  claim succeeds == are_present(names, old @sets)
  claim if succeeds { @is_sound() and @removals == old @removals }
  claim if succeeds { each_set_loses(names, old @sets, @sets) }
  claim if succeeds { loses_only(names, old @sets, @sets) }

  var taken = Set<Name>()
  for at, name in names {
    invariant are_present(names[..at], @sets)
    invariant every tile: Name { taken.has(tile) == names[..at].has(tile) }
    invariant every tile: Name {
      @tiles.has(tile) == (has_tile(@sets, tile) and not taken.has(tile))
    }

    if taken.has(name) { fail EditError.named_twice(name) }
    if not @tiles.has(name) { fail EditError.no_tile(name) }
    taken.add(name)
    _ = @tiles.swap_remove(name)
  }

  spec before = @sets
  for at, edit set in @sets {
    invariant each_set_loses(names, before[..at], @sets[..at])

    proof filter_same(set.tiles, tile => not taken.has(tile), tile => not names.has(tile))
    set.tiles.retain(tile => not taken.has(tile))
  }

  proof taking_out_keeps_sets_apart(before, @sets, names)
}

fn Editor.move(edit self, names: List<Name>, place: Place) {
  proved require @is_sound()
  claim succeeds == is_allowed(:move(names, place), old @sets)
  claim if succeeds { leads_to(:move(names, place), old @sets, @sets) }
  claim if succeeds { @is_sound() and @removals == old @removals }
  claim if succeeds { keeps_tiles(old @sets, @sets) }

  if place is :beside(_, anchor) and names.has(anchor) { fail EditError.named_twice(anchor) }
  @take_out(names)
  @insert(names, place)
}

fn Editor.remove(edit self, names: [Name], replacement: Replacement?, line: Int) {
  proved require @is_sound()
  claim succeeds == are_present(names, old @sets)
  claim if succeeds { @is_sound() and each_set_loses(names, old @sets, @sets) }
  claim if succeeds { loses_only(names, old @sets, @sets) }
  claim if succeeds {
    @removals == old @removals + removals_of(names, replacement, line)
  }

  @take_out(names)
  for tile in names { @removals.push(Removal { line, tile, replacement }) }
}

// Returns the index of the set that a place is in, and its index within that set.
fn Editor.find_place(self, place: Place) -> (Int, Int) {
  claim succeeds == has_place(@sets, place)
  claim if succeeds {
    0 <= result.0 < @sets.size and match place {
      :end_of(name) => @sets[result.0].name == name and result.1 == @sets[result.0].tiles.size
      :beside(side, anchor) =>
        @sets[result.0].tiles.find(anchor) is some(at) and result.1 == at + side.offset
    }
  }

  match place {
    :end_of(name) => {
      set_index = @find_set(name)
      (set_index, @sets[set_index].tiles.size)
    }
    :beside(side, anchor) => {
      for set_index, set in @sets {
        if set.tiles.find(anchor) is some(index) { return (set_index, index + side.offset) }
      }

      fail EditError.no_tile(anchor)
    }
  }
}

// ## Sets

fn Editor.add_set(edit self, name: Name) {
  proved require @is_sound()
  claim succeeds == is_allowed(:add_set(name), old @sets)
  claim if succeeds { leads_to(:add_set(name), old @sets, @sets) }
  claim if succeeds { @is_sound() and @removals == old @removals }
  claim if succeeds { keeps_tiles(old @sets, @sets) }

  if @sets.any(set => set.name == name) { fail EditError.invalid_sets(:repeated_set(name)) }
  @sets.push(TileSet { name, tiles: [] })
}

fn Editor.move_set(edit self, name: Name, side: Side, anchor: Name) {
  proved require @is_sound()
  claim succeeds == is_allowed(:move_set(name, side, anchor), old @sets)
  claim if succeeds { leads_to(:move_set(name, side, anchor), old @sets, @sets) }
  claim if succeeds { @is_sound() and @removals == old @removals }
  claim if succeeds { keeps_tiles(old @sets, @sets) }

  if name == anchor { fail EditError.named_twice(name) }
  index = @find_set(name)
  proof dropping_a_set(@sets, index)
  set = @sets.remove(index)
  @sets.insert(@find_set(anchor) + side.offset, set)
}

fn Editor.merge(edit self, from: Name, into: Name) {
  proved require @is_sound()
  claim succeeds == is_allowed(:merge(from, into), old @sets)
  claim if succeeds { leads_to(:merge(from, into), old @sets, @sets) }
  claim if succeeds { @is_sound() and @removals == old @removals }
  claim if succeeds { keeps_tiles(old @sets, @sets) }

  if from == into { fail EditError.named_twice(from) }
  index = @find_set(from)
  proof dropping_a_set(@sets, index)
  merged = @sets.remove(index)
  target = @find_set(into)
  spec before = @sets
  @sets[target].tiles.extend(merged.tiles)
  proof inserting_keeps_sets_apart(before, @sets, target, before[target].tiles.size, merged.tiles)
}

fn Editor.remove_set(edit self, name: Name, line: Int) {
  proved require @is_sound()
  claim succeeds == is_allowed(:remove_set(name), old @sets)
  claim if succeeds { leads_to(:remove_set(name), old @sets, @sets) }
  claim if succeeds {
    @removals == old @removals + removals_of(tiles_in(old @sets, name), none, line)
  }

  claim if succeeds { @is_sound() }
  claim if succeeds { loses_only(tiles_in(old @sets, name), old @sets, @sets) }

  index = @find_set(name)
  @remove(@sets[index].tiles, none, line)
  proof dropping_a_set(@sets, index)
  _ = @sets.remove(index)
}

fn Editor.find_set(self, name: Name) -> Int {
  claim succeeds == has_set(@sets, name)
  claim if succeeds { 0 <= result < @sets.size and @sets[result].name == name }

  @sets.find_where(set => set.name == name) else fail EditError.no_set(name)
}

// ## The terms of the claims

// No name is repeated, and `tiles` has just the tiles of the sets.
pub spec fn Editor.is_sound(self) -> Bool {
  are_apart(@sets) and every tile: Name { @tiles.has(tile) == has_tile(@sets, tile) }
}

// The removals name just the tiles that are gone, and each replacement is still there.
pub spec fn accounts_for(removals: [Removal], before: [TileSet], after: [TileSet]) -> Bool {
  (every tile: Name {
    (has_tile(before, tile) and not has_tile(after, tile))
      == any removal in removals { removal.tile == tile }
  })
    and every removal in removals {
      if removal.replacement is some(:tile(other, _)) { has_tile(after, other) }
    }
}

spec fn keeps_tiles(before: [TileSet], after: [TileSet]) -> Bool {
  every tile: Name {
    if has_tile(before, tile) { has_tile(after, tile) }
  }
}

spec fn loses_only(names: [Name], before: [TileSet], after: [TileSet]) -> Bool {
  every tile: Name {
    has_tile(after, tile) == (has_tile(before, tile) and not names.has(tile))
  }
}

spec fn are_apart(sets: [TileSet]) -> Bool {
  every i in 0..sets.size {
    sets[i].tiles.all_distinct(tile => tile) and every j in 0..sets.size {
      i == j
        or (sets[i].name != sets[j].name
          and every tile in sets[i].tiles { not sets[j].tiles.has(tile) })
    }
  }
}

spec fn each_set_loses(names: [Name], before: [TileSet], after: [TileSet]) -> Bool {
  after.size == before.size and every index, set in before {
    after[index].name == set.name and after[index].tiles == all_but(set.tiles, names)
  }
}

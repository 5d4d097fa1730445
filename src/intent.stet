// What a designer means by each change, as README.md gives it, for the claims in edits.stet. None
// of this is built. It goes by names, where the code works with positions.

import ./edits { Change, Place, Removal, Replacement, Side }
import ./tiles { Name, TileSet }

// Whether a change makes sense for these sets.
pub spec fn is_allowed(change: Change, sets: [TileSet]) -> Bool {
  match change {
    :add(names, place) => are_new(names, sets) and has_place(sets, place)
    :move(names, place) => {
      are_present(names, sets)
        and has_place(sets, place)
        and not (place is :beside(_, anchor) and names.has(anchor))
    }
    :remove(names) => are_present(names, sets)
    :replace(name, :tile(other, _)) =>
      name != other and has_tile(sets, name) and has_tile(sets, other)
    :replace(name, :empty) => has_tile(sets, name)
    :add_set(name) => not has_set(sets, name)
    :move_set(name, _, other) | :merge(name, other) => {
      name != other and has_set(sets, name) and has_set(sets, other)
    }
    :remove_set(name) => has_set(sets, name)
  }
}

// Whether `after` has exactly the sets that the change makes of `before`.
pub spec fn leads_to(change: Change, before: [TileSet], after: [TileSet]) -> Bool {
  set_names(after) == wanted_set_names(change, set_names(before))
    and every set in after { set.tiles == wanted_tiles(change, before, set.name) }
}

pub spec fn wanted_set_names(change: Change, names: [Name]) -> [Name] {
  match change {
    :add(_, _) | :move(_, _) | :remove(_) | :replace(_, _) => names
    :add_set(name) => names + [name]
    :move_set(name, side, anchor) => put_beside(all_but(names, [name]), [name], side, anchor)
    :merge(name, _) | :remove_set(name) => all_but(names, [name])
  }
}

// The tiles that one set has after a change.
pub spec fn wanted_tiles(change: Change, sets: [TileSet], set: Name) -> [Name] {
  tiles = tiles_in(sets, set)
  match change {
    :add(names, place) => put_in_place(set, tiles, names, place)
    :move(names, place) => put_in_place(set, all_but(tiles, names), names, place)
    :remove(names) => all_but(tiles, names)
    :replace(name, _) => all_but(tiles, [name])
    :merge(from, into) => if set == into { tiles + tiles_in(sets, from) } else { tiles }
    :add_set(_) | :move_set(_, _, _) | :remove_set(_) => tiles
  }
}

// Only `replace` names a replacement, and a tile that's moved or merged isn't removed.
pub spec fn wanted_removals(change: Change, sets: [TileSet], line: Int) -> [Removal] {
  match change {
    :remove(names) => removals_of(names, none, line)
    :replace(name, replacement) => removals_of([name], replacement, line)
    :remove_set(name) => removals_of(tiles_in(sets, name), none, line)
    :add(_, _) | :move(_, _) | :add_set(_) | :move_set(_, _, _) | :merge(_, _) => []
  }
}

pub spec fn removals_of(tiles: [Name], replacement: Replacement?, line: Int) -> [Removal] {
  tiles.map(tile => Removal { line, tile, replacement })
}

pub spec fn put_in_place(set: Name, tiles: [Name], names: [Name], place: Place) -> [Name] {
  match place {
    :end_of(target) => if set == target { tiles + names } else { tiles }
    :beside(side, anchor) => put_beside(tiles, names, side, anchor)
  }
}

pub spec fn put_beside(list: [Name], names: [Name], side: Side, anchor: Name) -> [Name] {
  at = list.find(anchor) else return list
  match side {
    :before => list[..at] + names + [anchor] + list[at + 1..]
    :after => list[..at] + [anchor] + names + list[at + 1..]
  }
}

pub spec fn all_but(list: [Name], names: [Name]) -> [Name] {
  list.filter(name => not names.has(name))
}

pub spec fn set_names(sets: [TileSet]) -> [Name] { sets.map(set => set.name) }

pub spec fn tiles_in(sets: [TileSet], name: Name) -> [Name] {
  index = sets.find_where(set => set.name == name) else return []
  sets[index].tiles
}

pub spec fn has_set(sets: [TileSet], name: Name) -> Bool {
  any set in sets { set.name == name }
}

pub spec fn has_tile(sets: [TileSet], name: Name) -> Bool {
  any set in sets { set.tiles.has(name) }
}

pub spec fn has_place(sets: [TileSet], place: Place) -> Bool {
  match place {
    :end_of(name) => has_set(sets, name)
    :beside(_, anchor) => has_tile(sets, anchor)
  }
}

pub spec fn are_new(names: [Name], sets: [TileSet]) -> Bool {
  names.all_distinct(name => name) and every name in names { not has_tile(sets, name) }
}

pub spec fn are_present(names: [Name], sets: [TileSet]) -> Bool {
  names.all_distinct(name => name) and every name in names { has_tile(sets, name) }
}

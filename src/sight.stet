// What a player sees, for the claims about rewritten cells. None of this is built. It follows one
// point of the screen back to a point of a tile's picture, and so never combines two orientations.

import ./cell { Cell, number_of, orientation_of }
import ./edits { Removal, accounts_for }
import ./intent { has_tile }
import ./orientation { Point }
import ./tiles { Catalog, Name, TileSet }

pub spec type Sight =
  | blank
  | picture(tile: Name, Point)
  | unresolved(past_last_tile: Int, Point)
  | lost  // The tile was removed with no replacement.

pub spec fn seen(cell: Cell, catalog: Catalog, point: Point) -> Sight {
  number = number_of(cell)
  source = orientation_of(cell).source_of(point)
  if number == 0 { return :blank }
  if number > catalog.names.size { return :unresolved(number - catalog.names.size, source) }
  :picture(catalog.names[number - 1], source)
}

// What the designer asked for in place of `sight`, taking the removals one at a time.
pub spec fn wanted(sight: Sight, removals: [Removal]) -> Sight {
  claim if sight is not :picture(_, _) { result == sight }
  claim if sight is :picture(_, _) { result is not :unresolved(_, _) }
  claim if sight is :picture(tile, _) and every removal in removals { removal.tile != tile } {
    result == sight
  }

  first = removals.first() else return sight
  wanted(after_removal(sight, first), removals[1..])
}

pub spec fn after_removal(sight: Sight, removal: Removal) -> Sight {
  :picture(tile, point) = sight else return sight
  if tile != removal.tile { return sight }
  match removal.replacement {
    none => :lost
    some(:empty) => :blank
    some(:tile(other, orientation)) => :picture(other, orientation.source_of(point))
  }
}

// Whatever picture these tiles' cells are to show after the removals, the sets have it.
pub spec fn all_have_a_picture(tiles: [Name], removals: [Removal], sets: [TileSet]) -> Bool {
  opaque
  every tile in tiles {
    every point: Point { is_in(wanted(:picture(tile, point), removals), sets) }
  }
}

spec fn is_in(sight: Sight, sets: [TileSet]) -> Bool {
  if sight is :picture(tile, _) { has_tile(sets, tile) } else { true }
}

// That stays true through one more change.
pub proof fn pictures_remain(
  tiles: [Name],
  earlier: [Removal],
  removals: [Removal],
  before: [TileSet],
  after: [TileSet],
) {
  require all_have_a_picture(tiles, earlier, before)
  require earlier.size <= removals.size, removals[..earlier.size] == earlier
  require accounts_for(removals[earlier.size..], before, after)
  claim all_have_a_picture(tiles, removals, after)

  latest = removals[earlier.size..]
  prove every tile in tiles {
    every point: Point { is_in(wanted(:picture(tile, point), removals), after) }
  } by {
    wanted_in_two_parts(:picture(tile, point), earlier, latest)
    ends_in_the_sets(wanted(:picture(tile, point), earlier), latest, after)
  }
}

pub proof fn wanted_in_two_parts(sight: Sight, earlier: [Removal], later: [Removal]) {
  claim wanted(sight, earlier + later) == wanted(wanted(sight, earlier), later)

  if earlier.first() is some(first) {
    wanted_in_two_parts(after_removal(sight, first), earlier[1..], later)
  }
}

proof fn ends_in_the_sets(sight: Sight, removals: [Removal], sets: [TileSet]) {
  require if sight is :picture(tile, _) {
    has_tile(sets, tile) or any removal in removals { removal.tile == tile }
  }

  require every removal in removals {
    if removal.replacement is some(:tile(other, _)) { has_tile(sets, other) }
  }

  claim is_in(wanted(sight, removals), sets)

  if removals.first() is some(first) {
    ends_in_the_sets(after_removal(sight, first), removals[1..], sets)
  }
}

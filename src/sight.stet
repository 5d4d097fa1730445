// What a player sees, for the claims in renumbering.stet. None of this is built. It follows one
// point of the screen back to a point of a tile's picture, and so never combines two orientations.

import ./cell { Cell, number_of, orientation_of }
import ./edits { Removal }
import ./orientation { Point }
import ./tiles { Catalog, Name }

pub spec type Sight =
  | blank
  | picture(tile: Name, Point)
  | unresolved(past_last_tile: Int, Point)
  | lost  // The tile was removed with no replacement.

pub spec fn seen(cell: Cell, catalog: Catalog, point: Point) -> Sight {
  number = number_of(cell)
  source = orientation_of(cell).source_of(point)
  if number == 0 { return :blank }
  if number > catalog.names.size { return :unresolved(number - catalog.names.size, source) }
  :picture(catalog.names[number - 1], source)
}

// What the designer asked for in place of `sight`, taking the removals one at a time.
pub spec fn wanted(sight: Sight, removals: [Removal]) -> Sight {
  claim if sight is not :picture(_, _) { result == sight }
  claim if sight is :picture(_, _) { result is not :unresolved(_, _) }
  claim if sight is :picture(tile, _) and every removal in removals { removal.tile != tile } {
    result == sight
  }

  first = removals.first() else return sight
  wanted(after_removal(sight, first), removals[1..])
}

pub spec fn after_removal(sight: Sight, removal: Removal) -> Sight {
  :picture(tile, point) = sight else return sight
  if tile != removal.tile { return sight }
  match removal.replacement {
    none => :lost
    some(:empty) => :blank
    some(:tile(other, orientation)) => :picture(other, orientation.source_of(point))
  }
}

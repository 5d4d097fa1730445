// Rewrites cells from one catalog's numbers to another's. Tiles are matched by name, so adding,
// moving and merging need no rules here. Only removals do.

import ./cell { Cell, Number, empty, number_of, orientation_of, pack }
import ./edits { Removal }
import ./level { Layer, Level, Placed }
import ./orientation { Orientation, upright }
import ./tiles { Catalog, Name }

// Why a cell can't be rewritten.
pub type Obstacle = removed(line: Int, tile: Name) | number_too_large

// What a tile's cells come to, after any chain of replacements.
type Fate<Tile> = tile(Tile, Orientation) | empty | removed(line: Int, tile: Name)

pub type Renumbering {
  pub readonly before: Catalog,
  pub readonly after: Catalog,
  fates: List<Fate<Number>>,  // One for each of `before.names`.
}

// Every tile of `before` has to be in `after`, or among the removals, and so does each replacement.
pub fn Renumbering.new(
  take before: Catalog,
  take after: Catalog,
  removals: [Removal],
) -> Renumbering {
  removed = fates_of_removed_tiles(removals)
  var fates = List<Fate<Number>>()
  for name in before.names { fates.push(numbered(fate_of(name, removed), after)) }
  Renumbering { before, after, fates }
}

// Works backward from the last removal, so that each replacement's own fate is already known. That
// also keeps a removed tile apart from a later one that's given the same name.
fn fates_of_removed_tiles(removals: [Removal]) -> Map<Text, Fate<Name>> {
  var removed = Map<Text, Fate<Name>>()
  for removal in reverse removals {
    removed[removal.tile] = match removal.replacement {
      none => :removed(removal.line, removal.tile)
      some(:empty) => :empty
      some(:tile(other, orientation)) => turned(fate_of(other, removed), orientation)
    }
  }

  removed
}

fn fate_of(name: Name, removed: Map<Text, Fate<Name>>) -> Fate<Name> {
  removed.get(name) else :tile(name, upright)
}

fn turned(take fate: Fate<Name>, next: Orientation) -> Fate<Name> {
  if fate is :tile(name, orientation) { :tile(name, orientation.then(next)) } else { fate }
}

fn numbered(fate: Fate<Name>, catalog: Catalog) -> Fate<Number> {
  match fate {
    :tile(name, orientation) => {
      number = catalog.number_of(name) else panic("a tile left the sets without a removal")
      :tile(number, orientation)
    }
    :empty => :empty
    :removed(line, tile) => :removed(line, tile)
  }
}

pub fn Renumbering.rewrite_cell(self, cell: Cell) -> Cell fails Obstacle {
  number = number_of(cell)
  if number == 0 { return cell }

  // An unresolved number keeps its distance past the last tile, or a set could grow to include it.
  if number > @before.names.size {
    shifted =
      Number.of(number - @before.names.size + @after.names.size) else fail Obstacle.number_too_large
    return pack(shifted, orientation_of(cell))
  }

  match @fates[number - 1] {
    // The replacement is turned first, to look like the old tile, and then the cell's flips apply.
    :tile(new_number, orientation) => pack(new_number, orientation.then(orientation_of(cell)))
    :empty => empty
    :removed(line, tile) => fail Obstacle.removed(line, tile)
  }
}

fn Renumbering.rewrite_layer(self, layer: Layer) -> Layer fails Obstacle {
  var cells = List<Placed>()
  for placed in layer.cells {
    cell = @rewrite_cell(placed.cell)
    if cell != empty { cells.push(Placed { position: placed.position, cell }) }
  }

  Layer { name: layer.name, cells }
}

pub fn Renumbering.rewrite_level(self, level: Level) -> Level fails Obstacle {
  require level.sets == @before.sets

  var layers = List<Layer>()
  for layer in level.layers { layers.push(@rewrite_layer(layer)) }
  Level { sets: @after.sets, grid: level.grid, layers }
}

// Rewrites cells from one catalog's numbers to another's. Tiles are matched by name, so adding,
// moving and merging need no rules here. Only removals do.

import ./cell { Cell, Number, empty, max_number, number_of, orientation_of, pack }
import ./edits { Removal }
import ./level { Layer, Level, Placed, cell_at }
import ./orientation { Orientation, Point, upright }
import ./sight { Sight, all_have_a_picture, seen, wanted }
import ./tiles { Catalog, Name }

// Why a cell can't be rewritten.
pub type Obstacle = removed(line: Int?, tile: Name) | number_too_large

// What a tile's cells come to, after any chain of replacements.
type Fate<Tile> = tile(Tile, Orientation) | empty | removed(line: Int?, tile: Name)

pub type Renumbering {
  pub readonly before: Catalog,
  pub readonly after: Catalog,
  pub readonly removals: List<Removal>,
  fates: List<Fate<Number>>,  // One for each of `before.names`.
}
  claim @fates.size == @before.names.size
  claim every fate in @fates {
    if fate is :tile(number, _) { 1 <= number <= @after.names.size }
  }
  claim every index in 0..@fates.size {
    every point: Point {
      numbered_sight(@fates[index], @after, point)
        == wanted(:picture(@before.names[index], point), @removals)
    }
  }

pub fn Renumbering.new(
  take before: Catalog,
  take after: Catalog,
  removals: [Removal],
) -> Renumbering {
  proved require all_have_a_picture(before.names, removals, after.sets)
  claim identical(result.before, old before) and identical(result.after, old after)
  claim result.removals == removals

  removed = fates_of_removed_tiles(removals)
  var fates = List<Fate<Number>>()
  for name in before.names {
    prove named_sight(fate_of(name, removed), Point { x: 0, y: 0 })
      == wanted(:picture(name, Point { x: 0, y: 0 }), removals)
    fates.push(numbered(fate_of(name, removed), after))
  }

  Renumbering { before, after, removals, fates }
}

// Works backward from the last removal, so that each replacement's own fate is already known. That
// also keeps a removed tile apart from a later one that's given the same name.
fn fates_of_removed_tiles(removals: [Removal]) -> Map<Text, Fate<Name>> {
  claim every name: Name, point: Point {
    named_sight(fate_of(name, result), point) == wanted(:picture(name, point), removals)
  }

  var removed = Map<Text, Fate<Name>>()
  for index, removal in reverse removals {
    invariant every name: Name, point: Point {
      named_sight(fate_of(name, removed), point) == wanted(:picture(name, point), removals[index..])
    }

    removed[removal.tile] = match removal.replacement {
      none => :removed(removal.line, removal.tile)
      some(:empty) => :empty
      some(:tile(other, orientation)) => turned(fate_of(other, removed), orientation)
    }
  }

  removed
}

fn fate_of(name: Name, removed: Map<Text, Fate<Name>>) -> Fate<Name> {
  removed.get(name) else :tile(name, upright)
}

fn turned(take fate: Fate<Name>, next: Orientation) -> Fate<Name> {
  if fate is :tile(name, orientation) { :tile(name, orientation.then(next)) } else { fate }
}

fn numbered(fate: Fate<Name>, catalog: Catalog) -> Fate<Number> {
  proved require if fate is :tile(name, _) { catalog.names.has(name) }
  claim never panics
  claim if result is :tile(number, _) { 1 <= number <= catalog.names.size }
  claim every point: Point {
    numbered_sight(result, catalog, point) == named_sight(fate, point)
  }

  match fate {
    :tile(name, orientation) => {
      number = catalog.number_of(name) else panic("a tile left the sets without a removal")
      :tile(number, orientation)
    }
    :empty => :empty
    :removed(line, tile) => :removed(line, tile)
  }
}

pub fn Renumbering.rewrite_cell(self, cell: Cell) -> Cell fails Obstacle {
  claim fails == @is_blocked(cell)
  claim if succeeds { @looks_right(cell, result) }
  claim if @changes_nothing() { succeeds and result == cell }

  number = number_of(cell)
  if number == 0 { return cell }

  // An unresolved number keeps its distance past the last tile, or a set could grow to include it.
  if number > @before.names.size {
    shifted =
      Number.of(number - @before.names.size + @after.names.size) else fail Obstacle.number_too_large
    return pack(shifted, orientation_of(cell))
  }

  prove numbered_sight(@fates[number - 1], @after, Point { x: 1, y: 2 })
    == wanted(:picture(@before.names[number - 1], Point { x: 1, y: 2 }), @removals)
  match @fates[number - 1] {
    // The replacement is turned first, to look like the old tile, and then the cell's flips apply.
    :tile(new_number, orientation) => pack(new_number, orientation.then(orientation_of(cell)))
    :empty => empty
    :removed(line, tile) => fail Obstacle.removed(line, tile)
  }
}

fn Renumbering.rewrite_layer(self, layer: Layer) -> Layer fails Obstacle {
  claim fails == any placed in layer.cells { @is_blocked(placed.cell) }
  claim if succeeds {
    result.name == layer.name and @all_look_right(layer.cells, result.cells)
  }

  claim if @changes_nothing() { succeeds and result == layer }

  var cells = List<Placed>()
  for index, placed in layer.cells {
    invariant @all_look_right(layer.cells[..index], cells)
    invariant if @changes_nothing() { cells == layer.cells[..index] }

    prove cell_at(layer.cells[..index], placed.position) == empty
    cell = @rewrite_cell(placed.cell)
    if cell != empty { cells.push(Placed { position: placed.position, cell }) }
  }

  Layer { name: layer.name, cells }
}

pub fn Renumbering.rewrite_level(self, level: Level) -> Level fails Obstacle {
  require level.sets == @before.sets
  claim fails == @blocks(level)
  claim if succeeds { @level_looks_right(level, result) }
  claim if @changes_nothing() { succeeds and result == level }

  var layers = List<Layer>()
  for layer in level.layers { layers.push(@rewrite_layer(layer)) }
  Level { sets: @after.sets, grid: level.grid, layers }
}

// Whatever else changes, a cell whose tile no removal names is accepted, and looks just as it did.
pub proof fn other_tiles_are_untouched(renumbering: Renumbering, cell: Cell, point: Point) {
  require number_of(cell) <= renumbering.before.names.size
  require every removal in renumbering.removals {
    renumbering.before.name_of(number_of(cell)) != removal.tile
  }

  claim not renumbering.is_blocked(cell)
  claim seen(renumbering.rewrite_cell(cell), renumbering.after, point)
    == seen(cell, renumbering.before, point)
}

// A cell that names no tile never starts to show one, and no other cell becomes unresolved.
pub proof fn unresolved_cells_stay_so(renumbering: Renumbering, cell: Cell) {
  require not renumbering.is_blocked(cell)

  claim (number_of(renumbering.rewrite_cell(cell)) > renumbering.after.names.size)
    == (number_of(cell) > renumbering.before.names.size)
}

// ## The terms of the claims

// At every point, the new cell shows what the old one did, or the replacement that was asked for.
// Number 0 shows nothing, but keeps its flips.
pub spec fn Renumbering.looks_right(self, old_cell: Cell, new_cell: Cell) -> Bool {
  (number_of(old_cell) != 0 or new_cell == old_cell) and every point: Point {
    seen(new_cell, @after, point) == wanted(seen(old_cell, @before, point), @removals)
  }
}

pub spec fn Renumbering.all_look_right(self, old_cells: [Placed], new_cells: [Placed]) -> Bool {
  every position: u32 {
    @looks_right(cell_at(old_cells, position), cell_at(new_cells, position))
  }
}

pub spec fn Renumbering.level_looks_right(self, old_level: Level, new_level: Level) -> Bool {
  new_level.sets == @after.sets
    and new_level.grid == old_level.grid
    and new_level.layers.size == old_level.layers.size
    and every index, layer in old_level.layers {
      new_level.layers[index].name == layer.name
        and @all_look_right(layer.cells, new_level.layers[index].cells)
    }
}

pub spec fn Renumbering.changes_nothing(self) -> Bool {
  @before.sets == @after.sets and @removals.is_empty()
}

pub spec fn Renumbering.blocks(self, level: Level) -> Bool {
  any layer in level.layers {
    any placed in layer.cells { @is_blocked(placed.cell) }
  }
}

// The cell's tile is gone with no replacement, or its unresolved number would no longer fit.
pub spec fn Renumbering.is_blocked(self, cell: Cell) -> Bool {
  match wanted(seen(cell, @before, Point { x: 0, y: 0 }), @removals) {
    :lost => true
    :unresolved(past_last_tile, _) => @after.names.size + past_last_tile > max_number
    :blank | :picture(_, _) => false
  }
}

spec fn named_sight(fate: Fate<Name>, point: Point) -> Sight {
  match fate {
    :tile(name, orientation) => :picture(name, orientation.source_of(point))
    :empty => :blank
    :removed(_, _) => :lost
  }
}

spec fn numbered_sight(fate: Fate<Number>, catalog: Catalog, point: Point) -> Sight {
  match fate {
    :tile(number, orientation) => {
      name = catalog.names.get(number - 1) else return :lost
      :picture(name, orientation.source_of(point))
    }
    :empty => :blank
    :removed(_, _) => :lost
  }
}

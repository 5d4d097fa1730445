// What a designer is told about levels that share a catalog.

import ./cell { number_of }
import ./level { Layer, NamedLevel, Placed }
import ./level_file
import ./orientation { Point }
import ./renumbering { Obstacle, Renumbering }
import ./sight { seen }
import ./tiles { Catalog, Name, TileSet }

// Returns a line for each layer, with the form that it's stored in.
pub fn storage(named: NamedLevel) -> Text {
  var text = ""
  for layer in named.level.layers {
    form = level_file.smaller_form(layer, named.level.grid)
    size = form.size(layer, named.level.grid)
    text.add("{named.name}: layer {layer.name} is {form}, {size} bytes\n")
  }

  text
}

// Returns whether any cell shows each of the catalog's tiles, in the order of their numbers.
fn find_used(levels: [NamedLevel], catalog: Catalog) -> List<Bool> {
  claim result.size == catalog.names.size
  claim every index, is_used in result {
    is_used == any named in levels {
      any layer in named.level.layers { has_number(layer.cells, index + 1) }
    }
  }

  var is_used = List.filled(catalog.names.size, false)
  for named in levels {
    for layer in named.level.layers { mark_used(edit is_used, layer.cells) }
  }

  is_used
}

fn mark_used(edit is_used: [Bool], cells: [Placed]) {
  claim every index in 0..is_used.size {
    is_used[index] == (old is_used[index] or has_number(cells, index + 1))
  }

  for placed in cells {
    number = number_of(placed.cell)
    if 1 <= number <= is_used.size { is_used[number - 1] = true }
  }
}

spec fn has_number(cells: [Placed], number: Int) -> Bool {
  any placed in cells { number_of(placed.cell) == number }
}

// Returns the number of tiles that no cell shows, and then their names, with a line for each set.
pub fn unused_tiles(levels: [NamedLevel], catalog: Catalog) -> Text {
  claim result == unused_report(levels, catalog)

  is_used = find_used(levels, catalog)
  prove every index, tile in catalog.names { is_used[index] == is_shown(tile, levels, catalog) }
  prove is_used.count(used => not used)
    == catalog.names.count(tile => not is_shown(tile, levels, catalog))
  spec heading = "unused tiles: {is_used.count(used => not used)}\n".bytes
  var text = "unused tiles: {is_used.count(used => not used)}\n", index = 0
  for set_index, set in catalog.sets {
    invariant index == catalog.sets[..set_index].flat_map(each => each.tiles).size
    invariant text
      == heading + catalog.sets[..set_index].flat_map(each => set_line(each, levels, catalog))

    spec first = index
    prove catalog.names
      == catalog.sets[..set_index].flat_map(each => each.tiles)
        + set.tiles
        + catalog.sets[set_index + 1..].flat_map(each => each.tiles)
    var names = ""
    for at, tile in set.tiles {
      invariant index == first + at
      invariant names == unused_names(set.tiles[..at], levels, catalog)

      prove catalog.names[index] == tile
      if not is_used[index] { names.add(" {tile}") }
      index += 1
    }

    if not names.is_empty() { text.add("  {set.name}:{names}\n") }
  }

  text
}

// Returns the number of unresolved cells, and then a line for each one that says where it is.
pub fn unresolved_cells(levels: [NamedLevel], catalog: Catalog) -> Text {
  claim result == unresolved_report(levels, catalog)

  var lines = "", count = 0
  for index, named in levels {
    invariant count == levels[..index].sum(each => unresolved_count(each.level.layers, catalog))
    invariant lines
      == levels[..index].flat_map(each => layers_lines(each, each.level.layers, catalog))

    count += list_in_level(edit lines, named, catalog)
  }

  "unresolved cells: {count}\n{lines}"
}

// Adds a line for each of a level's unresolved cells, and returns how many there are.
fn list_in_level(edit lines: Text, named: NamedLevel, catalog: Catalog) -> Int {
  claim result == unresolved_count(named.level.layers, catalog)
  claim lines == old lines + layers_lines(named, named.level.layers, catalog)

  var count = 0
  for layer in named.level.layers { count += list_in_layer(edit lines, named, layer, catalog) }

  count
}

fn list_in_layer(edit lines: Text, named: NamedLevel, layer: Layer, catalog: Catalog) -> Int {
  claim result == layer.cells.count(placed => is_unresolved(placed, catalog))
  claim lines == old lines + cells_lines(named, layer, layer.cells, catalog)

  var count = 0
  for index, placed in layer.cells {
    invariant count == layer.cells[..index].count(each => is_unresolved(each, catalog))
    invariant lines == old lines + cells_lines(named, layer, layer.cells[..index], catalog)

    number = number_of(placed.cell)
    if number <= catalog.names.size { continue }
    lines.add("  {location(named, layer, placed)}: no tile has number {number}\n")
    count += 1
  }

  count
}

// The cells of one level that have the same obstacle.
type BlockedCells { first_location: Text, count: Int = 0 }

// Returns a line for each reason that a level can't be rewritten. `source` names the file that
// the new sets came from.
pub fn obstacles(named: NamedLevel, renumbering: Renumbering, source: Str) -> List<Text> {
  var found = Map<Obstacle, BlockedCells>()
  for layer in named.level.layers {
    for placed in layer.cells {
      _ = renumbering.rewrite_cell(placed.cell) catch obstacle {
        edit blocked = found.get_or_insert_by(obstacle, () => BlockedCells {
          first_location: location(named, layer, placed),
        })

        blocked.count += 1
      }
    }
  }

  found.map((obstacle, blocked) => {
    cells = "{blocked.count.with_noun("cell", "cells")}, starting in {blocked.first_location}"
    match obstacle {
      :removed(some(line), tile) => "{source}:{line}: {tile} needs a replacement, for {cells}"
      :removed(none, tile) => "{source}: {tile} is missing and needs a replacement, for {cells}"
      :number_too_large => "{source}: no number is left for the unresolved tile of {cells}"
    }
  })
}

fn location(named: NamedLevel, layer: Layer, placed: Placed) -> Text {
  (x, y) = named.level.grid.coordinates(placed.position)
  "{named.name}, layer {layer.name}, at {x} {y}"
}

// ## The terms of the claims

pub spec fn unused_report(levels: [NamedLevel], catalog: Catalog) -> [u8] {
  count = catalog.names.count(tile => not is_shown(tile, levels, catalog))
  "unused tiles: {count}\n".bytes + catalog.sets.flat_map(set => set_line(set, levels, catalog))
}

// Whether a player sees this picture anywhere. It goes by the tile's name, and not by its number.
spec fn is_shown(tile: Name, levels: [NamedLevel], catalog: Catalog) -> Bool {
  any named in levels {
    any layer in named.level.layers {
      any placed in layer.cells {
        seen(placed.cell, catalog, Point { x: 0, y: 0 }) is :picture(shown, _) and shown == tile
      }
    }
  }
}

spec fn set_line(set: TileSet, levels: [NamedLevel], catalog: Catalog) -> [u8] {
  names = unused_names(set.tiles, levels, catalog)
  if names.size == 0 { [] } else { "  {set.name}:".bytes + names + "\n".bytes }
}

spec fn unused_names(tiles: [Name], levels: [NamedLevel], catalog: Catalog) -> [u8] {
  tiles.flat_map(tile => if is_shown(tile, levels, catalog) { [] } else { " {tile}".bytes })
}

pub spec fn unresolved_report(levels: [NamedLevel], catalog: Catalog) -> [u8] {
  count = levels.sum(named => unresolved_count(named.level.layers, catalog))
  lines = levels.flat_map(named => layers_lines(named, named.level.layers, catalog))
  "unresolved cells: {count}\n".bytes + lines
}

spec fn is_unresolved(placed: Placed, catalog: Catalog) -> Bool {
  number_of(placed.cell) > catalog.names.size
}

spec fn unresolved_count(layers: [Layer], catalog: Catalog) -> Int {
  layers.sum(layer => layer.cells.count(placed => is_unresolved(placed, catalog)))
}

spec fn layers_lines(named: NamedLevel, layers: [Layer], catalog: Catalog) -> [u8] {
  layers.flat_map(layer => cells_lines(named, layer, layer.cells, catalog))
}

spec fn cells_lines(named: NamedLevel, layer: Layer, cells: [Placed], catalog: Catalog) -> [u8] {
  cells.flat_map(placed => if is_unresolved(placed, catalog) {
    cell_line(named, layer, placed)
  } else {
    []
  })
}

spec fn cell_line(named: NamedLevel, layer: Layer, placed: Placed) -> [u8] {
  x = Int(placed.position) % named.level.grid.width
  y = Int(placed.position) / named.level.grid.width
  number = number_of(placed.cell)
  "  {named.name}, layer {layer.name}, at {x} {y}: no tile has number {number}\n".bytes
}

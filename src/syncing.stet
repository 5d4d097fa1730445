// Brings levels of any age to one catalog. Each level gets a renumbering of its own, in which the
// tiles that the catalog is missing are removed or replaced.

import ./cell { Cell, max_number, number_of }
import ./edits { Removal }
import ./game { Game, own_catalog }
import ./intent { has_tile }
import ./level { Level, NamedLevel, cell_at }
import ./orientation { Point }
import ./renumbering { Renumbering }
import ./replacements { Replacements }
import ./report
import ./sight { Sight, after_removal, seen, wanted, wanted_in_two_parts }
import ./tiles { Catalog, Name }

// How many of a level's cells had a missing tile, and how many of the others changed their number.
pub data Tally { renumbered: Int = 0, replaced: Int = 0 }

// The updated levels, and a tally for each.
pub data Synced { game: Game, tallies: List<Tally> }

// Returns a line for each level, with its tally.
pub fn Synced.summary(self) -> Text {
  var text = ""
  for index, named in @game.levels {
    tally = @tallies[index]
    text.add("{named.name}: {tally.renumbered} renumbered, {tally.replaced} replaced\n")
  }

  text
}

// A line for each reason that some cells can't be synced.
pub data CannotSync { obstacles: List<Text> }

// Rewrites all of the levels and gives them new names. `sets_name` is for the messages.
pub fn sync(
  levels: [NamedLevel],
  replacements: Replacements,
  new_names: [Text],
  sets_name: Str,
) -> Synced {
  require not levels.is_empty(), new_names.size == levels.size
  claim succeeds == every named in levels { sync_level(named, replacements, sets_name) returns _ }

  // What an updated level holds doesn't depend on the other levels.
  claim if succeeds {
    result.game.catalog.sets == replacements.catalog.sets
      and result.game.levels.size == levels.size
      and every index, named in result.game.levels {
        named.name == new_names[index]
          and sync_level(levels[index], replacements, sets_name) returns alone
          and named.level == alone.0
      }
  }

  var updated = List<NamedLevel>(), tallies = List<Tally>(), obstacles = List<Text>()
  for index, named in levels {
    invariant (updated.size == index)
      == every earlier in levels[..index] { sync_level(earlier, replacements, sets_name) returns _ }
    invariant if updated.size == index {
      every at, each in updated {
        each.name == new_names[at]
          and sync_level(levels[at], replacements, sets_name) returns alone
          and each.level == alone.0
      }
    }

    (level, tally) = sync_level(named, replacements, sets_name) catch CannotSync(blocked) {
      // Every level is tried, so that the designer hears of all the obstacles at once.
      obstacles.extend(blocked.obstacles)
      continue
    }

    updated.push(NamedLevel { name: new_names[index], level })
    tallies.push(tally)
  }

  if updated.size < levels.size { fail CannotSync { obstacles } }
  Synced { game: Game(updated), tallies }
}

fn sync_level(named: NamedLevel, replacements: Replacements, sets_name: Str) -> (Level, Tally) {
  claim succeeds == (own_catalog(named) returns own and not blocks(named.level, own, replacements))
  claim if succeeds { result.0.sets == replacements.catalog.sets }
  claim if succeeds {
    own_catalog(named) returns own and level_looks_right(named.level, result.0, own, replacements)
  }

  // A level that has been synced has these sets, so it isn't changed again.
  claim if named.level.sets == replacements.catalog.sets { succeeds and result.0 == named.level }

  renumbering = renumbering_for(own_catalog(named), replacements)
  (renumbering.rewrite_level(named.level), tally_of(named.level, renumbering)) catch _ {
    fail CannotSync { obstacles: report.obstacles(named, renumbering, sets_name) }
  }
}

fn renumbering_for(take before: Catalog, replacements: Replacements) -> Renumbering {
  claim identical(result.before, old before) and identical(result.after, replacements.catalog)
  claim every cell: Cell, point: Point {
    wanted(seen(cell, result.before, point), result.removals)
      == replacements.shows(seen(cell, result.before, point))
  }

  claim if result.before.sets == result.after.sets { result.changes_nothing() }

  var removals = List<Removal>()
  for index, tile in before.names {
    invariant every name: Name, point: Point {
      wanted(:picture(name, point), removals)
        == if before.names[..index].has(name) {
          replacements.shows(:picture(name, point))
        } else {
          :picture(name, point)
        }
    }

    if replacements.catalog.number_of(tile) is none {
      removal = Removal { line: none, tile, replacement: replacements.of(tile) }
      prove every name: Name, point: Point {
        wanted(:picture(name, point), removals + [removal])
          == after_removal(wanted(:picture(name, point), removals), removal)
      } by {
        wanted_in_two_parts(:picture(name, point), removals, [removal])
      }

      removals.push(removal)
    }
  }

  prove every name in replacements.catalog.names { has_tile(replacements.catalog.sets, name) }
  Renumbering(before, replacements.catalog, removals)
}

fn tally_of(level: Level, renumbering: Renumbering) -> Tally {
  claim succeeds or renumbering.blocks(level)

  is_missing = renumbering.before.names.map(tile => renumbering.after.number_of(tile) is none)
  var tally = Tally {}
  for layer in level.layers {
    for placed in layer.cells {
      number = number_of(placed.cell)
      if 1 <= number <= is_missing.size and is_missing[number - 1] {
        tally.replaced += 1
      } else if number_of(renumbering.rewrite_cell(placed.cell)) != number {
        tally.renumbered += 1
      }
    }
  }

  tally
}

// Whatever the replacements are, a tile that the catalog has is shown just as it was, a cell that
// names no tile is left so, and no other cell becomes unresolved or shows a tile that's missing.
pub proof fn only_missing_tiles_change(replacements: Replacements, sight: Sight) {
  claim if sight is :picture(tile, _) and not replacements.catalog.names.has(tile) {
    match replacements.shows(sight) {
      :picture(other, _) => replacements.catalog.names.has(other)
      :blank | :lost => true
      :unresolved(_, _) => false
    }
  } else {
    replacements.shows(sight) == sight
  }
}

// ## The terms of the claims

spec fn level_looks_right(
  old_level: Level,
  new_level: Level,
  own: Catalog,
  replacements: Replacements,
) -> Bool {
  new_level.grid == old_level.grid
    and new_level.layers.size == old_level.layers.size
    and every index, layer in old_level.layers {
      new_level.layers[index].name == layer.name and every position: u32 {
        looks_right(
          cell_at(layer.cells, position),
          cell_at(new_level.layers[index].cells, position),
          own,
          replacements,
        )
      }
    }
}

// At every point, the new cell shows what the old one did by its own level's sets, or else the
// replacement. Number 0 shows nothing, but keeps its flips.
spec fn looks_right(
  old_cell: Cell,
  new_cell: Cell,
  own: Catalog,
  replacements: Replacements,
) -> Bool {
  (number_of(old_cell) != 0 or new_cell == old_cell) and every point: Point {
    seen(new_cell, replacements.catalog, point) == replacements.shows(seen(old_cell, own, point))
  }
}

// Some cell's tile is missing with no replacement, or its unresolved number would no longer fit.
spec fn blocks(level: Level, own: Catalog, replacements: Replacements) -> Bool {
  any layer in level.layers {
    any placed in layer.cells {
      match replacements.shows(seen(placed.cell, own, Point { x: 0, y: 0 })) {
        :lost => true
        :unresolved(past_last_tile, _) =>
          replacements.catalog.names.size + past_last_tile > max_number
        :blank | :picture(_, _) => false
      }
    }
  }
}

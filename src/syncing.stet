// Brings levels of any age to one catalog. Each level gets a renumbering of its own, in which the
// tiles that the catalog is missing are removed or replaced.

import ./cell { number_of }
import ./edits { Removal }
import ./game { Game, own_catalog }
import ./level { Level }
import ./renumbering { Renumbering }
import ./replacements { Replacements }
import ./report { NamedLevel }
import ./tiles { Catalog }

// How many of a level's cells had a missing tile, and how many of the others changed their number.
pub data Tally { renumbered: Int = 0, replaced: Int = 0 }

// The updated levels, and a tally for each.
pub data Synced { game: Game, tallies: List<Tally> }

// Returns a line for each level, with its tally.
pub fn Synced.summary(self) -> Text {
  var text = ""
  for index, named in @game.levels {
    tally = @tallies[index]
    text.add("{named.name}: {tally.renumbered} renumbered, {tally.replaced} replaced\n")
  }

  text
}

// A line for each reason that some cells can't be synced.
pub data Blocked { obstacles: List<Text> }

// Rewrites all of the levels and gives them new names. `sets_name` is for the messages.
pub fn sync(
  levels: [NamedLevel],
  replacements: Replacements,
  new_names: [Text],
  sets_name: Str,
) -> Synced {
  require not levels.is_empty(), new_names.size == levels.size

  var updated = List<NamedLevel>(), tallies = List<Tally>(), obstacles = List<Text>()
  for index, named in levels {
    renumbering = renumbering_for(own_catalog(named), replacements)
    {
      level = renumbering.rewrite_level(named.level)
      tallies.push(tally_of(named.level, renumbering))
      updated.push(NamedLevel { name: new_names[index], level })
    } catch _ {
      // Every level is tried, so that the designer hears of all the obstacles at once.
      obstacles.append(report.obstacles(named, renumbering, sets_name))
    }
  }

  if updated.size < levels.size { fail Blocked { obstacles } }
  Synced { game: Game(updated), tallies }
}

fn renumbering_for(take before: Catalog, replacements: Replacements) -> Renumbering {
  var removals = List<Removal>()
  for tile in before.names {
    if replacements.catalog.number_of(tile) is none {
      removals.push(Removal { line: none, tile, replacement: replacements.of(tile) })
    }
  }

  Renumbering(before, replacements.catalog, removals)
}

fn tally_of(level: Level, renumbering: Renumbering) -> Tally {
  is_missing = renumbering.before.names.map(tile => renumbering.after.number_of(tile) is none)
  var tally = Tally {}
  for layer in level.layers {
    for placed in layer.cells {
      number = number_of(placed.cell)
      if 1 <= number <= is_missing.size and is_missing[number - 1] {
        tally.replaced += 1
      } else if number_of(renumbering.rewrite_cell(placed.cell)) != number {
        tally.renumbered += 1
      }
    }
  }

  tally
}

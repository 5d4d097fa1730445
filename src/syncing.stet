// Brings levels of any age to one catalog. Each level gets a renumbering of its own, in which the
// tiles that the catalog is missing are removed.

import ./edits { Removal }
import ./game { Game, own_catalog }
import ./renumbering { Renumbering }
import ./report { NamedLevel }
import ./tiles { Catalog }

// A line for each reason that some cells can't be synced.
pub data Blocked { obstacles: List<Text> }

// Rewrites all of the levels and gives them new names. Messages call the catalog `sets_name`.
pub fn sync(levels: [NamedLevel], catalog: Catalog, new_names: [Text], sets_name: Str) -> Game {
  require not levels.is_empty(), new_names.size == levels.size

  var updated = List<NamedLevel>(), obstacles = List<Text>()
  for index, named in levels {
    renumbering = renumbering_for(own_catalog(named), catalog)
    level = renumbering.rewrite_level(named.level) catch _ {
      // Every level is tried, so that the designer hears of all the obstacles at once.
      obstacles.append(report.obstacles(named, renumbering, sets_name))
      continue
    }

    updated.push(NamedLevel { name: new_names[index], level })
  }

  if updated.size < levels.size { fail Blocked { obstacles } }
  Game(updated)
}

fn renumbering_for(take before: Catalog, after: Catalog) -> Renumbering {
  var removals = List<Removal>()
  for tile in before.names {
    if after.number_of(tile) is none {
      removals.push(Removal { line: none, tile, replacement: none })
    }
  }

  Renumbering(before, after, removals)
}

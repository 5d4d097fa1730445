// The levels that one command works on. They share one numbering, so they have the same sets.

import ./cell { max_number }
import ./level { NamedLevel }
import ./renumbering { Renumbering }
import ./tiles { Catalog, CatalogError, are_distinct }

pub type Game { pub readonly catalog: Catalog, pub readonly levels: List<NamedLevel> }
  // The sets have the same names and the same tiles, in the same order.
  claim every named in @levels { named.level.sets == @catalog.sets }

// Why some levels don't make a game. Each `Text` is a level's name.
pub type GameError = invalid_sets(level: Text, CatalogError) | other_sets(level: Text, first: Text)

pub fn GameError.message(self) -> Text {
  match self {
    :invalid_sets(level, problem) => "{level}: this level file is damaged: {problem.message()}"
    :other_sets(level, first) =>
      "{level}: its tile sets aren't the same as those of {first}: use `sync` to update both"
  }
}

pub fn Game.new(take levels: List<NamedLevel>) -> Game {
  require not levels.is_empty()
  spec sets = (old levels)[0].level.sets
  claim succeeds
    == (are_distinct(sets)
      and sets.flat_map(set => set.tiles).size <= max_number
      and every named in old levels { named.level.sets == sets })
  claim if succeeds { result.levels == old levels }

  first = levels[0]
  catalog = own_catalog(first)
  if levels.first_where(named => named.level.sets != catalog.sets) is some(other) {
    fail GameError.other_sets(other.name, first.name)
  }

  Game { catalog, levels }
}

// Returns the catalog that a level's cells are read by.
pub fn own_catalog(named: NamedLevel) -> Catalog {
  Catalog(named.level.sets) catch problem { fail GameError.invalid_sets(named.name, problem) }
}

// Rewrites all of the levels and gives them new names, or returns none if any cell is blocked.
pub fn Game.rebased(self, renumbering: Renumbering, new_names: [Text]) -> Game? {
  require new_names.size == @levels.size
  proved require renumbering.before.sets == @catalog.sets
  claim (result is none) == any named in @levels { renumbering.blocks(named.level) }
  claim if result is some(updated) {
    updated.catalog.sets == renumbering.after.sets
      and updated.levels.size == @levels.size
      and every index, named in updated.levels {
        named.name == new_names[index]
          and renumbering.level_looks_right(@levels[index].level, named.level)
      }
  }

  var levels = List<NamedLevel>()
  for index, named in @levels {
    level = renumbering.rewrite_level(named.level) catch _ { return none }
    levels.push(NamedLevel { name: new_names[index], level })
  }

  Game { catalog: renumbering.after, levels }
}

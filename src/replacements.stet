// What a sync puts in place of the tiles that its catalog is missing. Unlike changes, the rules
// have no order, and a chain of them is followed to its end before any level is looked at.

import ./edits { Replacement }
import ./lines { Mistake }
import ./orientation { Orientation }
import ./tiles { Catalog, Name }

// One line of a replacements file.
pub data Rule { line: Int, tile: Name, replacement: Replacement }

pub type Replacements {
  pub readonly catalog: Catalog,
  ends: Map<Text, Replacement>,  // Where each replaced tile's chain leads.
}

pub fn Replacements.new(take catalog: Catalog, rules: [Rule]) -> Replacements fails Mistake {
  by_tile = index_rules(rules, catalog)
  var ends = Map<Text, Replacement>()
  for rule in rules {
    // Going backward, each link leads to a tile whose end is already known.
    for link in reverse unsettled_chain(rule, by_tile, ends, catalog) {
      ends[link.tile] = end_of(link.replacement, ends)
    }
  }

  Replacements { catalog, ends }
}

pub fn Replacements.empty(take catalog: Catalog) -> Replacements {
  Replacements { catalog, ends: Map() }
}

// Returns what a missing tile's cells are to show, which is one of the catalog's tiles or nothing.
pub fn Replacements.of(self, tile: Name) -> Replacement? { @ends.get(tile) }

fn index_rules(rules: [Rule], catalog: Catalog) -> Map<Text, Rule> fails Mistake {
  var by_tile = Map<Text, Rule>()
  for rule in rules {
    if catalog.number_of(rule.tile) is not none {
      fail rule.mistake("{rule.tile} is in the sets, so it can't be replaced")
    }

    if by_tile.get(rule.tile) is some(earlier) {
      fail rule.mistake("{rule.tile} is already replaced on line {earlier.line}")
    }

    by_tile[rule.tile] = rule
  }

  by_tile
}

// Returns the rules that lead from `first` to nothing, to one of the catalog's tiles, or to a tile
// whose end is known. Stopping there keeps a file of one long chain from taking quadratic time.
fn unsettled_chain(
  first: Rule,
  by_tile: Map<Text, Rule>,
  ends: Map<Text, Replacement>,
  catalog: Catalog,
) -> List<Rule> fails Mistake {
  var chain: List<Rule> = [first], passed = Set<Text>()
  loop {
    rule = chain[chain.size - 1]
    :tile(other, _) = rule.replacement else return chain
    if catalog.number_of(other) is not none or ends.has(other) { return chain }

    passed.add(rule.tile)
    if passed.has(other) {
      fail rule.mistake("replacing {rule.tile} with {other} makes a loop")
    }

    next = by_tile.get(other) else fail rule.mistake("{other} is neither in the sets nor replaced")
    chain.push(next)
  }
}

fn end_of(replacement: Replacement, ends: Map<Text, Replacement>) -> Replacement {
  :tile(other, orientation) = replacement else return :empty
  end = ends.get(other) else return replacement
  turned(end, orientation)
}

// The end of the chain is turned first, to look like the tile that it stands for.
fn turned(end: Replacement, next: Orientation) -> Replacement {
  if end is :tile(name, orientation) { :tile(name, orientation.then(next)) } else { :empty }
}

fn Rule.mistake(self, message: Str) -> Mistake { Mistake { line: @line, message } }

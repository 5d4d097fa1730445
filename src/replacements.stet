// What a sync puts in place of the tiles that its catalog is missing. Unlike changes, the rules
// have no order, and a chain of them is followed to its end before any level is looked at.

part proofs/replacements

import ./edits { Replacement }
import ./lines { Mistake }
import ./orientation { Orientation, Point }
import ./sight { Sight }
import ./tiles { Catalog, Name }

// One line of a replacements file.
pub data Rule { line: Int, tile: Name, replacement: Replacement }

pub type Replacements {
  pub readonly catalog: Catalog,
  ends: Map<Text, Replacement>,  // Where each replaced tile's chain leads.
}
  claim every _, end in @ends { is_in(end, @catalog) }

pub fn Replacements.new(take catalog: Catalog, rules: [Rule]) -> Replacements fails Mistake {
  claim succeeds == are_valid(rules, old catalog)
  claim if succeeds {
    identical(result.catalog, old catalog) and result.follows(rules)
  }

  by_tile = index_rules(rules, catalog)
  var ends = Map<Text, Replacement>()
  for index, rule in rules {
    invariant are_ends(ends, rules, catalog)
    invariant every earlier in rules[..index] { ends.has(earlier.tile) }

    // Going backward, each link leads to a tile whose end is already known.
    proof traps_are_invalid(by_tile, rules, catalog)
    chain = unsettled_chain(rule, by_tile, ends, catalog)
    for at, link in reverse chain {
      invariant are_ends(ends, rules, catalog)
      invariant every earlier in rules[..index] { ends.has(earlier.tile) }
      invariant every later in chain[at..] { ends.has(later.tile) }
      invariant is_settled(chain[chain.size - 1].replacement, ends, catalog)

      proof one_more_link(link, ends, rules, catalog)
      ends[link.tile] = end_of(link.replacement, ends)
    }
  }

  Replacements { catalog, ends }
}

pub fn Replacements.empty(take catalog: Catalog) -> Replacements {
  claim identical(result.catalog, old catalog) and result.follows([])

  Replacements { catalog, ends: Map() }
}

// Returns what a missing tile's cells are to show, which is one of the catalog's tiles or nothing.
pub fn Replacements.of(self, tile: Name) -> Replacement? { @ends.get(tile) }

fn index_rules(rules: [Rule], catalog: Catalog) -> Map<Text, Rule> fails Mistake {
  claim succeeds == replace_missing_tiles_once(rules, catalog)
  claim if succeeds { is_index(result, rules) }

  var by_tile = Map<Text, Rule>()
  for index, rule in rules {
    invariant replace_missing_tiles_once(rules[..index], catalog)
    invariant is_index(by_tile, rules[..index])

    if catalog.number_of(rule.tile) is not none {
      fail rule.mistake("{rule.tile} is in the sets, so it can't be replaced")
    }

    if by_tile.get(rule.tile) is some(earlier) {
      fail rule.mistake("{rule.tile} is already replaced on line {earlier.line}")
    }

    by_tile[rule.tile] = rule
  }

  by_tile
}

// Returns the rules that lead from `first` to nothing, to one of the catalog's tiles, or to a tile
// whose end is known. Stopping there keeps a file of one long chain from taking quadratic time.
fn unsettled_chain(
  first: Rule,
  by_tile: Map<Text, Rule>,
  ends: Map<Text, Replacement>,
  catalog: Catalog,
) -> List<Rule> fails Mistake {
  proved require by_tile.get(first.tile) == first
  proved require every tile, rule in by_tile { rule.tile == tile and not catalog.names.has(tile) }
  claim if succeeds {
    is_chain(result, by_tile)
      and result[0] == first
      and is_settled(result[result.size - 1].replacement, ends, catalog)
  }

  claim if fails {
    any trap: Trap { trap.holds(by_tile, catalog) }
  }

  var chain: List<Rule> = [first], passed = Set<Text>()
  loop {
    invariant every tile: Text {
      passed.has(tile) == any link in chain[..chain.size - 1] { link.tile == tile }
    }

    rule = chain[chain.size - 1]
    :tile(other, _) = rule.replacement else return chain
    if catalog.number_of(other) is not none or ends.has(other) { return chain }

    passed.add(rule.tile)
    proof stuck_chain_is_a_trap(chain, by_tile, catalog)
    if passed.has(other) {
      fail rule.mistake("replacing {rule.tile} with {other} makes a loop")
    }

    next = by_tile.get(other) else fail rule.mistake("{other} is neither in the sets nor replaced")
    chain.push(next)
  }
}

fn end_of(replacement: Replacement, ends: Map<Text, Replacement>) -> Replacement {
  :tile(other, orientation) = replacement else return :empty
  end = ends.get(other) else return replacement
  turned(end, orientation)
}

// The end of the chain is turned first, to look like the tile that it stands for.
fn turned(end: Replacement, next: Orientation) -> Replacement {
  if end is :tile(name, orientation) { :tile(name, orientation.then(next)) } else { :empty }
}

fn Rule.mistake(self, message: Str) -> Mistake { Mistake { line: @line, message } }

// ## The terms of the claims

// What a sync is to show in place of `sight`.
pub spec fn Replacements.shows(self, sight: Sight) -> Sight {
  :picture(tile, point) = sight else return sight
  if @catalog.names.has(tile) { return sight }
  end = @ends.get(tile) else return :lost
  shown(end, point)
}

// Whether just the rules' tiles are replaced, each by what its chain comes to.
pub spec fn Replacements.follows(self, rules: [Rule]) -> Bool {
  are_ends(@ends, rules, @catalog) and every rule in rules { @ends.has(rule.tile) }
}

spec fn are_ends(ends: Map<Text, Replacement>, rules: [Rule], catalog: Catalog) -> Bool {
  every tile, end in ends {
    is_in(end, catalog)
      and any rule in rules { rule.tile == tile and comes_to(rule.tile, end, rules) }
  }
}

spec data Steps { count: Int }

spec fn comes_to(tile: Name, end: Replacement, rules: [Rule]) -> Bool {
  opaque
  any steps: Steps { comes_to_in(steps, tile, end, rules) }
}

spec fn comes_to_in(steps: Steps, tile: Name, end: Replacement, rules: [Rule]) -> Bool {
  steps.count >= 0 and every point: Point {
    followed(:picture(tile, point), rules, steps.count) == shown(end, point)
  }
}

// Follows one point of a picture through this many rules, and so never combines two orientations.
spec fn followed(sight: Sight, rules: [Rule], count: Int) -> Sight {
  if count <= 0 { return sight }
  :picture(tile, point) = sight else return sight
  rule = rules.first_where(each => each.tile == tile) else return sight
  followed(shown(rule.replacement, point), rules, count - 1)
}

spec fn shown(replacement: Replacement, point: Point) -> Sight {
  match replacement {
    :tile(name, orientation) => :picture(name, orientation.source_of(point))
    :empty => :blank
  }
}

spec fn is_in(replacement: Replacement, catalog: Catalog) -> Bool {
  if replacement is :tile(name, _) { catalog.names.has(name) } else { true }
}

// Neither a loop nor an unknown tile keeps any chain from reaching the catalog, or nothing.
pub spec fn are_valid(rules: [Rule], catalog: Catalog) -> Bool {
  replace_missing_tiles_once(rules, catalog) and every rule in rules {
    any end: Replacement { is_in(end, catalog) and comes_to(rule.tile, end, rules) }
  }
}

spec fn replace_missing_tiles_once(rules: [Rule], catalog: Catalog) -> Bool {
  rules.all_distinct(rule => rule.tile) and every rule in rules { not catalog.names.has(rule.tile) }
}

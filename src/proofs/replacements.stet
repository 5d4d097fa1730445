// Lemmas for the claims in replacements.stet, which show that each chain is followed to its end,
// and that a chain that's refused has none.

part of replacements

spec fn is_index(by_tile: Map<Text, Rule>, rules: [Rule]) -> Bool {
  (every rule in rules { by_tile.get(rule.tile) == rule })
    and every tile, rule in by_tile { rule.tile == tile and rules.has(rule) }
}

spec fn is_chain(chain: [Rule], by_tile: Map<Text, Rule>) -> Bool {
  chain.size > 0
    and (every link in chain { by_tile.get(link.tile) == link })
    and every at in 1..chain.size {
      chain[at - 1].replacement is :tile(other, _) and other == chain[at].tile
    }
}

spec fn is_settled(
  replacement: Replacement,
  ends: Map<Text, Replacement>,
  catalog: Catalog,
) -> Bool {
  is_in(replacement, catalog) or (replacement is :tile(other, _) and ends.has(other))
}

proof fn one_more_link(link: Rule, ends: Map<Text, Replacement>, rules: [Rule], catalog: Catalog) {
  require rules.has(link), rules.all_distinct(rule => rule.tile)
  require are_ends(ends, rules, catalog), is_settled(link.replacement, ends, catalog)
  claim is_in(end_of(link.replacement, ends), catalog)
  claim comes_to(link.tile, end_of(link.replacement, ends), rules)

  end = end_of(link.replacement, ends)
  if link.replacement is :tile(other, orientation) and ends.get(other) is some(later) {
    prove every steps: Steps {
      if comes_to_in(steps, other, later, rules) { comes_to(link.tile, end, rules) }
    } by {
      prove every point: Point {
        followed(:picture(link.tile, point), rules, steps.count + 1) == shown(end, point)
      } by {
        prove followed(:picture(other, orientation.source_of(point)), rules, steps.count)
          == shown(later, orientation.source_of(point))
      }
    }
  } else {
    prove comes_to_in(Steps { count: 1 }, link.tile, end, rules)
  }
}

// Some missing tiles that no rule leads out of. The first of them has a rule.
spec data Trap { tiles: List<Name> }

spec fn Trap.holds(self, by_tile: Map<Text, Rule>, catalog: Catalog) -> Bool {
  @tiles.size > 0 and by_tile.has(@tiles[0]) and every tile in @tiles {
    not catalog.names.has(tile)
      and if by_tile.get(tile) is some(rule) {
        rule.replacement is :tile(other, _) and @tiles.has(other)
      }
  }
}

proof fn stuck_chain_is_a_trap(chain: [Rule], by_tile: Map<Text, Rule>, catalog: Catalog) {
  require is_chain(chain, by_tile), every link in chain { not catalog.names.has(link.tile) }
  claim if chain[chain.size - 1].replacement is :tile(other, _)
      and not catalog.names.has(other)
      and (not by_tile.has(other) or any link in chain { link.tile == other }) {
    any trap: Trap { trap.holds(by_tile, catalog) }
  }

  if chain[chain.size - 1].replacement is :tile(other, _)
      and not catalog.names.has(other)
      and (not by_tile.has(other) or any link in chain { link.tile == other }) {
    trap = Trap { tiles: chain.map(link => link.tile) + [other] }
    prove every at, link in chain {
      link.replacement is :tile(next, _) and next == trap.tiles[at + 1]
    }

    prove trap.holds(by_tile, catalog)
  }
}

proof fn traps_are_invalid(by_tile: Map<Text, Rule>, rules: [Rule], catalog: Catalog) {
  require is_index(by_tile, rules)
  claim every trap: Trap {
    if trap.holds(by_tile, catalog) { not are_valid(rules, catalog) }
  } by {
    prove every end: Replacement, steps: Steps {
      if is_in(end, catalog) { not comes_to_in(steps, trap.tiles[0], end, rules) }
    } by {
      stays_in_trap(trap, trap.tiles[0], Point { x: 0, y: 0 }, steps.count, by_tile, rules, catalog)
    }
  }
}

proof fn stays_in_trap(
  trap: Trap,
  tile: Name,
  point: Point,
  count: Int,
  by_tile: Map<Text, Rule>,
  rules: [Rule],
  catalog: Catalog,
) {
  require is_index(by_tile, rules), trap.holds(by_tile, catalog), trap.tiles.has(tile)
  claim followed(:picture(tile, point), rules, count) is :picture(last, _) and trap.tiles.has(last)

  if count > 0
      and rules.first_where(each => each.tile == tile) is some(rule)
      and rule.replacement is :tile(other, orientation) {
    stays_in_trap(trap, other, orientation.source_of(point), count - 1, by_tile, rules, catalog)
  }
}

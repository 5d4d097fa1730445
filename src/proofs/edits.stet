// Lemmas for the claims in edits.stet, which show that no change repeats a name.

part of edits

proof fn catalog_sets_are_apart(sets: [TileSet]) {
  require are_distinct(sets)
  claim are_apart(sets)
  claim every tile: Name {
    has_tile(sets, tile) == sets.flat_map(set => set.tiles).has(tile)
  }

  if sets.size > 0 { catalog_sets_are_apart(sets[..sets.size - 1]) }
}

proof fn inserting_keeps_sets_apart(
  before: [TileSet],
  after: [TileSet],
  target: Int,
  at: Int,
  names: [Name],
) {
  require are_apart(before), are_new(names, before)
  require 0 <= target < before.size, 0 <= at <= before[target].tiles.size, after.size == before.size
  require every index in 0..before.size { index == target or after[index] == before[index] }
  require after[target].name == before[target].name
  require after[target].tiles == before[target].tiles[..at] + names + before[target].tiles[at..]
  claim are_apart(after)
  claim every tile: Name {
    has_tile(after, tile) == (has_tile(before, tile) or names.has(tile))
  }
}

proof fn taking_out_keeps_sets_apart(before: [TileSet], after: [TileSet], names: [Name]) {
  require are_apart(before), each_set_loses(names, before, after)
  claim are_apart(after)
  claim every tile: Name {
    has_tile(after, tile) == (has_tile(before, tile) and not names.has(tile))
  }
}

proof fn dropping_a_set(sets: [TileSet], index: Int) {
  require are_apart(sets), 0 <= index < sets.size
  claim are_apart(sets.without(index))
  claim set_names(sets.without(index)) == all_but(set_names(sets), [sets[index].name])
  claim every tile: Name {
    has_tile(sets.without(index), tile)
      == (has_tile(sets, tile) and not sets[index].tiles.has(tile))
  }
}

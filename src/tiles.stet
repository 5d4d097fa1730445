// Tile sets, and the numbers that they give their tiles.

import ./cell { Number, max_number }

// The name of a tile, a set or a layer. A tile's name stands for its picture.
pub type Name = Text where is_name(it)

// A name can't be mistaken for a number or for the `.` of an empty cell.
fn is_name(text: Str) -> Bool {
  first = text.get(0) else return false
  if first is '0'..='9' | '.' | '-' { return false }
  for char in text.chars {
    is_plain = char is 'a'..='z' | 'A'..='Z' | '0'..='9' | '_' | '-' | '.'
    if not is_plain and (Int(char) < 128 or char.is_unsafe_to_print()) { return false }
  }

  true
}

pub data TileSet { name: Name, tiles: List<Name> }

pub type CatalogError = repeated_set(Name) | repeated_tile(Name) | too_many_tiles

pub fn CatalogError.message(self) -> Text {
  match self {
    :repeated_set(name) => "there's already a set named {name}"
    :repeated_tile(name) => "there's already a tile named {name}"
    :too_many_tiles => "the sets have more than {max_number} tiles"
  }
}

// A game's tile sets, with lookups between tiles' names and their numbers.
pub type Catalog {
  pub readonly sets: List<TileSet>,
  pub readonly names: List<Name>,
  numbers: Map<Text, Number>,
}
  claim @names.size <= max_number
  claim @names == @sets.flat_map(set => set.tiles)
  claim every name, number in @numbers { 1 <= number <= @names.size and @names[number - 1] == name }
  claim every index, name in @names { @numbers.get(name) == index + 1 }
  claim are_distinct(@sets)

pub fn Catalog.new(take sets: List<TileSet>) -> Catalog {
  claim if succeeds { result.sets == old sets }
  claim succeeds
    == (are_distinct(old sets) and (old sets).flat_map(set => set.tiles).size <= max_number)

  var set_names = Set<Text>()
  for index, set in sets {
    invariant every name: Text {
      set_names.has(name) == any earlier in sets[..index] { earlier.name == name }
    }

    invariant sets[..index].all_distinct(each => each.name)

    if set_names.has(set.name) { fail CatalogError.repeated_set(set.name) }
    set_names.add(set.name)
  }

  names = sets.flat_map(set => set.tiles)
  if names.size > max_number { fail CatalogError.too_many_tiles }

  var numbers = Map<Text, Number>()
  for index, name in names {
    invariant every known, number in numbers { 1 <= number <= index and names[number - 1] == known }
    invariant every at in 0..index { numbers.get(names[at]) == at + 1 }

    if numbers.has(name) { fail CatalogError.repeated_tile(name) }
    numbers[name] = index + 1
  }

  Catalog { sets, names, numbers }
}

pub fn Catalog.number_of(self, name: Str) -> Number? {
  claim if result is some(number) { 1 <= number <= @names.size and @names[number - 1] == name }
  claim if result is none {
    every tile in @names { tile != name }
  }

  @numbers.get(name)
}

// Returns none for 0, and for a number that's past the last tile.
pub fn Catalog.name_of(self, number: Number) -> Str? {
  if 1 <= number <= @names.size { @names[number - 1][..] } else { none }
}

// No two sets have the same name, and nor do any two tiles, even in different sets.
pub spec fn are_distinct(sets: [TileSet]) -> Bool {
  sets.all_distinct(set => set.name) and sets.flat_map(set => set.tiles).all_distinct(tile => tile)
}

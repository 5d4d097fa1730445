test "tiles are numbered from 1, straight through the sets" {
  catalog = parse("\u{feff}terrain: grass dirt  # soft\r\n  water\n\nspare:\nprops: tür\n")
  expect catalog.sets.map(set => set.tiles.size) == [3, 0, 1]
  expect catalog.number_of("grass") == 1
  expect catalog.number_of("tür") == 4
  expect catalog.number_of("soft") is none
  expect catalog.name_of(3) == "water"
  expect catalog.name_of(0) is none and catalog.name_of(5) is none
}

test "each tile goes in the set that was started last" {
  expect parse("v: a w: x: b\nc y: d z:\ne f").sets.map(set => "{set.name}({set.tiles.join(" ")})")
    == ["v(a)", "w()", "x(b c)", "y(d)", "z(e f)"]
}

test "the sets are printed with their numbers, and read back" {
  catalog = parse("letters: a b c d e f g h i spare: props: torch chest")
  text = format(catalog)
  expect text == """
    letters:
      a b c d e f g h  # 1-8
      i  # 9
    spare:
    props:
      torch chest  # 10-11

    """
  expect parse(text).sets == catalog.sets
}

test "a repeated name is refused" {
  expect parse("a: x\nb: y x\nc: z") fails Mistake {
    line: 2,
    message: "there's already a tile named x",
  }

  expect parse("a: x\n\na: y") fails Mistake { line: 3, message: "there's already a set named a" }
}

test "a tile needs a set, and a name that no cell could be confused with" {
  expect parse("grass") fails Mistake { line: 1, .. }
  word = each("7up", ".", "-1", "a:h", ":", "a/b", "a\u{202e}b", "a\u{1b}")
  expect parse("terrain:\n{word}") fails Mistake { line: 2, .. }
}

test "a space or a colon from another keyboard doesn't shift the tiles' numbers" {
  line = each("grass\u{a0}dirt", "grass\u{3000}dirt", "grass \u{200b} dirt", "props\u{ff1a} torch")
  expect parse("terrain:\n{line}") fails Mistake { line: 2, .. }
}

test "a character that only looks like a space before a comment is given by its code" {
  expect parse("walls: wall\u{a0}# stone") fails Mistake {
    line: 1,
    message: "`wall\u{a0}#` has a `#` in it, after U+00A0: put a space before a comment",
  }
}

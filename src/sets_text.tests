test "tiles are numbered from 1, straight through the sets" {
  catalog = parse("\u{feff}terrain: grass dirt  # soft\r\n  water\n\nspare:\nprops: tür\n")
  expect catalog.sets.map(set => set.tiles.size) == [3, 0, 1]
  expect catalog.number_of("grass") == 1
  expect catalog.number_of("tür") == 4
  expect catalog.number_of("soft") is none
  expect catalog.name_of(3) == "water"
  expect catalog.name_of(0) is none and catalog.name_of(5) is none
}

test "each tile goes in the set that was started last" {
  expect parse("v: a\nw:\nx: b\nc\ny: d\nz:\ne f").sets
      .map(set => "{set.name}({set.tiles.join(" ")})")
    == ["v(a)", "w()", "x(b c)", "y(d)", "z(e f)"]
}

// A line is an optional set's name, some tiles, and then perhaps a slip: a second word with a
// colon.
data LinePlan {
  is_indented: Bool,
  starts_set: Bool,
  tiles: TileCount,
  slip: Slip?,
  has_comment: Bool,
}

type TileCount = Int where 0 <= it <= 3
type Slip = last_word | before_tile | bare_colon

test "a set has the tiles that were listed under it, or the first slip is refused" (
  plans: List<LinePlan>,
) {
  var text = "first:\n", listed: List<(Text, List<Text>)> = [("first", [])], slip_line: Int? = none
  for index, plan in plans {
    var words = List<Text>()
    if plan.starts_set {
      words.push("set{index}:")
      listed.push(("set{index}", []))
    }

    tiles = List.filled_by(plan.tiles, at => "tile{index}_{at}")
    words.extend(tiles)
    listed[listed.size - 1].1.extend(tiles)
    if plan.slip is some(slip) and not words.is_empty() {
      words.push(match slip {
        :last_word => "slip{index}:"
        :before_tile => "slip{index}: stray{index}"
        :bare_colon => ":"
      })

      if slip_line is none { slip_line = index + 2 }
    }

    if plan.has_comment { words.push("# to do: more:") }
    text.add("{if plan.is_indented { " \t" } else { "" }}{words.join(" ")}\n")
  }

  if slip_line is some(line) {
    expect parse(text) fails Mistake { line: (line), .. }
  } else {
    expect parse(text).sets.map(set => (Text(set.name), set.tiles.map(tile => Text(tile))))
      == listed
  }
}

test "the sets are printed with their numbers, and read back" {
  catalog = parse("letters: a b c d e f g h i\nspare:\nprops: torch chest")
  text = format(catalog)
  expect text == """
    letters:
      a b c d e f g h  # 1-8
      i  # 9
    spare:
    props:
      torch chest  # 10-11

    """
  expect parse(text).sets == catalog.sets
}

test "a repeated name is refused" {
  expect parse("a: x\nb: y x\nc: z") fails Mistake {
    line: 2,
    message: "there's already a tile named x",
  }

  expect parse("a: x\n\na: y") fails Mistake { line: 3, message: "there's already a set named a" }
}

test "a tile needs a set, and a name that no cell could be confused with" {
  expect parse("grass") fails Mistake { line: 1, .. }
  word = each("7up", ".", "-1", "a:h", ":", "a/b", "a\u{202e}b", "a\u{1b}")
  expect parse("terrain:\n{word}") fails Mistake { line: 2, .. }
}

test "a space or a colon from another keyboard doesn't shift the tiles' numbers" {
  line = each("grass\u{a0}dirt", "grass\u{3000}dirt", "grass \u{200b} dirt", "props\u{ff1a} torch")
  expect parse("terrain:\n{line}") fails Mistake { line: 2, .. }
}

test "a character that only looks like a space before a comment is given by its code" {
  expect parse("walls: wall\u{a0}# stone") fails Mistake {
    line: 1,
    message: "`wall\u{a0}#` has a `#` in it, after U+00A0: put a space before a comment",
  }
}

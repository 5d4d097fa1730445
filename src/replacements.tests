import ./changes_text
import ./model { Model, Tile }
import ./sets_text

fn parsed(text: Str) -> Replacements {
  Replacements(sets_text.parse("x: a\ny: b"), changes_text.parse_rules(text))
}

// Returns where the chains from p, q and r end, or else "LINE: MESSAGE".
fn result_of(text: Str) -> Text {
  replacements = parsed(text) catch mistake { return "{mistake.line}: {mistake.message}" }
  tiles: List<Name> = ["p", "q", "r"]
  tiles
    .map(tile => match replacements.of(tile) {
      none => "?"
      some(:empty) => "."
      some(:tile(name, orientation)) => name + orientation.turns().map(turn => ":{turn}").join("")
    })
    .join(" ")
}

test "a tile is replaced by a tile of the sets, or by nothing" {
  expect result_of("# nothing") == "? ? ?"
  expect result_of("\u{feff}replace p with b:h:r90  # why\r\n\r\nreplace r with .")
    == "b:d:r180 ? ."
}

test "a chain is followed to its end, whatever the order of its lines" {
  order = each([0, 1, 2], [0, 2, 1], [1, 0, 2], [1, 2, 0], [2, 0, 1], [2, 1, 0])
  turning = ["replace p with q:h", "replace q with r:r90", "replace r with a:v"]
  expect result_of(order.map(at => turning[at]).join("\n")) == "a:r90 a:d a:v"

  emptying = ["replace p with r:h", "replace q with r", "replace r with ."]
  expect result_of(order.map(at => emptying[at]).join("\n")) == ". . ."
}

test "any other kind of change is refused" {
  change = each(
    "add p to x",
    "move a to y",
    "remove p",
    "add-set z",
    "move-set x after y",
    "merge x into y",
    "remove-set x",
    "replace p",
    "replace p by a",
    "replace p with a :h",
  )

  expect result_of("replace q with a\n{change}")
    .starts_with("2: expected `replace TILE with OTHER`")
}

test "a rule's words are read as a change's are" {
  expect result_of("replace p with a#2").starts_with("1: `a#2` has a `#` in it")
  expect result_of("replace p with a:x").starts_with("1: `a:x` has an unknown flip")
  expect result_of("replace p:h with a").starts_with("1: `p:h` isn't a name")
  expect result_of("replace p with .:h").starts_with("1: `.` isn't a name")
}

test "a tile of the sets can't be replaced" {
  expect result_of("replace p with a\nreplace a with {each("b", "a", "p", ".")}")
    == "2: a is in the sets, so it can't be replaced"
}

test "a tile can't be replaced twice, even alike" {
  expect result_of("replace p with a\n\nreplace p with {each("a", "b", ".")}")
    == "3: p is already replaced on line 1"
}

test "a chain that goes wrong is refused at its fault, and not at a line that leads there" {
  expect result_of("replace p with q\nreplace q with x")
    == "2: x is neither in the sets nor replaced"
  expect result_of("replace p with q\nreplace q with {each("q", "q:h")}")
    == "2: replacing q with q makes a loop"
  expect result_of("replace p with q\nreplace q with r:h\nreplace r with q:h")
    == "3: replacing r with q makes a loop"
}

test "every file of up to three lines is refused exactly when one is at fault, and for that line" {
  current = Model { sets: [(:x, [:a])] }
  tiles: List<Tile> = [:a, :b, :c, :d]
  others: List<Tile?> = [none, :a, :b, :c, :d]
  choices = tiles.flat_map(tile => others.map(other => model.Rule { tile, other, flips: [] }))
  rules = [each(choices), each(choices), each(choices)]
  for size in 1..=3 {
    at_fault = current.lines_at_fault(rules[..size])
    text = model.rules_text(rules[..size])
    _ = Replacements(
      sets_text.parse(current.sets_text()),
      changes_text.parse_rules(text),
    ) catch mistake {
      expect at_fault.has(mistake.line)
      continue
    }

    expect at_fault.is_empty()
  }
}

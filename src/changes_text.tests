import ./orientation { Turn }
import ./sets_text

fn outcome_of(changes: Str) -> Outcome { apply(changes, sets_text.parse("x: a b c\ny: d\nz: e f")) }

// Returns the sets on one line, or else "LINE: MESSAGE".
fn result_of(changes: Str) -> Text {
  outcome = outcome_of(changes) catch mistake { return "{mistake.line}: {mistake.message}" }
  outcome.catalog.sets.map(set => "{set.name}({set.tiles.join(" ")})").join(" ")
}

test "tiles are added and moved" {
  expect result_of("# nothing") == "x(a b c) y(d) z(e f)"
  expect result_of("add m n to y") == "x(a b c) y(d m n) z(e f)"
  expect result_of("add m n before a\nadd to after m") == "x(m to n a b c) y(d) z(e f)"
  expect result_of("move a after b") == "x(b a c) y(d) z(e f)"
  expect result_of("move f a before c\nmove d to z") == "x(b f a c) y() z(e d)"
}

test "sets are added, moved and merged" {
  expect result_of("add-set w\nmove b to w") == "x(a c) y(d) z(e f) w(b)"
  expect result_of("move-set x after y") == "y(d) x(a b c) z(e f)"
  expect result_of("move-set z before x") == "z(e f) x(a b c) y(d)"
  expect result_of("merge x into z") == "y(d) z(e f a b c)"
}

test "each tile that leaves is recorded, with its replacement" {
  changes = "remove a\nreplace b with d:h\nreplace c with .\n\nremove-set z"
  expect result_of(changes) == "x() y(d)"
  expect outcome_of(changes).removals == [
    Removal { line: 1, tile: "a", replacement: none },
    Removal { line: 2, tile: "b", replacement: :tile("d", Turn.h.orientation) },
    Removal { line: 3, tile: "c", replacement: :empty },
    Removal { line: 5, tile: "e", replacement: none },
    Removal { line: 5, tile: "f", replacement: none },
  ]
}

test "comments and blank lines are skipped, but counted" {
  changes = "\u{feff}remove a  # b\r\n\r\n# remove c\r\nremove d"
  expect outcome_of(changes).removals.map(removal => removal.line) == [1, 4]
  expect result_of(changes) == "x(b c) y() z(e f)"
}

test "a change has to make sense at its point in the list" {
  expect result_of("remove a\nreplace b with a") == "2: there's no tile named a at this point"
  expect result_of(each("remove q", "move q to x", "add q after q", "replace q with a"))
    == "1: there's no tile named q at this point"
  expect result_of(each("add m to q", "merge q into x", "merge x into q", "remove-set q"))
    == "1: there's no set named q at this point"
  expect result_of("add d to x") == "1: there's already a tile named d"
  expect result_of("add-set y") == "1: there's already a set named y"
}

test "a change can't refer to itself" {
  expect result_of(
    each("remove a a", "move a b before a", "replace a with a", "replace a with a:h")
  ) == "1: a is named twice in this change"
  expect result_of(each("merge x into x", "move-set x after x"))
    == "1: x is named twice in this change"
}

test "a change in the wrong form says what the right one is" {
  expect result_of("merge x y") == "1: expected `merge SET into SET`"
  expect result_of("move-set x to y") == "1: expected `move-set SET before|after SET`"
  expect result_of(each("add to x", "add m into x")).starts_with("1: expected `add TILE... to SET`")
  expect result_of("delete a").starts_with("1: expected add, move, remove")
}

test "a change with a wrong or an extra word isn't made in part" {
  change = each(
    "move a into y",
    "remove",
    "replace a by b",
    "replace a b with c",
    "replace a with b :h",
    "add-set v w",
    "move-set x after y z",
    "merge x from y",
    "merge x into y z",
    "remove-set x y",
  )

  expect result_of(change).starts_with("1: expected `{change.cut(' ').0} ")
}

test "a character that can't be seen in a name is given by its code" {
  expect result_of("add m\u{a0}n to x")
    .starts_with("1: `m\u{a0}n` isn't a name, since it has U+00A0:")
}

test "lines that end with a lone CR aren't run together" {
  changes = each("# For level 2\rremove a\r", "add m to x\radd n to x\r")
  expect apply(changes, sets_text.parse("x: a")) fails Mistake { line: 1, .. }
}

import ./changes_text
import ./layers_text
import ./sets_text

// Rebases one row of cells, in which a, b, c and d are 1 to 4, and returns the row.
fn rebased(row: Str, changes: Str, notation: layers_text.Notation = :names) -> Text {
  before = sets_text.parse("x: a b\ny: c d")
  outcome = changes_text.apply(changes, before) catch e { panic("{e.message}") }
  level = layers_text.parse("size {row.words().count()} 1\nlayer l\nrow {row}", before)
  new_level = Renumbering(before, outcome.catalog, outcome.removals).rewrite_level(level)
  layers_text.format(new_level, outcome.catalog, notation).lines()[3].trim_prefix("row ")
}

test "a set that grows shifts the later sets, and flips are kept" {
  expect rebased("1 2 3 4 0 0x80000003", "add n to x", :numbers) == "1 2 4 5 0 2147483652"
}

test "moving and merging change numbers but not pictures" {
  changes = "move a after b\nmerge x into y"
  expect rebased("a b c d", changes, :numbers) == "4 3 1 2"
  expect rebased("a b:v c:r90 d", changes) == "a b:v c:r90 d"
}

test "a mirrored replacement is combined with each cell's own flips" {
  expect rebased("a a:h a:v a:d a:r90 a:r270 b", "replace a with b:h")
    == "b:h b b:r180 b:r270 b:d:r180 b:d b"
}

test "a replacement's flips are done from left to right" {
  expect rebased("a b", "replace a with c:h:r90\nreplace b with c:r90:h") == "c:d:r180 c:d"
}

test "replacements are followed down a chain" {
  expect rebased("a b", "replace a with b:h\nreplace b with c:r90") == "c:d c:r90"
  expect rebased("a b c d c", "replace a with b:h\nreplace b with .") == ". . c d c"
}

test "a used tile can't be removed, even by way of its replacement" {
  expect rebased("b c", "remove a") == "b c"
  expect rebased("b a:h", "remove a") fails Obstacle.removed(1, "a")
  expect rebased("c", "remove-set y") fails Obstacle.removed(1, "c")
  expect rebased("a", "replace a with b\nremove b") fails Obstacle.removed(2, "b")
}

test "a new tile doesn't take over the cells of a removed one with the same name" {
  expect rebased("a", "remove a\nadd a to x") fails Obstacle.removed(1, "a")
  expect rebased("a b", "replace a with c\nadd a to x\nreplace b with a:v") == "c a:v"
}

test "an unresolved cell stays unresolved" {
  expect rebased("5 9:h 0:v", "add m n to y") == "7 11:h 0:v"
  expect rebased("5", "remove a b c d") == "1"
  expect rebased("536870910", "add m to x") == "536870911"
  expect rebased("536870911", "add m to x") fails Obstacle.number_too_large
}

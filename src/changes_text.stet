// A designer's list of changes, one on each line. README.md gives their forms.

import ./edits { Change, Editor, Place, Removal, Replacement, Side, accounts_for }
import ./intent { is_allowed, leads_to, wanted_removals }
import ./lines { Line, Mistake, all_lines }
import ./replacements { Rule }
import ./sight { all_have_a_picture, pictures_remain }
import ./tiles { Catalog, Name, TileSet }

// What a list of changes comes to: the new sets, and the tiles that were removed on the way.
pub data Outcome { catalog: Catalog, removals: List<Removal> }

// Makes the changes in order. Each one sees the sets as the earlier ones left them.
pub fn apply(text: Str, catalog: Catalog) -> Outcome {
  claim if succeeds {
    all_have_a_picture(catalog.names, result.removals, result.catalog.sets)
  }

  // Every line's change is made, once and in order, and nothing else is.
  claim if succeeds {
    all_lines(text) returns listed and any history: History {
      history.follows(listed, catalog.sets, result.catalog.sets, result.removals)
    }
  }

  lines = all_lines(text)
  var editor = Editor(catalog), last_line = 1
  spec var history = History { snapshots: [snapshot_of(editor)] }
  for index, line in lines {
    // However far the list has got, each old tile's cells lead to a tile that's there, or to none.
    invariant all_have_a_picture(catalog.names, editor.removals, editor.sets)
    invariant history.follows(lines[..index], catalog.sets, editor.sets, editor.removals)

    last_line = line.number
    spec before = editor
    make_change(edit editor, line)
    spec history = History { snapshots: history.snapshots + [snapshot_of(editor)] }
    proof pictures_remain(catalog.names, before.removals, editor.removals, before.sets, editor.sets)
  }

  new_catalog = Catalog(editor.sets) catch problem {
    fail Mistake { line: last_line, message: problem.message() }
  }

  Outcome { catalog: new_catalog, removals: editor.removals }
}

// Makes the change that one line asks for.
fn make_change(edit editor: Editor, line: Line) {
  proved require editor.is_sound()
  claim succeeds == (parse_change(line) returns asked and is_allowed(asked, old editor.sets))
  claim if succeeds { is_step(line, snapshot_of(old editor), snapshot_of(editor)) }

  claim if succeeds { editor.is_sound() }
  claim if succeeds {
    accounts_for(editor.removals[(old editor.removals).size..], old editor.sets, editor.sets)
  }

  change = parse_change(line)
  editor.apply(change, line.number) catch problem { fail line.mistake(problem.message()) }
}

// Reads a sync's replacements, which are written as a list that has only `replace` changes.
pub fn parse_rules(text: Str) -> List<Rule> {
  all_lines(text).map(line => {
    ["replace", tile, "with", other] =
      line.words else fail line.mistake("expected {form_of("replace")}")
    Rule { line: line.number, tile: line.name(tile), replacement: parse_replacement(line, other) }
  })
}

fn parse_change(line: Line) -> Change {
  match line.words {
    ["add", _, _, _, ..] => :add(tiles_before_place(line), parse_place(line))
    ["move", _, _, _, ..] => :move(tiles_before_place(line), parse_place(line))
    ["remove", _, ..] => :remove(parse_names(line, line.words[1..]))
    ["replace", tile, "with", other] => :replace(line.name(tile), parse_replacement(line, other))
    ["add-set", set] => :add_set(line.name(set))
    ["move-set", set, side, other] => {
      :move_set(line.name(set), parse_side(line, side), line.name(other))
    }
    ["merge", from, "into", into] => :merge(line.name(from), line.name(into))
    ["remove-set", set] => :remove_set(line.name(set))
    else => fail wrong_form(line)
  }
}

fn wrong_form(line: Line) -> Mistake { line.mistake("expected {form_of(line.words[0])}") }

table form_of(first_word: Str) -> Str {
  "add"        => "`add TILE... to SET` or `add TILE... before|after TILE`"
  "move"       => "`move TILE... to SET` or `move TILE... before|after TILE`"
  "remove"     => "`remove TILE...`"
  "replace"    => "`replace TILE with OTHER`, `replace TILE with OTHER:FLIP` or `replace TILE with .`"
  "add-set"    => "`add-set SET`"
  "move-set"   => "`move-set SET before|after SET`"
  "merge"      => "`merge SET into SET`"
  "remove-set" => "`remove-set SET`"
  else         => "add, move, remove, replace, add-set, move-set, merge or remove-set"
}

fn parse_names(line: Line, words: [Str]) -> List<Name> { words.map(word => line.name(word)) }

fn tiles_before_place(line: Line) -> List<Name> {
  parse_names(line, line.words[1..line.words.size - 2])
}

// A place is always the last two words, so a tile can be named `to` or `before`.
fn parse_place(line: Line) -> Place {
  keyword = line.words[line.words.size - 2]
  name = line.name(line.words[line.words.size - 1])
  if keyword == "to" { :end_of(name) } else { :beside(parse_side(line, keyword), name) }
}

fn parse_side(line: Line, word: Str) -> Side { Side.from_name(word) else fail wrong_form(line) }

fn parse_replacement(line: Line, word: Str) -> Replacement {
  if word == "." { return :empty }
  (tile, orientation) = line.split_turns(word)
  :tile(line.name(tile), orientation)
}

// ## The terms of the claims

// Where things stand between two lines.
spec data Snapshot { sets: List<TileSet>, removals: List<Removal> }

spec fn snapshot_of(editor: Editor) -> Snapshot {
  Snapshot { sets: editor.sets, removals: editor.removals }
}

spec data History { snapshots: List<Snapshot> }

// Whether each line leads from one snapshot to the next, from `start` to these sets and removals.
spec fn History.follows(
  self,
  lines: [Line],
  start: [TileSet],
  sets: [TileSet],
  removals: [Removal],
) -> Bool {
  @snapshots.size == lines.size + 1
    and @snapshots[0] == Snapshot { sets: start, removals: [] }
    and @snapshots[lines.size] == Snapshot { sets, removals }
    and every index, line in lines { is_step(line, @snapshots[index], @snapshots[index + 1]) }
}

spec fn is_step(line: Line, before: Snapshot, after: Snapshot) -> Bool {
  opaque
  parse_change(line) returns asked
    and is_allowed(asked, before.sets)
    and leads_to(asked, before.sets, after.sets)
    and after.removals == before.removals + wanted_removals(asked, before.sets, line.number)
}

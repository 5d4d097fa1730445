// What the three text formats share: lines of words, with comments from `#` to the end of a line.

import ./orientation { Orientation, Turn, upright }
import ./tiles { Name }

// Something that's wrong in a text file. Lines are numbered from 1.
pub data Mistake { line: Int, message: Text }

pub type Line { pub readonly number: Int, pub readonly words: List<Str> }

// Calls `handle` with each line that has any words.
pub fn each_line<E>(text: Str, handle: fn(Line) fails E) {
  for index, source in without_mark(text).lines() {
    if line_at(index, source) is some(line) { handle(line) }
  }
}

// Returns the same lines all at once, which takes more memory.
pub fn all_lines(text: Str) -> List<Line> {
  var found = List<Line>()
  for index, source in without_mark(text).lines() {
    if line_at(index, source) is some(line) { found.push(line) }
  }

  found
}

fn without_mark(text: Str) -> Str { text.trim_prefix("\u{feff}") }

fn line_at(index: Int, source: Str) -> Line? {
  words = source.cut('#').0.words().list()
  if words.is_empty() { none } else { Line { number: index + 1, words } }
}

pub fn Line.mistake(self, message: Str) -> Mistake { Mistake { line: @number, message } }

pub fn Line.name(self, word: Str) -> Name {
  Name.of(word) else fail @mistake(
    "`{word}` isn't a name: use letters, digits, `_`, `-` and `.`, and start with a letter or `_`"
  )
}

// Splits a word such as `ramp:h:r90` into its tile and its turns, which are done from left to
// right.
pub fn Line.split_turns(self, word: Str) -> (Str, Orientation) {
  (tile, some(turn_names)) = word.cut(':') else return (word, upright)
  var orientation = upright
  for name in turn_names.split(':') {
    turn = Turn.from_name(name)
      else fail @mistake("`{word}` has an unknown flip: use h, v, d, r90, r180 or r270")
    orientation = orientation.then(turn.orientation)
  }

  (tile, orientation)
}

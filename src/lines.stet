// What the three text formats share: lines of words. A word that starts with `#` begins a comment,
// which runs to the end of its line.

import unicode
import ./orientation { Orientation, Turn, upright }
import ./tiles { Name }

// Something that's wrong in a text file. Lines are numbered from 1.
pub data Mistake { line: Int, message: Text }

pub type Line { pub readonly number: Int, pub readonly words: List<Str> }

// Calls `handle` with each line that has any words.
pub fn each_line<E>(text: Str, handle: fn(Line) fails E) {
  for index, source in without_mark(text).lines() {
    if line_at(index, source) is some(line) { handle(line) }
  }
}

// Returns the same lines all at once, which takes more memory.
pub fn all_lines(text: Str) -> List<Line> {
  var found = List<Line>()
  for index, source in without_mark(text).lines() {
    if line_at(index, source) is some(line) { found.push(line) }
  }

  found
}

fn without_mark(text: Str) -> Str { text.trim_prefix("\u{feff}") }

fn line_at(index: Int, source: Str) -> Line? {
  claim if succeeds {
    if result is some(line) { is_read_whole(source, line.words) } else { is_read_whole(source, []) }
  }

  // Some editors start a new line here and others don't, so either reading could be the wrong one.
  for char in source.trim().chars {
    if char is '\r' | '\u{b}' | '\u{c}' | '\u{85}' | '\u{2028}' | '\u{2029}' {
      message =
        "there's a line break ({code_of(char)}) inside this line: end lines with LF or CR LF"
      fail Mistake { line: index + 1, message }
    }
  }

  var words = source.words().list()
  if words.find_where(word => word.has('#')) is some(at) {
    if not words[at].starts_with("#") {
      fail Mistake { line: index + 1, message: stray_hash_message(words[at]) }
    }

    words.truncate(at)
  }

  if words.is_empty() { none } else { Line { number: index + 1, words } }
}

fn stray_hash_message(word: Str) -> Text {
  // After a no-break space or the like, it looks as if there's a space already.
  hint = match word.cut('#').0.char_list().last() {
    some(char) if Int(char) >= 128 => ", after {code_of(char)}"
    else => ""
  }

  "`{word}` has a `#` in it{hint}: put a space before a comment"
}

pub fn Line.mistake(self, message: Str) -> Mistake { Mistake { line: @number, message } }

// This allows less than a level file does, because a no-break space or a full-width colon that was
// taken as part of a name would shift the number of every later tile.
pub fn Line.name(self, word: Str) -> Name {
  for index, char in word.char_list() {
    if Int(char) >= 128 and not is_name_char(char, is_first: index == 0) {
      fail @mistake("`{word}` isn't a name, since it has {code_of(char)}: {name_rule}")
    }
  }

  Name.of(word) else fail @mistake("`{word}` isn't a name: {name_rule}")
}

const name_rule = "use letters, digits, `_`, `-` and `.`, and start with a letter or `_`"

// Whether a character is a letter of any script, or a digit or an accent after the first character.
fn is_name_char(char: Char, is_first: Bool) -> Bool {
  if unicode.is_default_ignorable(char) { return false }
  match unicode.category(char) {
    :decimal_number | :letter_number => not is_first
    :nonspacing_mark | :spacing_mark | :enclosing_mark => not is_first
    else => unicode.is_letter(char)
  }
}

// Names a character that may be invisible, or look like another.
fn code_of(char: Char) -> Text { "U+{Int(char).hex(4).upper_ascii()}" }

// Splits a word such as `ramp:h:r90` into its tile and its turns, which are done from left to
// right.
pub fn Line.split_turns(self, word: Str) -> (Str, Orientation) {
  (tile, some(turn_names)) = word.cut(':') else return (word, upright)
  var orientation = upright
  for name in turn_names.split(':') {
    turn = Turn.from_name(name)
      else fail @mistake("`{word}` has an unknown flip: use h, v, d, r90, r180 or r270")
    orientation = orientation.then(turn.orientation)
  }

  (tile, orientation)
}

// ## The terms of the claims

// Whether these are the line's words, each of them whole, as far as the first that starts with `#`.
spec fn is_read_whole(source: Str, words: [Str]) -> Bool {
  written = source.bytes.word_list()
  words.size <= written.size
    and (every at, word in words { word.bytes == written[at] and not word.has('#') })
    and (words.size == written.size or written[words.size].starts_with("#"))
}

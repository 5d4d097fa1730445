import unicode

// Every character that has a Unicode property, such as `White_Space`.
fn chars_with(property: Str) -> List<Char> {
  bounds = unicode.property_ranges(property) else panic("there's no such property")
  var chars = List<Char>()
  for range in bounds.chunks(2) {
    for code in range[0]..=range[1] {
      if Char.of(u32(code)) is some(char) { chars.push(char) }
    }
  }

  chars
}

fn is_taken_as_name(word: Str) -> Bool {
  _ = Line { number: 1, words: [] }.name(word) catch _ { return false }
  true
}

test "nothing that a designer could take for a gap or for punctuation is part of a name" {
  chars = chars_with(each("White_Space", "Default_Ignorable_Code_Point", "P", "S", "Cc", "Cf"))
  expect chars.first_where(char => is_taken_as_name("a{char}b") != (char is '_' | '-' | '.'))
    is none
  expect chars.first_where(char => is_taken_as_name("{char}b") != (char == '_')) is none
}

fn visible_chars_with(property: Str) -> List<Char> {
  chars_with(property).filter(char => not unicode.is_default_ignorable(char))
}

test "a name can have the letters of any script" {
  expect visible_chars_with("L").first_where(char => not is_taken_as_name("{char}{char}")) is none
}

test "a name can have the digits and accents of any script, but can't start with one" {
  chars = visible_chars_with(each("Nd", "Nl", "M"))
  expect chars.first_where(char => not is_taken_as_name("a{char}")) is none
  expect chars.first_where(char => is_taken_as_name("{char}a")) is none
}

// What Unicode counts as the end of a line, and what else a file is made of.
table Piece           | text: Str {
  word                | "a"
  space               | " "
  comment             | "#"
  lf                  | "\n"
  cr                  | "\r"
  vertical_tab        | "\u{b}"
  form_feed           | "\u{c}"
  next_line           | "\u{85}"
  line_separator      | "\u{2028}"
  paragraph_separator | "\u{2029}"
}

// The lines that have words, as someone sees them whose editor ends a line at each of `ends`.
fn lines_seen(pieces: [Piece], ends: [Piece]) -> List<Text> {
  var seen = List<Text>(), line = "", is_comment = false
  for piece in pieces + [Piece.lf] {
    if ends.has(piece) {
      if not line.is_blank() { seen.push(line.words().list().join(" ")) }
      line.clear()
      is_comment = false
    } else if piece is :comment {
      is_comment = true
    } else if not is_comment {
      line.add(if piece is :word { "a" } else { " " })
    }
  }

  seen
}

// The first line whose first `#` comes straight after a character that isn't white space, and the
// word that it's in.
fn first_stray_hash(text: Str) -> (Int, Text)? {
  for index, line in text.lines() {
    hash = line.find('#') else continue
    var start = hash, end = hash
    while start > 0 and not line[start - 1].is_space() { start -= 1 }
    while end < line.size and not line[end].is_space() { end += 1 }
    if start < hash { return (index + 1, copy line[start..end]) }
  }

  none
}

fn names_in(line: Line) -> Text { line.words.map(word => line.name(word)).join(" ") }

test "a text is read as every editor shows it, or else it's refused" (pieces: List<Piece>) {
  text = pieces.map(piece => copy piece.text).join("")
  var handled = List<Text>()
  listed = {
    each_line(text, line => handled.push(names_in(line)))
    all_lines(text).map(line => names_in(line))
  } catch _ {
    // Text with only LF and CR LF, and no `#` in a word, is never refused.
    expect first_stray_hash(text) is not none
      or text.replace("\r\n", "\n").chars.any(char => char is not 'a' | ' ' | '#' | '\n')
    return
  }

  expect handled == listed
  expect listed == lines_seen(pieces, [:lf])
  expect listed
    == lines_seen(pieces, Piece.all.filter(piece => piece is not :word | :space | :comment))
}

// What may stand on either side of a `#` in the three formats.
table Fragment | text: Str {
  hash         | "#"
  name         | "wall"
  number       | "2"
  colon        | ":"
  dot          | "."
  space        | " "
  tab          | "\t"
  lf           | "\n"
  cr_lf        | "\r\n"
}

test "a text is refused exactly when a line's first `#` is inside a word" (
  fragments: List<Fragment>,
  has_mark: Bool,
) {
  var text = if has_mark { "\u{feff}" } else { "" }
  for fragment in fragments { text.add(fragment.text) }
  if first_stray_hash(text) is some((line, word)) {
    mistake = Mistake { line, message: "`{word}` has a `#` in it: put a space before a comment" }
    expect mistakes_in(text) == [mistake, mistake]
  } else {
    expect mistakes_in(text).is_empty()
  }
}

// What each of the two readers objects to.
fn mistakes_in(text: Str) -> List<Mistake> {
  var mistakes = List<Mistake>()
  each_line(text, _ => {}) catch mistake { mistakes.push(mistake) }
  _ = all_lines(text) catch mistake { mistakes.push(mistake) }
  mistakes
}

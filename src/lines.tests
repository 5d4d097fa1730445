import unicode

// Every character that has a Unicode property, such as `White_Space`.
fn chars_with(property: Str) -> List<Char> {
  bounds = unicode.property_ranges(property) else panic("there's no such property")
  var chars = List<Char>()
  for range in bounds.chunks(2) {
    for code in range[0]..=range[1] {
      if Char.of(u32(code)) is some(char) { chars.push(char) }
    }
  }

  chars
}

fn is_taken_as_name(word: Str) -> Bool {
  _ = Line { number: 1, words: [] }.name(word) catch _ { return false }
  true
}

test "nothing that a designer could take for a gap or for punctuation is part of a name" {
  chars = chars_with(each("White_Space", "Default_Ignorable_Code_Point", "P", "S", "Cc", "Cf"))
  expect chars.first_where(char => is_taken_as_name("a{char}b") != (char is '_' | '-' | '.'))
    is none
  expect chars.first_where(char => is_taken_as_name("{char}b") != (char == '_')) is none
}

fn visible_chars_with(property: Str) -> List<Char> {
  chars_with(property).filter(char => not unicode.is_default_ignorable(char))
}

test "a name can have the letters of any script" {
  expect visible_chars_with("L").first_where(char => not is_taken_as_name("{char}{char}")) is none
}

test "a name can have the digits and accents of any script, but can't start with one" {
  chars = visible_chars_with(each("Nd", "Nl", "M"))
  expect chars.first_where(char => not is_taken_as_name("a{char}")) is none
  expect chars.first_where(char => is_taken_as_name("{char}a")) is none
}

// What Unicode counts as the end of a line, and what else a file is made of.
table Piece           | text: Str {
  word                | "a"
  space               | " "
  comment             | "#"
  lf                  | "\n"
  cr                  | "\r"
  vertical_tab        | "\u{b}"
  form_feed           | "\u{c}"
  next_line           | "\u{85}"
  line_separator      | "\u{2028}"
  paragraph_separator | "\u{2029}"
}

// The lines that have words, as someone sees them whose editor ends a line at each of `ends`.
fn lines_seen(pieces: [Piece], ends: [Piece]) -> List<Text> {
  var seen = List<Text>(), line = "", is_comment = false
  for piece in pieces + [Piece.lf] {
    if ends.has(piece) {
      if not line.is_blank() { seen.push(line.words().list().join(" ")) }
      line.clear()
      is_comment = false
    } else if piece is :comment {
      is_comment = true
    } else if not is_comment {
      line.add(if piece is :word { "a" } else { " " })
    }
  }

  seen
}

fn names_in(line: Line) -> Text { line.words.map(word => line.name(word)).join(" ") }

test "a text is read as every editor shows it, or else it's refused" (pieces: List<Piece>) {
  text = pieces.map(piece => copy piece.text).join("")
  var handled = List<Text>()
  listed = {
    each_line(text, line => handled.push(names_in(line)))
    all_lines(text).map(line => names_in(line))
  } catch _ {
    // Text with only LF and CR LF is never refused.
    expect text.replace("\r\n", "\n").chars.any(char => char is not 'a' | ' ' | '#' | '\n')
    return
  }

  expect handled == listed
  expect listed == lines_seen(pieces, [:lf])
  expect listed
    == lines_seen(pieces, Piece.all.filter(piece => piece is not :word | :space | :comment))
}

import unicode

// Every character that has a Unicode property, such as `White_Space`.
fn chars_with(property: Str) -> List<Char> {
  bounds = unicode.property_ranges(property) else panic("there's no such property")
  var chars = List<Char>()
  for range in bounds.chunks(2) {
    for code in range[0]..=range[1] {
      if Char.of(u32(code)) is some(char) { chars.push(char) }
    }
  }

  chars
}

fn is_taken_as_name(word: Str) -> Bool {
  _ = Line { number: 1, words: [] }.name(word) catch _ { return false }
  true
}

test "nothing that a designer could take for a gap or for punctuation is part of a name" {
  chars = chars_with(each("White_Space", "Default_Ignorable_Code_Point", "P", "S", "Cc", "Cf"))
  expect chars.first_where(char => is_taken_as_name("a{char}b") != (char is '_' | '-' | '.'))
    is none
  expect chars.first_where(char => is_taken_as_name("{char}b") != (char == '_')) is none
}

fn visible_chars_with(property: Str) -> List<Char> {
  chars_with(property).filter(char => not unicode.is_default_ignorable(char))
}

test "a name can have the letters of any script" {
  expect visible_chars_with("L").first_where(char => not is_taken_as_name("{char}{char}")) is none
}

test "a name can have the digits and accents of any script, but can't start with one" {
  chars = visible_chars_with(each("Nd", "Nl", "M"))
  expect chars.first_where(char => not is_taken_as_name("a{char}")) is none
  expect chars.first_where(char => is_taken_as_name("{char}a")) is none
}

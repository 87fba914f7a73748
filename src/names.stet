// What people write on bags and in the records. Each has one spelling, so that two can be compared.
import unicode

// A layer's context number.
pub type Number = Int where 1 <= it <= 999_999_999

// The name of a trench or a box. It's trimmed and kept in capitals, so " b2" and "B2" are one box.
pub type Name { spelling: Text }
pub Name is Equal

pub Name is Shown {
  fn text(self) -> Text { @spelling }
}

pub Name is FromText {
  misfit = "must be a name of 1 to 60 printable characters"

  fn read(text: Str) -> Name? {
    spelling = unicode.upper(unicode.name_key(text))
    if not (1 <= spelling.char_count() <= 60) { return none }
    if spelling.char_list().any(c => c.is_unsafe_to_print()) { return none }
    Name { spelling }
  }
}

test "a name has one spelling" {
  expect Name.read(" b2\t")?.spelling == "B2"
  expect Name.read("tome\u{301}") == Name.read("TOMÉ")
  expect Name.read(each("", "  ", "a\nb", "a\u{0}")) is none
  expect Name.read("a".repeat(60)) is not none and Name.read("a".repeat(61)) is none
}

test "a stored name reads back as itself" (text: Text) {
  if Name.read(text) is some(name) { expect Name.read(name.spelling) == name }
}

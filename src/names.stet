// What people write on bags and in the records. Each has one spelling, so that two can be compared.
import json { Json }
import sql { Row }
import unicode

// A layer's context number.
pub type Number = Int where 1 <= it <= 999_999_999

// This tells apart the finds that have one context number.
pub type Item = Int where it >= 1

// What's written on a bag, a sample or a drawing: "105", or "105/3" if it has an item number.
pub data Label { number: Number, item: Item? }

pub Label is Shown {
  fn text(self) -> Text {
    if @item is some(item) { "{@number}/{item}" } else { "{@number}" }
  }
}

pub Label is FromText {
  misfit = "must be a label such as 105 or 105/3"

  fn read(text: Str) -> Label? {
    (number_digits, rest) = text.cut('/')
    number = try Number.of(try number_digits.parse_digits(10))
    item_digits = rest else return Label { number, item: none }
    Label { number, item: try Item.of(try item_digits.parse_digits(10)) }
  }
}

// The item numbers above these are left for new labels, so that there's always a next one.
pub type FirstLabel = Label where (it.item else 1) <= 999_999_999, "has too large an item number"

pub type Kind = bag | sample | drawing
pub Kind is Json
pub Kind is Row

// The name of a trench or a box. It's kept in capitals, with single spaces and nothing invisible,
// so " box  2" and "BOX 2" are one box.
pub type Name { spelling: Text }
pub Name is Equal

pub Name is Shown {
  fn text(self) -> Text { @spelling }
}

pub Name is FromText {
  misfit = "must be a name of 1 to 60 printable characters"

  fn read(text: Str) -> Name? {
    var visible = ""
    for c in unicode.trim(text).chars {
      if c.is_unsafe_to_print() { return none }
      if not unicode.is_default_ignorable(c) { visible.push_char(c) }
    }

    in_capitals(unicode.words(visible).join(" "))
  }

  // A stored name keeps its spaces and invisible characters, since the database compares those too.
  fn read_saved(text: Str) -> Name? { in_capitals(text) }
}

fn in_capitals(text: Str) -> Name? {
  spelling = unicode.nfc(unicode.upper(unicode.name_key(text)))
  if not (1 <= spelling.char_count() <= 60) { return none }
  if spelling.char_list().any(c => c.is_unsafe_to_print()) { return none }
  Name { spelling }
}

expect Label.read("0105/03") == Label { number: 105, item: 3 }
expect Label.read(each("", "0", "105/", "/3", "105/0", "105/3/1", "-1", "1000000000", "A5")) is none

test "a label reads back as itself" (label: Label) { expect Label.read("{label}") == label }

test "a name has one spelling" {
  expect Name.read(" b2\t")?.spelling == "B2"
  expect Name.read("tome\u{301}") == Name.read("TOMÉ")
  expect Name.read(each("", "  ", "a\nb", "a\u{0}")) is none
  expect Name.read("a".repeat(60)) is not none and Name.read("a".repeat(61)) is none
}

test "a stored name reads back as itself" (text: Text) {
  if Name.read(text) is some(name) { expect Name.read(name.spelling) == name }
}

test "so does one with any letter that has a case, or any accent" {
  for code in 0..0x2200 {
    letter = Char.of(u32(code)) else continue
    for text in ["{letter}", "a{letter}", "{letter}\u{301}"] {
      if Name.read(text) is some(name) { expect Name.read(name.spelling) == name }
    }
  }
}

test "no character that can't be seen makes a name, or tells two apart" {
  for code in 0..=0x10ffff {
    mark = Char.of(u32(code)) else continue
    if not (mark.is_space() or unicode.is_default_ignorable(mark)) { continue }

    expect Name.read("{mark}") is none
    inside = if mark.is_space() { "Tomé{mark}7" } else { "Tome{mark}\u{301} 7" }
    for text in ["{mark}Tomé 7", "Tomé 7 {mark}", "Tomé {mark} 7", inside] {
      spelling = Name.read(text)?.spelling
      expect spelling == "TOMÉ 7" or (spelling is none and mark.is_unsafe_to_print())
    }
  }

  expect Name.read("B 17") != Name.read("B1 7")
}

// Decides whether a find needs a new label, and which. This reads no data of its own, so that it
// can be proved.
import ./names { Item, Label, Number }

// The item numbers that are used up. A new label goes after the last, and never fills a gap, since
// a gap is likely to be a bag that hasn't been registered yet.
pub type Series { last_items: Map<Number, Item> = Map() }

pub fn Series.new() -> Series { Series {} }

pub spec fn Series.has_used(self, label: Label) -> Bool {
  label.item is some(item) and item <= (@last_items.get(label.number) else 0)
}

// Uses up this label, and those before it that have its context number.
pub fn Series.use_through(edit self, last: Label) {
  claim every label: Label {
    @has_used(label) == ((old self).has_used(label) or is_at_or_before(label, last))
  }

  item = last.item else return
  @last_items[last.number] = max(item, @last_items.get(last.number) else 0)
}

spec fn is_at_or_before(label: Label, last: Label) -> Bool {
  label.number == last.number and label.item is some(item) and item <= (last.item else 0)
}

fn Series.issue(edit self, number: Number) -> Label {
  item = (@last_items.get(number) else 0) + 1
  @last_items[number] = item
  Label { number, item }
}

// A label that this service issued is spoiled if a bag turns up that already had it.
pub data Marking {
  written: Label,
  is_written_spoiled: Bool,
  waiting: Label?,  // The new label that it was last told to get, and hasn't yet.
  is_waiting_spoiled: Bool,
}

// Returns the label that a find should be given, or none if it should be left alone. `correct` is
// none for a find that isn't placed.
pub fn new_label(marking: Marking, correct: Number?, edit series: Series) -> Label? {
  // A find gets a new label exactly when it's placed, and the one that it has won't do.
  claim (result is not none)
    == (correct is some(number)
      and (marking.written.number != number or marking.is_written_spoiled))
  claim if result is some(label) { some(label.number) == correct }

  // Nobody is told to write a label that's in use. It's the one that was set aside for this find,
  // or else one that had never been used, and that now can't go to the next find.
  claim if result is some(label) {
    (marking.waiting == some(label) and not marking.is_waiting_spoiled)
      or (not (old series).has_used(label) and series.has_used(label))
  }

  claim every label: Label {
    if (old series).has_used(label) { series.has_used(label) }
  }

  // A list that has been printed stays good for as long as it can.
  claim if result is not none and marking.waiting is some(label) {
    if some(label.number) == correct and not marking.is_waiting_spoiled { result == some(label) }
  }

  number = try correct
  if marking.written.number == number and not marking.is_written_spoiled { return none }

  if marking.waiting is some(label) and label.number == number and not marking.is_waiting_spoiled {
    return label
  }

  series.issue(number)
}

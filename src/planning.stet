// Decides which finds need a new label, and which label each gets. This reads no data of its own,
// so that it can be proved.
import ./access { FindId }
import ./names { Item, Label, Number }

// What the register has for one find.
pub data Marking {
  id: FindId,
  first: Label,      // What it had on it when it was registered.
  written: Label,    // What it has on it now.
  is_stray: Bool,    // That label is neither its first nor one that was issued to it.
  waiting: Label?,   // The new label that it was last told to get, and hasn't yet.
  correct: Number?,  // This is none if it isn't placed.
  // Labels that were called off before anyone confirmed them, in the order that they were issued.
  // Only those with the correct number are needed.
  withdrawn: List<Label> = [],
}

// How a label comes to be on record for several finds.
pub type Sharing =
  | registered  // A find came with it. That spoils it for every find that got it later.
  | later       // They all got it later. That spoils it, except where it's both issued and written.

// The labels that are on record for several finds.
pub type Shared = Map<Label, Sharing>

pub type Plan =
  | leave
  | keep_waiting(Label)
  | give_back(Label)   // This was withdrawn from it.
  | keep_item(Label)   // This has its written item number, and is still to be issued.
  | give_next(Number)  // next_labels says which label that is.

// The label that the find is to wait for, if that's known yet.
pub fn Plan.label(self) -> Label? {
  claim every label: Label { (result == some(label)) == gives(self, label) }

  match self {
    :keep_waiting(label) | :give_back(label) | :keep_item(label) => label
    :leave | :give_next(_) => none
  }
}

// Returns what to do with each find. `recorded` needs to have each find's label_to_keep, if that's
// on record for any find.
pub fn plans(finds: [Marking], recorded: [Label], shared: Shared) -> List<Plan> {
  claim result.size == finds.size

  // A find gets a new label exactly when it's placed, and the one that it has won't do.
  claim every at, find in finds { (result[at] != :leave) == is_due(find, shared) }
  claim every at, find in finds {
    match result[at] {
      :leave => true
      :keep_waiting(label) | :give_back(label) | :keep_item(label) => {
        some(label.number) == find.correct
      }
      :give_next(number) => some(number) == find.correct
    }
  }

  // A list that has been printed stays good for as long as it can.
  claim every at, find in finds {
    if is_due(find, shared) and can_wait(find, shared) {
      result[at] is :keep_waiting(label) and some(label) == find.waiting
    }
  }

  // Failing that, it's good again once a slip is put right.
  claim every at, find in finds {
    if is_due(find, shared) and not can_wait(find, shared) {
      every index, label in find.withdrawn {
        if is_last_good(find, index, shared) { result[at] == :give_back(label) }
      }
    }
  }

  // Any other new label keeps the written item number if it can, and is otherwise the next.
  claim every at, find in finds {
    if is_due(find, shared)
        and not can_wait(find, shared)
        and not find.withdrawn.any(label => is_good(label, find, shared)) {
      if can_keep(find, recorded, shared, result[..at]) {
        result[at] is :keep_item(label) and label.item == find.written.item
      } else {
        result[at] is :give_next(_)
      }
    }
  }

  // Nobody is told to write a label that another bag came with, or may have on it.
  claim every plan in result {
    if plan.label() is some(label) { not shared.has(label) }
  }

  // A label that's on record only goes to the find that it was issued to.
  claim every at, find in finds {
    if result[at].label() is some(label) and recorded.has(label) { was_issued_to(find, label) }
  }

  // Two finds never get the same label, unless it had already been issued to the later one.
  claim every at, find in finds {
    if result[at].label() is some(label) and is_given(label, result[..at]) {
      was_issued_to(find, label)
    }
  }

  var taken = Set.of(recorded), planned = List<Plan>()
  for done, find in finds {
    invariant planned.size == done
    invariant every label: Label {
      taken.has(label) == (recorded.has(label) or is_given(label, planned))
    }

    plan = plan_for(find, shared, taken)
    if plan.label() is some(label) { taken.add(label) }
    planned.push(plan)
  }

  planned
}

spec fn gives(plan: Plan, label: Label) -> Bool {
  plan == :keep_waiting(label) or plan == :give_back(label) or plan == :keep_item(label)
}

spec fn is_given(label: Label, plans: [Plan]) -> Bool {
  plans.has(:keep_waiting(label)) or plans.has(:give_back(label)) or plans.has(:keep_item(label))
}

spec fn is_due(find: Marking, shared: Shared) -> Bool {
  find.correct is some(number)
    and (find.written.number != number
      or (find.written != find.first
        and not find.is_stray
        and shared.get(find.written) is some(:registered))
      or (find.is_stray and find.written.item is not none and shared.has(find.written)))
}

spec fn can_wait(find: Marking, shared: Shared) -> Bool {
  find.waiting is some(label) and is_good(label, find, shared)
}

spec fn is_good(label: Label, find: Marking, shared: Shared) -> Bool {
  some(label.number) == find.correct and not shared.has(label)
}

spec fn is_last_good(find: Marking, index: Int, shared: Shared) -> Bool {
  every at, label in find.withdrawn {
    if at >= index { is_good(label, find, shared) == (at == index) }
  }
}

spec fn was_issued_to(find: Marking, label: Label) -> Bool {
  some(label) == find.waiting or find.withdrawn.has(label)
}

spec fn can_keep(find: Marking, recorded: [Label], shared: Shared, earlier: [Plan]) -> Bool {
  number = find.correct else return false
  label = Label { number, item: find.written.item }
  find.written.number != number
    and find.written.item is not none
    and not recorded.has(label)
    and not shared.has(label)
    and not is_given(label, earlier)
}

fn plan_for(find: Marking, shared: Shared, taken: Set<Label>) -> Plan {
  number = find.correct else return :leave
  if not find.needs_label(shared.get(find.written)) { return :leave }

  if find.waiting is some(label) and will_do(label, number, shared) { return :keep_waiting(label) }

  if find.withdrawn.last_where(own => will_do(own, number, shared)) is some(label) {
    return :give_back(label)
  }

  if find.label_to_keep() is some(label)
      and will_do(label, number, shared)
      and not taken.has(label) {
    return :keep_item(label)
  }

  :give_next(number)
}

fn will_do(new: Label, correct: Number, shared: Shared) -> Bool {
  new.number == correct and not shared.has(new)
}

// `sharing` is its written label's, or none if no other find has that on record.
fn Marking.needs_label(self, sharing: Sharing?) -> Bool {
  number = @correct else return false
  if @written.number != number { return true }
  if @is_stray { return @written.item is not none and sharing is not none }
  @written != @first and sharing is some(:registered)
}

// Whether it would need a label at the worst. If not, nothing else has to be loaded for it.
pub fn Marking.may_need_label(self) -> Bool {
  claim every shared: Shared {
    if is_due(self, shared) { result }
  }

  @needs_label(:registered)
}

// Its written label with the context number put right, if that's wrong and it has an item number.
pub fn Marking.label_to_keep(self) -> Label? {
  number = try @correct
  if @written.number == number { return none }
  Label { number, item: try @written.item }
}

// Returns a new label for each of these context numbers. Of the labels that are on record,
// `recorded` only needs the highest with each number.
pub fn next_labels(numbers: [Number], recorded: [Label]) -> List<Label> {
  claim result.size == numbers.size
  claim every at, number in numbers { result[at].number == number }

  // Each is the next after the highest that's on record or has just been given.
  claim every at, label in result { is_next(label, recorded, result[..at]) }

  // None is on record already, and no two are alike.
  claim every at, label in result { not recorded.has(label) and not result[..at].has(label) }

  var series = Series.after(recorded), labels = List<Label>()
  for done, number in numbers {
    invariant labels.size == done
    invariant every other: Number { series.last(other) == last_item(other, recorded, labels) }

    label = Label { number, item: series.last(number) + 1 }
    series.use_through(label)
    labels.push(label)
  }

  labels
}

spec fn is_next(label: Label, recorded: [Label], given: [Label]) -> Bool {
  label.item is some(item) and item == last_item(label.number, recorded, given) + 1
}

spec fn item_under(number: Number, label: Label) -> Int {
  if label.number == number { label.item else 0 } else { 0 }
}

// The highest item number that any of these labels has with this context number, or else 0.
spec fn last_item(number: Number, recorded: [Label], given: [Label]) -> Int {
  claim result >= 0
  claim every label in recorded { item_under(number, label) <= result }
  claim every label in given { item_under(number, label) <= result }

  if given.size > 0 {
    max(
      item_under(number, given[given.size - 1]),
      last_item(number, recorded, given[..given.size - 1]),
    )
  } else if recorded.size > 0 {
    max(
      item_under(number, recorded[recorded.size - 1]),
      last_item(number, recorded[..recorded.size - 1], given),
    )
  } else {
    0
  }
}

// The item numbers that are used up. A next label goes after the last, and never fills a gap, since
// a gap is likely to be a bag that hasn't been registered yet.
type Series { last_items: Map<Number, Item> = Map() }

fn Series.after(recorded: [Label]) -> Series {
  claim every number: Number { result.last(number) == last_item(number, recorded, []) }

  var series = Series {}
  for label in recorded { series.use_through(label) }

  series
}

fn Series.last(self, number: Number) -> Int { @last_items.get(number) else 0 }

// Uses up this label, and those before it that have its context number.
fn Series.use_through(edit self, label: Label) {
  claim every number: Number {
    @last(number) == max((old self).last(number), item_under(number, label))
  }

  item = label.item else return
  @last_items[label.number] = max(item, @last(label.number))
}

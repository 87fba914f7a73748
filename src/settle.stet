// Brings finds into line with the layers. Each change that can affect a find ends with a call to
// this module, in the same transaction, so nobody sees a correction that's half applied.
//
// This module chooses the finds, and saves what changes. In between, placing.stet says where each
// belongs, and issuing.stet says which label it's to get.
import sql { Row }
import server/db { Tx }
import ./access { FindId, Finds, LayerId }
import ./issuing
import ./names { Label, Name, Number }
import ./placing { Grounds, Place }
import ./planning { Marking }

// A find can also spoil another's label, by having come with the same one.
pub fn after_find_change(edit tx: Tx, id: FindId, first_label: Label) {
  if not can_spoil(first_label) { return settle(edit tx, "id = {id}") }
  settle_with_spoiled(edit tx, [id], "{first_label}")
}

// So can a stray label that has just been recorded.
pub fn after_check(edit tx: Tx, relabeled: [FindId], strays: [Label]) {
  spoiling = strays.filter(label => can_spoil(label))
  settle_with_spoiled(edit tx, relabeled, "any({spoiling})")
}

fn can_spoil(label: Label) -> Bool { label.item is not none }

// Settles these finds, and any that are waiting for a spoiling label or were relabeled with one.
// The fragment is one label or `any` of a list, for the reason that access.any_find gives.
fn settle_with_spoiled(edit tx: Tx, ids: [FindId], spoiling: sql.Fragment<Label>) {
  settle(edit tx, """
    (id = {access.any_find(ids)} or new_label = {spoiling}
      or (written_label = {spoiling} and written_label <> first_label))
    """)
}

// A layer can gain or lose any find from its trench that was labeled with a number that it has had,
// and its corrections reach those that were placed in it by hand.
pub fn after_layer_change(edit tx: Tx, ids: [LayerId], former_trench: Name? = none) {
  numbers =
    tx.all<Number>("select distinct number from {access.numberings()} where layer_id = any({ids})")
  var trenches = trenches_of(edit tx, ids)
  if former_trench is some(trench) { trenches.push_unique(trench) }
  settle(edit tx, """
    ((first_number = any({numbers}) and trench = any({trenches})) or decided_layer_id = any({ids}))
    """)
}

// Calling a number unused, or taking that back, only moves the finds that came with it.
pub fn after_usage_change(edit tx: Tx, ids: [LayerId], number: Number) {
  trenches = trenches_of(edit tx, ids)
  settle(edit tx, "first_number = {number} and trench = any({trenches})")
}

fn trenches_of(edit tx: Tx, ids: [LayerId]) -> List<Name> {
  tx.all<Name>("select distinct trench from {access.layers()} where id = any({ids})")
}

// The columns that this module works out. Only assisting.stet also writes any, to clear them.
data Outcome { id: FindId, place: Place, new_label: Label? }

// A find as it's saved.
data Facts is Row {
  grounds: Grounds,
  place: Place,
  first_label: Label,
  written_label: Label,
  is_stray: Bool,  // This is about the written label.
  new_label: Label?,
}

fn Facts.marking(self, place: Place) -> Marking {
  Marking {
    id: @grounds.id,
    first: @first_label,
    written: @written_label,
    is_stray: @is_stray,
    waiting: @new_label,
    correct: place.correct_number,
  }
}

// A layer may have any number of finds, so only this many are read or saved at once.
const batch_size = 500

// A find that's to get the next label in its series. It isn't saved until it has that.
data Unlabeled { id: FindId, place: Place, number: Number }

fn settle(edit tx: Tx, which: sql.Fragment<Finds>) {
  var after = FindId(0), unlabeled = List<Unlabeled>()
  loop {
    batch = tx.all<Facts>("""
      select *, written_label <> first_label and (
          select label.is_stray from {access.labels()}
          where label.text = find.written_label and label.find_id = find.id) as is_stray
      from {access.finds()} where {which} and id > {after}
      order by id limit {batch_size}
      """)
    last = batch.last() else break
    unlabeled.append(settle_batch(edit tx, batch))
    if batch.size < batch_size { break }
    after = last.grounds.id
  }

  // These come last, since an item number that any batch keeps counts towards the highest.
  for batch in unlabeled.chunks(batch_size) { give_next_labels(edit tx, batch) }
}

// Returns the finds that are left for give_next_labels.
fn settle_batch(edit tx: Tx, batch: [Facts]) -> List<Unlabeled> {
  places = placing.places(edit tx, batch.map(find => find.grounds))
  plans = issuing.plan(edit tx, List.filled_by(batch.size, at => batch[at].marking(places[at])))

  var changed = List<Outcome>(), unlabeled = List<Unlabeled>()
  for at, find in batch {
    (id, place, new_label) = (find.grounds.id, places[at], plans[at].label())
    if plans[at] is :give_next(number) {
      unlabeled.push(Unlabeled { id, place, number })
    } else if place != find.place or new_label != find.new_label {
      changed.push(Outcome { id, place, new_label })
    }
  }

  save(edit tx, changed)
  unlabeled
}

fn give_next_labels(edit tx: Tx, batch: [Unlabeled]) {
  next = issuing.issue_next(edit tx, batch.map(find => find.id), batch.map(find => find.number))
  save(edit tx, List.filled_by(batch.size, at => {
    Outcome { id: batch[at].id, place: batch[at].place, new_label: next[at] }
  }))
}

// This is one statement, because Postgres prepares each of the table's rules again for every one.
fn save(edit tx: Tx, outcomes: [Outcome]) {
  if outcomes.is_empty() { return }

  ids = outcomes.map(outcome => outcome.id)
  tx.execute("""
    update {access.unguarded_finds()} set (layer_id, correct_number, hold_reason, new_label) = (
      select outcome.layer_id, outcome.correct_number, outcome.hold_reason, outcome.new_label
      from unnest(
        {ids}::bigint[],
        {outcomes.map(outcome => outcome.place.layer_id)}::bigint[],
        {outcomes.map(outcome => outcome.place.correct_number)}::bigint[],
        {outcomes.map(outcome => outcome.place.hold_reason)}::text[],
        {outcomes.map(outcome => outcome.new_label)}::text[]
      ) as outcome (id, layer_id, correct_number, hold_reason, new_label)
      where outcome.id = find.id)
    where id = any({ids})
    """)
}

// Brings finds into line with the layers. Each change that can affect a find ends with a call to
// this module, in the same transaction, so nobody sees a correction that's half applied.
import sql { Row }
import server/db { Tx }
import ./access { FindId, Finds, LayerId }
import ./labels { FindLabel }
import ./names { Label, Name, Number }
import ./placing { Grounds, Place }
import ./planning { Marking, Shared, Sharing }

// A find can also spoil another's label, by having come with the same one, if that has an item
// number.
pub fn after_find_change(edit tx: Tx, id: FindId, first_label: Label) {
  if first_label.item is none { return settle(edit tx, "id = {id}") }

  settle(edit tx, """
    (id = {id} or new_label = {first_label}
      or (written_label = {first_label} and written_label <> first_label))
    """)
}

// So can a stray label that has just been recorded.
pub fn after_check(edit tx: Tx, relabeled: [FindId], strays: [Label]) {
  spoiling = strays.filter(label => label.item is not none)
  settle(edit tx, """
    (id = any({relabeled}) or new_label = any({spoiling})
      or (written_label = any({spoiling}) and written_label <> first_label))
    """)
}

// A layer can gain or lose any find from its trench that was labeled with a number that it has had,
// and its corrections reach those that were placed in it by hand.
pub fn after_layer_change(edit tx: Tx, ids: [LayerId], former_trench: Name? = none) {
  numbers =
    tx.all<Number>("select distinct number from {access.numberings()} where layer_id = any({ids})")
  var trenches = trenches_of(edit tx, ids)
  if former_trench is some(trench) { trenches.push_unique(trench) }
  settle(edit tx, """
    ((first_number = any({numbers}) and trench = any({trenches})) or decided_layer_id = any({ids}))
    """)
}

// Calling a number unused, or taking that back, only moves the finds that came with it.
pub fn after_usage_change(edit tx: Tx, ids: [LayerId], number: Number) {
  trenches = trenches_of(edit tx, ids)
  settle(edit tx, "first_number = {number} and trench = any({trenches})")
}

fn trenches_of(edit tx: Tx, ids: [LayerId]) -> List<Name> {
  tx.all<Name>("select distinct trench from {access.layers()} where id = any({ids})")
}

// The columns that this module works out. Only assisting.stet also writes any, to clear them.
data Outcome { id: FindId, place: Place, new_label: Label? }

// A find as it's saved.
data Facts is Row {
  grounds: Grounds,
  place: Place,
  first_label: Label,
  written_label: Label,
  is_stray: Bool,  // This is about the written label.
  new_label: Label?,
}

// A layer may have any number of finds, so only this many are read or saved at once.
const batch_size = 500

// A find that's to get the next label in its series. It isn't saved until it has that.
data Unlabeled { id: FindId, place: Place, number: Number }

fn settle(edit tx: Tx, which: sql.Fragment<Finds>) {
  var after = FindId(0), unlabeled = List<Unlabeled>()
  loop {
    batch = tx.all<Facts>("""
      select *, written_label <> first_label and (
          select label.is_stray from {access.labels()}
          where label.text = find.written_label and label.find_id = find.id) as is_stray
      from {access.finds()} where {which} and id > {after}
      order by id limit {batch_size}
      """)
    last = batch.last() else break
    unlabeled.append(settle_batch(edit tx, batch))
    if batch.size < batch_size { break }
    after = last.grounds.id
  }

  // These come last, since an item number that any batch keeps counts towards the highest.
  for batch in unlabeled.chunks(batch_size) { give_next_labels(edit tx, batch) }
}

// Returns the finds that are left for give_next_labels.
fn settle_batch(edit tx: Tx, batch: [Facts]) -> List<Unlabeled> {
  placed = placing.places(edit tx, batch.map(find => find.grounds))
  markings = markings_of(edit tx, batch, placed)
  recorded = on_record(edit tx, markings.filter_map(marking => marking.label_to_keep()))
  plans = planning.plans(markings, recorded, shared_labels(edit tx, markings))

  var changed = List<Outcome>(), kept = List<FindLabel>(), unlabeled = List<Unlabeled>()
  for at, find in batch {
    outcome = Outcome { id: find.grounds.id, place: placed[at], new_label: plans[at].label() }
    if plans[at] is :keep_item(label) { kept.push(FindLabel { find_id: outcome.id, label }) }
    if plans[at] is :give_next(number) {
      unlabeled.push(Unlabeled { id: outcome.id, place: outcome.place, number })
    } else if outcome.place != find.place or outcome.new_label != find.new_label {
      changed.push(outcome)
    }
  }

  labels.add(edit tx, :issued, kept)
  save(edit tx, changed)
  unlabeled
}

fn give_next_labels(edit tx: Tx, batch: [Unlabeled]) {
  numbers = batch.map(find => find.number)
  next = planning.next_labels(numbers, highest_labels(edit tx, numbers))
  labels.add(edit tx, :issued, List.filled_by(batch.size, at => FindLabel {
    find_id: batch[at].id,
    label: next[at],
  }))

  save(edit tx, List.filled_by(batch.size, at => {
    Outcome { id: batch[at].id, place: batch[at].place, new_label: next[at] }
  }))
}

// This is one statement, because Postgres prepares each of the table's rules again for every one.
fn save(edit tx: Tx, outcomes: [Outcome]) {
  if outcomes.is_empty() { return }

  ids = outcomes.map(outcome => outcome.id)
  tx.execute("""
    update {access.unguarded_finds()} set (layer_id, correct_number, hold_reason, new_label) = (
      select outcome.layer_id, outcome.correct_number, outcome.hold_reason, outcome.new_label
      from unnest(
        {ids}::bigint[],
        {outcomes.map(outcome => outcome.place.layer_id)}::bigint[],
        {outcomes.map(outcome => outcome.place.correct_number)}::bigint[],
        {outcomes.map(outcome => outcome.place.hold_reason)}::text[],
        {outcomes.map(outcome => outcome.new_label)}::text[]
      ) as outcome (id, layer_id, correct_number, hold_reason, new_label)
      where outcome.id = find.id)
    where id = any({ids})
    """)
}

// Returns those of these labels that any find has had, or has been told to get. This stops at the
// first row for each, since any number of finds may have one.
fn on_record(edit tx: Tx, labels: [Label]) -> List<Label> {
  if labels.is_empty() { return [] }

  tx.all<Label>("""
    select found.text from unnest({labels}::text[]) as wanted (text),
      lateral (select text from {access.labels()} where label.text = wanted.text limit 1) found
    """)
}

data SharedLabel is Row {
  text: Label,
  is_registered: Bool,  // One of its finds came with it.
}

// Returns those of these finds' later labels that are also on record for another find.
fn shared_labels(edit tx: Tx, finds: [Marking]) -> Shared {
  wanted = finds.flat_map(find => later_labels(find))
  if wanted.is_empty() { return Map() }

  found = tx.all<SharedLabel>("""
    select text, bool_or(not is_issued and not is_stray) as is_registered from {access.labels()}
    where text = any({wanted}) group by text having count(*) > 1
    """)
  Map.of(
    found,
    label => (label.text, if label.is_registered { Sharing.registered } else { :later }),
  )
}

// The labels that it has or could wait for, and that another find could spoil.
fn later_labels(find: Marking) -> List<Label> {
  var labels = find.withdrawn
  if find.written != find.first and find.written.item is not none { labels.push(find.written) }
  if find.waiting is some(label) { labels.push(label) }
  labels
}

fn markings_of(edit tx: Tx, batch: [Facts], placed: [Place]) -> List<Marking> {
  var may_be_due = Map<FindId, Number?>()
  for at, find in batch {
    correct = placed[at].correct_number
    if find.marking(correct, []).may_need_label() { may_be_due[find.grounds.id] = correct }
  }

  unconfirmed = unconfirmed_labels(edit tx, may_be_due)
  List.filled_by(batch.size, at => {
    batch[at].marking(placed[at].correct_number, unconfirmed.get(batch[at].grounds.id) else [])
  })
}

fn Facts.marking(self, correct: Number?, unconfirmed: [Label]) -> Marking {
  Marking {
    first: @first_label,
    written: @written_label,
    is_stray: @is_stray,
    waiting: @new_label,
    correct,
    withdrawn: unconfirmed.filter(label => label != @written_label and label != @new_label),
  }
}

data Unconfirmed is Row { find_id: FindId, labels: List<Label>? }

// Returns the labels with these finds' correct numbers that were issued to them and never
// confirmed, oldest first. With those conditions in the `where`, Postgres may go through every
// issued label, since just after a correction it still thinks that there are few.
fn unconfirmed_labels(edit tx: Tx, finds: Map<FindId, Number?>) -> Map<FindId, List<Label>> {
  if finds.is_empty() { return Map() }

  numbers = Set.of(finds.filter_map((_, correct) => correct)).keys()
  found = tx.all<Unconfirmed>("""
    select find_id, array_agg(text order by id)
      filter (where is_issued and confirmed_by is null and number = any({numbers})) as labels
    from {access.labels()} where find_id = any({finds.keys()}) group by find_id
    """)
  Map.of(found, find => (find.find_id, find.labels else []))
}

// Labels that were replaced or withdrawn count as used too, so that each still leads to its find.
fn highest_labels(edit tx: Tx, numbers: [Number]) -> List<Label> {
  Set.of(numbers).filter_map(number => tx.one<Label>("""
    select text from {access.labels()} where number = {number} and item is not null
    order by item desc limit 1
    """))
}

// Gives finds their new labels. This loads what planning.stet needs in order to choose, and adds
// the labels that it chooses to the record.
import sql { Row }
import server/db { Tx }
import ./access { FindId }
import ./labels { FindLabel }
import ./names { Label, Number }
import ./planning { Marking, Plan, Shared, Sharing }

// Returns each find's plan, and issues the labels that keep an item number. This fills in the
// finds' withdrawn labels itself.
pub fn plan(edit tx: Tx, take finds: List<Marking>) -> List<Plan> {
  withdrawn = withdrawn_labels(edit tx, finds.filter(find => find.may_need_label()))
  for edit find in finds { find.withdrawn = withdrawn.get(find.id) else [] }

  recorded = on_record(edit tx, finds.filter_map(find => find.label_to_keep()))
  plans = planning.plans(finds, recorded, shared_labels(edit tx, finds))

  var kept = List<FindLabel>()
  for at, find in finds {
    if plans[at] is :keep_item(label) { kept.push(FindLabel { find_id: find.id, label }) }
  }

  labels.add(edit tx, :issued, kept)
  plans
}

// Issues each of these finds the next label with the context number at the same position.
pub fn issue_next(edit tx: Tx, ids: [FindId], numbers: [Number]) -> List<Label> {
  next = planning.next_labels(numbers, highest_labels(edit tx, numbers))
  issued = List.filled_by(ids.size, at => FindLabel { find_id: ids[at], label: next[at] })
  labels.add(edit tx, :issued, issued)
  next
}

data Withdrawn is Row { find_id: FindId, texts: List<Label>? }

// Returns these finds' withdrawn labels that have one of their correct numbers, oldest first. With
// those conditions in the `where`, Postgres may go through every issued label, since just after a
// correction it still thinks that there are few. Joining the find table would slow it too, so
// the finds' own labels are sent.
fn withdrawn_labels(edit tx: Tx, finds: [Marking]) -> Map<FindId, List<Label>> {
  if finds.is_empty() { return Map() }

  ids = finds.map(find => find.id)
  numbers = Set.of(finds.filter_map(find => find.correct)).keys()
  found = tx.all<Withdrawn>("""
    select find_id, array_agg(text order by label.id)
      filter (where {labels.state} = 'withdrawn' and number = any({numbers})) as texts
    from {access.labels()} join unnest(
      {ids}::bigint[],
      {finds.map(find => find.written)}::text[],
      {finds.map(find => find.waiting)}::text[]
    ) as find (find_id, written_label, new_label) using (find_id)
    where find_id = any({ids}) group by find_id
    """)
  Map.of(found, find => (find.find_id, find.texts else []))
}

// Returns those of these labels that any find has had, or has been told to get. This stops at the
// first row for each, since any number of finds may have one.
fn on_record(edit tx: Tx, wanted: [Label]) -> List<Label> {
  if wanted.is_empty() { return [] }

  tx.all<Label>("""
    select found.text from unnest({wanted}::text[]) as wanted (text),
      lateral (select text from {access.labels()} where label.text = wanted.text limit 1) found
    """)
}

data SharedLabel is Row {
  text: Label,
  is_registered: Bool,  // One of its finds came with it.
}

// Returns those of these finds' later labels that are also on record for another find.
fn shared_labels(edit tx: Tx, finds: [Marking]) -> Shared {
  wanted = finds.flat_map(find => later_labels(find))
  if wanted.is_empty() { return Map() }

  found = tx.all<SharedLabel>("""
    select text, bool_or(not is_issued and not is_stray) as is_registered from {access.labels()}
    where text = any({wanted}) group by text having count(*) > 1
    """)
  Map.of(
    found,
    label => (label.text, if label.is_registered { Sharing.registered } else { :later }),
  )
}

// The labels that it has or could wait for, and that another find could spoil.
fn later_labels(find: Marking) -> List<Label> {
  var later = find.withdrawn
  if find.written != find.first and find.written.item is not none { later.push(find.written) }
  if find.waiting is some(label) { later.push(label) }
  later
}

// Labels that were replaced or withdrawn count as used too, so that each still leads to its find.
fn highest_labels(edit tx: Tx, numbers: [Number]) -> List<Label> {
  Set.of(numbers).filter_map(number => tx.one<Label>("""
    select text from {access.labels()} where number = {number} and item is not null
    order by item desc limit 1
    """))
}

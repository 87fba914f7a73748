// The record of every label that each find has had on it, or has been told to get.
import json { Json }
import sql { Row }
import server/db { Tx }
import ./access { FindId, Worker }
import ./names { Label }

pub data FindLabel { find_id: FindId, label: Label }

// ## Recording

// How a find came by a label.
pub table Source | is_issued: Bool | is_stray: Bool {
  first          | false           | false
  issued         | true            | false
  stray          | false           | true
}

data NewLabel is Row { find_id: FindId, text: Label, is_issued: Bool, is_stray: Bool }

fn FindLabel.row(self, source: Source) -> NewLabel {
  NewLabel {
    find_id: @find_id,
    text: @label,
    is_issued: source.is_issued,
    is_stray: source.is_stray,
  }
}

// Call this before any find is saved with one of these labels.
pub fn add(edit tx: Tx, source: Source, new: [FindLabel]) {
  rows = new.map(own => own.row(source))

  // A new find has no rows to conflict with, so there's no count to wait for.
  if source == :first {
    for row in rows { tx.insert(access.labels(), row) }
    return
  }

  // An overlapping transaction may have just added one of these. With `on conflict`, Postgres has
  // this one run again, where it would otherwise refuse it as a duplicate.
  added = tx.insert_all(access.labels(), rows, on_conflict: "do nothing")
  if added != rows.size { panic("none of the new labels was on record") }
}

// Records who says that these labels are on their finds now.
pub fn mark_confirmed(worker: Worker, edit tx: Tx, written: [FindLabel]) {
  (ids, texts) = (written.map(own => own.find_id), written.map(own => own.label))
  tx.execute("""
    update {access.labels()}
    set confirmed_by = {access.account_id(worker.id)}, confirmed_at = now()
    where find_id = {access.any_find(ids)}
      and text = ({texts}::text[])[array_position({ids}::bigint[], find_id)]
    """)
}

// ## Reading

pub type LabelState =
  | written    // It's on the find now.
  | replaced   // It was on the find, which has since been relabeled.
  | waiting    // It's still to be written.
  | withdrawn  // It was called off before anyone confirmed it.

pub LabelState is Json
pub LabelState is Row

// This takes a row of `label` that's joined to its find's written_label and new_label.
pub const state: Sql = """
  case
    when label.text = written_label then 'written'
    when label.text = new_label then 'waiting'
    when is_issued and confirmed_by is null then 'withdrawn'
    else 'replaced'
  end
  """

pub data Recorded is Row { find_id: FindId, label: Label, state: LabelState, is_stray: Bool }

// Returns all of each find's labels.
pub fn of_finds(edit tx: Tx, ids: [FindId]) -> Map<FindId, List<Recorded>> {
  recorded = tx.all<Recorded>("""
    select find_id, text as label, {state} as state, is_stray
    from {access.labels()} join {access.finds()} on find.id = label.find_id
    where find_id = any({ids})
    """)
  recorded.group_by(own => own.find_id)
}

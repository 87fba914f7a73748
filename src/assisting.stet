// All that an assistant may write to a find. Nothing here sets a find's decision or strike-out, or
// changes its origin, and package.stet keeps other modules from doing so without a Registrar.
import json { Json }
import sql
import time { Date }
import server/db { Tx }
import server/row
import ./access { FindId, Worker }
import ./labels { FindLabel }
import ./names { FirstLabel, Kind, Name }

type Description = Text where it.char_count() <= 1000

pub data NewFind is Json {
  kind: Kind,
  label: FirstLabel,
  box: Name,
  trench: Name?,
  found_on: Date?,
  description: Description = "",
}

pub fn add_find(edit tx: Tx, new: NewFind) -> FindId {
  id = row.required(tx.execute_one<FindId>("""
    insert into {access.unguarded_finds()}
      (kind, description, box, trench, found_on, first_label, written_label)
    values
      ({new.kind}, {new.description}, {new.box}, {new.trench}, {new.found_on}, {new.label},
       {new.label})
    returning id
    """))
  labels.add(edit tx, :first, [FindLabel { find_id: id, label: new.label }])
  id
}

pub fn put_in_box(edit tx: Tx, ids: [FindId], box: Name) {
  tx.execute("""
    update {access.unguarded_finds()} set box = {box}, missing = false
    where id = {access.any_find(ids)} and (box <> {box} or missing)
    """)
}

pub fn mark_others_missing(edit tx: Tx, seen: [FindId], box: Name) {
  tx.execute("""
    update {access.unguarded_finds()} set missing = true
    where box = {box} and id <> all({seen}) and struck_out_reason is null and not missing
    """)
}

// Records that these labels are on their finds now, and who says so. Each has to be on record for
// its find. `in_doubt` has the finds whose labels a check can't account for.
//
// Settle a find afterwards, unless it was waiting for this label. Until then, one that wasn't
// waiting for any has no correct number, since the label may not have that number, and
// new_label_is_correct doesn't wait for the commit.
pub fn write_labels(worker: Worker, edit tx: Tx, written: [FindLabel], in_doubt: [FindId] = []) {
  (ids, texts) = (written.map(own => own.find_id), written.map(own => own.label))

  // This is the one of `texts` that's for the row's own find.
  label: sql.Fragment<FindLabel> = "({texts}::text[])[array_position({ids}::bigint[], id)]"
  tx.execute("""
    update {access.unguarded_finds()}
    set written_label = {label}, new_label = nullif(new_label, {label}),
      correct_number = case when new_label is not null then correct_number end,
      is_label_in_doubt = (id = any({in_doubt})),
      is_relabeled_since_decision = decided_layer_id is not null,
      missing = false
    where id = {access.any_find(ids)}
    """)
  labels.mark_confirmed(worker, edit tx, written)
}

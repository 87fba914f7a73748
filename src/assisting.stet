// All that an assistant may write to a find. Nothing here sets a find's decision or strike-out, or
// changes its origin, and package.stet keeps other modules from doing so without a Registrar.
import server/db { Tx }
import server/row
import ./access { FindId }
import ./checks { Sighting }
import ./finds { NewFind }
import ./names { Label, Name }

pub fn add_find(edit tx: Tx, new: NewFind) -> FindId {
  row.required(tx.execute_one<FindId>("""
    insert into {access.unguarded_finds()}
      (kind, description, box, trench, found_on, first_label, written_label)
    values
      ({new.kind}, {new.description}, {new.box}, {new.trench}, {new.found_on}, {new.label},
       {new.label})
    returning id
    """))
}

pub fn set_box(edit tx: Tx, id: FindId, box: Name) {
  tx.must_change(
    "update {access.unguarded_finds()} set box = {box}, missing = false where id = {id}"
  )
}

pub fn put_in_box(edit tx: Tx, ids: [FindId], box: Name) {
  tx.execute("""
    update {access.unguarded_finds()} set box = {box}, missing = false
    where id = any({ids}) and (box <> {box} or missing)
    """)
}

pub fn mark_others_missing(edit tx: Tx, seen: [FindId], box: Name) {
  tx.execute("""
    update {access.unguarded_finds()} set missing = true
    where box = {box} and id <> all({seen}) and struck_out_reason is null and not missing
    """)
}

pub fn write_new_label(edit tx: Tx, id: FindId) {
  tx.must_change("""
    update {access.unguarded_finds()}
    set written_label = new_label, new_label = null, is_label_in_doubt = false, missing = false
    where id = {id}
    """)
}

// This label may not do, so settle the find afterwards. Until then, one with no new label has no
// correct number either, since new_label_is_correct doesn't wait for the commit.
pub fn write_withdrawn_label(edit tx: Tx, id: FindId, label: Label) {
  tx.must_change("""
    update {access.unguarded_finds()}
    set written_label = {label}, is_label_in_doubt = false, missing = false,
      correct_number = case when new_label is not null then correct_number end
    where id = {id}
    """)
}

// Settle these finds afterwards too, for the same reason.
pub fn write_seen_labels(edit tx: Tx, sightings: [Sighting]) {
  ids = sightings.map(sighting => sighting.find_id)
  tx.execute("""
    update {access.unguarded_finds()}
    set correct_number = case when new_label is not null then correct_number end,
      is_relabeled_since_decision = decided_layer_id is not null,
      (written_label, is_label_in_doubt) = (
        select seen.label, seen.is_in_doubt
        from unnest(
          {ids}::bigint[],
          {sightings.map(sighting => sighting.label)}::text[],
          {sightings.map(sighting => sighting.is_in_doubt)}::boolean[]
        ) as seen (id, label, is_in_doubt)
        where seen.id = find.id)
    where id = any({ids})
    """)
}

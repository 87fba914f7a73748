// An assistant goes through a box and reports what's on each bag. The register then says the same.
import error
import format
import json { Json }
import sql { Row }
import server/db { Page, Tx }
import server/http { Created }
import server/row
import server/verbs { Verbs }
import ./access { BoxCheckId, FindId, Worker }
import ./assisting
import ./finds { Find }
import ./labels { FindLabel, LabelState, Recorded }
import ./names { FirstLabel, Label, Name }
import ./requests { BoxFilter, Paging }
import ./settle
import ./sorting { HoldReason }

pub fn add_routes(edit router: http.Router<Text>) {
  router.change("POST /box-checks", check_box)
  router.read("GET /box-checks", list_checks)
  router.query("GET /box-checks/:id", show_check)
  router.read("GET /missing", list_missing)
}

type Entries = List<FindLabel>
  where it.size <= 500 and Set.of(it.map(entry => entry.find_id)).size == it.size,
    "must have up to 500 entries, and no find twice"

data NewCheck is Json { box: Name, complete: Bool = false, seen: Entries }

type Verdict = unchanged | confirmed | corrected
Verdict is Json
Verdict is Row

// The state is none if the label isn't on record for that find.
table verdict_on(state: LabelState?) -> Verdict {
  some(:written)                     => :unchanged
  some(:waiting) or some(:withdrawn) => :confirmed
  some(:replaced) or none            => :corrected
}

// An entry as it's answered. It's saved, since the find may change afterwards.
data Sighting {
  find_id: FindId,
  label: Label,
  result: Verdict,
  // These two are from before the check, and the next two are what it left.
  was: Label,
  moved_from: Name?,
  new_label: Label?,
  hold_reason: HoldReason?,
}

Sighting is Json { writes_null = true }
Sighting is Row

data Summary is Json, Row {
  id: BoxCheckId,
  box: Name,
  complete: Bool,
  checked_by: Int,
  checked_at: Moment,
}

data Answer is Json { summary: format.Flat<Summary>, seen: List<Sighting>, missing: List<FindId> }

fn check_box(worker: Worker, edit tx: Tx, new: NewCheck) -> Created<Answer> {
  ids = new.seen.map(entry => entry.find_id)
  (before, recorded) = (load_finds(edit tx, ids), labels.of_finds(edit tx, ids))
  if before.size != ids.size { fail error.not_found() }

  relabeled = new.seen.filter(entry => entry.label != before[entry.find_id].written_label)
  strays = relabeled.filter(entry => state_of(entry.label, recorded[entry.find_id]) is none)
  in_doubt = relabeled.filter(entry => is_in_doubt(entry.label, recorded[entry.find_id]))
  add_strays(edit tx, strays)
  assisting.put_in_box(edit tx, ids, new.box)
  if new.complete { assisting.mark_others_missing(edit tx, ids, new.box) }
  assisting.write_labels(worker, edit tx, relabeled, in_doubt.map(entry => entry.find_id))
  settle.after_check(
    edit tx,
    relabeled.map(entry => entry.find_id),
    strays.map(entry => entry.label),
  )

  after = load_finds(edit tx, ids)
  sightings = new.seen.map(entry => {
    id = entry.find_id
    sighting_of(entry.label, recorded[id], before[id], after[id])
  })

  Created(show_check(worker, edit tx, save_check(worker, edit tx, new, sightings)))
}

fn load_finds(edit tx: Tx, ids: [FindId]) -> Map<FindId, Find> {
  Map.of(
    tx.all<Find>("select * from {access.finds()} where id = any({ids})"),
    find => (find.id, find),
  )
}

fn state_of(label: Label, recorded: [Recorded]) -> LabelState? {
  recorded.first_where(own => own.label == label)?.state
}

// Only a find's first label, or one that has been issued to it, accounts for a context number.
fn is_in_doubt(label: Label, recorded: [Recorded]) -> Bool {
  not recorded.any(own => not own.is_stray and own.label.number == label.number)
}

// `recorded` has the find's labels from before the check.
fn sighting_of(label: Label, recorded: [Recorded], before: Find, after: Find) -> Sighting {
  Sighting {
    find_id: before.id,
    label,
    result: verdict_on(state_of(label, recorded)),
    was: before.written_label,
    moved_from: if before.box != after.box { before.box } else { none },
    new_label: after.new_label,
    hold_reason: after.hold_reason,
  }
}

// An issued label may be over the limit, so an entry's type can't have it.
fn add_strays(edit tx: Tx, entries: [FindLabel]) {
  if entries.any(entry => FirstLabel.of(entry.label) is none) {
    fail error.with_field(error.bad_request("a label has too large an item number"), "seen")
  }

  labels.add(edit tx, :stray, entries)
}

data SavedSighting is Row { check_id: BoxCheckId, position: Int, sighting: Sighting }

fn save_check(worker: Worker, edit tx: Tx, new: NewCheck, sightings: [Sighting]) -> BoxCheckId {
  check_id = row.required(tx.execute_one<BoxCheckId>("""
    insert into {access.box_checks()} (box, complete, checked_by, missing_ids)
    values ({new.box}, {new.complete}, {access.account_id(worker.id)},
      array(select find.id from {access.finds()} where find.box = {new.box} and missing order by 1))
    returning id
    """))

  rows = List.filled_by(sightings.size, position => {
    SavedSighting { check_id, position, sighting: sightings[position] }
  })

  _ = tx.insert_all(access.sightings(), rows)
  check_id
}

data SavedCheck is Row { summary: Summary, missing_ids: List<FindId> }

fn show_check(_: Worker, edit tx: Tx, id: BoxCheckId) -> Answer {
  saved = error.found(tx.find<SavedCheck>(access.box_checks(), id))
  seen =
    tx.all<Sighting>("select * from {access.sightings()} where check_id = {id} order by position")
  Answer { summary: format.Flat(saved.summary), seen, missing: saved.missing_ids }
}

fn list_checks(_: Worker, filter: BoxFilter, paging: Paging) -> Page<Summary> {
  var rows = access.box_checks().read_only()
  if filter.box is some(box) { rows = rows.where("box = {box}") }
  db.page<Summary>(rows, "id", paging.page())
}

fn list_missing(_: Worker, filter: BoxFilter, paging: Paging) -> Page<Find> {
  var rows = access.finds().where("missing")
  if filter.box is some(box) { rows = rows.where("box = {box}") }
  db.page<Find>(rows, "id", paging.page())
}

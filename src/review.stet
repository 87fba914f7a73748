// The finds that are held, and what a registrar can do about them.
import error
import json { Json }
import sql
import time { Date }
import server/db { Page, Tx }
import server/http
import server/verbs { Verbs }
import ./access { FindId, Finds, LayerId, Registrar, Worker }
import ./finds { Find }
import ./layers
import ./names { Label, Name }
import ./requests { Mistake, Paging, Reason }
import ./settle

pub fn add_routes(edit router: http.Router<Text>) {
  router.read("GET /review", list_held)
  router.change("PUT /finds/:id/origin", correct_origin)
  router.change("PUT /finds/:id/decision", place_by_hand)
  router.change("DELETE /finds/:id/decision", withdraw_decision)
  router.change("PUT /finds/:id/strike-out", strike_out)
  router.change("DELETE /finds/:id/strike-out", restore)
}

fn list_held(_: Worker, paging: Paging) -> Page<Find> {
  db.page<Find>(access.finds().where("hold_reason is not null"), "id", paging.page())
}

// Saves a change to what's known about a find, and returns the find as that leaves it.
fn amend(
  registrar: Registrar,
  edit tx: Tx,
  id: FindId,
  changes: sql.Assign<Finds, sql.Everyone>,
) -> Find {
  first_label = error.found(tx.execute_one<Label>("""
    update {access.editable_finds(registrar)} set {changes} where id = {id} returning first_label
    """))
  settle.after_find_change(edit tx, id, first_label)
  finds.load(edit tx, id)
}

// This replaces both, so one that's left out becomes unknown.
data Origin is Json { trench: Name?, found_on: Date? }

fn correct_origin(registrar: Registrar, edit tx: Tx, id: FindId, origin: Origin) -> Find {
  amend(registrar, edit tx, id, "trench = {origin.trench}, found_on = {origin.found_on}")
}

data Decision is Json { layer_id: LayerId, reason: Reason }

// This outranks the sorting, so it also serves for a bag that was given the wrong number on site.
// It also outranks any doubt about the label that's on the find now.
fn place_by_hand(registrar: Registrar, edit tx: Tx, id: FindId, decision: Decision) -> Find {
  layer = layers.load(edit tx, decision.layer_id)
  amend(registrar, edit tx, id, """
    decided_layer_id = {layer.id}, decision_reason = {decision.reason},
    decided_by = {access.account_id(registrar.id)}, is_relabeled_since_decision = false
    """)
}

fn withdraw_decision(registrar: Registrar, edit tx: Tx, id: FindId) -> Find {
  amend(registrar, edit tx, id, """
    decided_layer_id = null, decision_reason = null,
    decided_by = null, is_relabeled_since_decision = false
    """)
}

// For a find that was entered twice, or under a mistyped label. It leaves the work and the review,
// but it isn't deleted, since someone may already have written its new label on a real bag.
fn strike_out(registrar: Registrar, edit tx: Tx, id: FindId, mistake: Mistake) -> Find {
  amend(registrar, edit tx, id, "struck_out_reason = {mistake.reason}, missing = false")
}

fn restore(registrar: Registrar, edit tx: Tx, id: FindId) -> Find {
  amend(registrar, edit tx, id, "struck_out_reason = null")
}

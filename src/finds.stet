// The register of bags, samples and drawings.
import error
import json { Json }
import sql { Row }
import time { Date }
import server/db { Page, Tx }
import server/http { Created }
import server/verbs { Verbs }
import ./access { FindId, LayerId, Worker }
import ./assisting { NewFind }
import ./names { Kind, Label, Name, Number }
import ./requests { Paging }
import ./settle
import ./sorting { HoldReason }

pub fn add_routes(edit router: http.Router<Text>) {
  router.change("POST /finds", register_find)
  router.read("GET /finds", list_finds)
  router.query("GET /finds/:id", show_find)
  router.change("PUT /finds/:id/box", move_find)
}

pub data Find {
  id: FindId,
  kind: Kind,
  description: Text,
  box: Name,
  trench: Name?,
  found_on: Date?,
  first_label: Label,    // What it had on it when it was registered.
  written_label: Label,  // What it has on it now.
  new_label: Label?,     // What someone has to write on it.
  layer_id: LayerId?,
  correct_number: Number?,
  hold_reason: HoldReason?,
  // These are set if a registrar has placed it by hand.
  decided_layer_id: LayerId?,
  decision_reason: Text?,
  decided_by: Int?,
  struck_out_reason: Text?,  // This is set if it was entered by mistake.
  missing: Bool,             // A complete check of its box didn't see it.
}

pub Find is Json { writes_null = true }
pub Find is Row

pub fn load(edit tx: Tx, id: FindId) -> Find { error.found(tx.find<Find>(access.finds(), id)) }

// Another find may have the same label. The register records what's on the bag, right or wrong.
fn register_find(_: Worker, edit tx: Tx, new: NewFind) -> Created<Find> {
  id = assisting.add_find(edit tx, new)
  settle.after_find_change(edit tx, id, new.label)
  Created(load(edit tx, id))
}

data Move is Json { box: Name }

fn move_find(_: Worker, edit tx: Tx, id: FindId, move: Move) -> Find {
  assisting.put_in_box(edit tx, [id], move.box)
  load(edit tx, id)
}

data Filter is http.Query { box: Name?, trench: Name?, layer_id: LayerId? }

fn list_finds(_: Worker, filter: Filter, paging: Paging) -> Page<Find> {
  var rows = access.finds()
  if filter.box is some(box) { rows = rows.where("box = {box}") }
  if filter.trench is some(trench) { rows = rows.where("trench = {trench}") }
  if filter.layer_id is some(layer_id) { rows = rows.where("layer_id = {layer_id}") }
  db.page<Find>(rows, "id", paging.page())
}

fn show_find(_: Worker, edit tx: Tx, id: FindId) -> Find { load(edit tx, id) }

// The registrar's record of each layer: its number, its trench and the days on which it was dug.
import error
import json { Json }
import sql { Row }
import time { Date }
import server/db { Page, Tx }
import server/http { Created }
import server/row
import server/verbs { Verbs }
import ./access { LayerId, Registrar, Worker }
import ./names { Name, Number }
import ./requests { Paging }
import ./settle

pub fn add_routes(edit router: http.Router<Text>) {
  router.change("POST /layers", record_layer)
  router.change("PUT /layers/:id/extent", correct_extent)
  router.read("GET /layers", list_layers)
  router.query("GET /layers/:id", show_layer)
  router.query("GET /layers/:id/history", show_history)
  router.read("GET /clashes", list_clashes)
}

pub data Layer {
  id: LayerId,
  number: Number,
  trench: Name,
  first_day: Date,
  last_day: Date?,  // This is none while it's still being dug.
  // A merged layer keeps its own trench and days, but its number and its finds are this other's.
  merged_into: LayerId?,
}

pub Layer is Json { writes_null = true }
pub Layer is Row

pub fn load(edit tx: Tx, id: LayerId) -> Layer { error.found(tx.find<Layer>(access.layers(), id)) }

pub fn load_unmerged(edit tx: Tx, id: LayerId) -> Layer {
  layer = load(edit tx, id)
  if layer.merged_into is not none {
    fail error.conflict("That layer has been merged. Use the one that it's in.", code: "merged")
  }

  layer
}

// Returns this layer, and those that have been merged into it.
pub fn parts_of(edit tx: Tx, id: LayerId) -> List<LayerId> {
  tx.all<LayerId>("select id from {access.layers()} where id = {id} or merged_into = {id}")
}

// Why a layer got a number.
pub type Cause = recorded | renumbered | merged | separated
pub Cause is Json
pub Cause is Row

fn check_days(first_day: Date, last_day: Date?) {
  if last_day is some(last) and last < first_day {
    fail error.with_field(error.bad_request("last_day is before first_day"), "last_day")
  }
}

data NewLayer is Json { number: Number, trench: Name, first_day: Date, last_day: Date? }

// Another layer may have the same number. That's what happened on site, so it's recorded.
fn record_layer(registrar: Registrar, edit tx: Tx, new: NewLayer) -> Created<Layer> {
  check_days(new.first_day, new.last_day)
  layer = row.required(tx.execute_one<Layer>("""
    insert into {access.editable_layers(registrar)} (number, trench, first_day, last_day)
    values ({new.number}, {new.trench}, {new.first_day}, {new.last_day})
    returning *
    """))
  tx.execute("""
    insert into {access.editable_numberings(registrar)}
      (layer_id, number, cause, after_find_id, given_by)
    values ({layer.id}, {layer.number}, {Cause.recorded}, 0, {access.account_id(registrar.id)})
    """)
  settle.after_layer_change(edit tx, [layer.id])
  Created(layer)
}

data Extent is Json { trench: Name, first_day: Date, last_day: Date? }

// This is also how a layer is closed, once its last day is known.
fn correct_extent(registrar: Registrar, edit tx: Tx, id: LayerId, extent: Extent) -> Layer {
  check_days(extent.first_day, extent.last_day)
  before = load(edit tx, id)
  layer = row.required(tx.execute_one<Layer>("""
    update {access.editable_layers(registrar)}
    set trench = {extent.trench}, first_day = {extent.first_day}, last_day = {extent.last_day}
    where id = {id} returning *
    """))
  settle.after_layer_change(edit tx, [id], former_trench: before.trench)
  layer
}

data Filter is http.Query { number: Number?, trench: Name? }

// A number finds every layer that has ever had it.
fn list_layers(_: Worker, filter: Filter, paging: Paging) -> Page<Layer> {
  var rows = access.layers()
  if filter.number is some(number) {
    rows = rows.where(
      "id in (select layer_id from {access.numberings()} where numbering.number = {number})"
    )
  }

  if filter.trench is some(trench) { rows = rows.where("trench = {trench}") }
  db.page<Layer>(rows, "id", paging.page())
}

fn show_layer(_: Worker, edit tx: Tx, id: LayerId) -> Layer { load(edit tx, id) }

data Numbering is Json, Row {
  id: Int,
  number: Number,
  cause: Cause,
  merged_into: LayerId?,
  reason: Text?,
  given_by: Int,
  given_at: Moment,
  // These are set if a registrar has said that the number was never used on site.
  unused_reason: Text?,
  unused_by: Int?,
}

fn show_history(_: Worker, edit tx: Tx, id: LayerId, paging: Paging) -> Page<Numbering> {
  layer = load(edit tx, id)
  tx.page<Numbering>(access.numberings().where("layer_id = {layer.id}"), "id", paging.page())
}

// A number that several layers have.
data Clash is Json, Row { number: Number, layer_ids: List<LayerId> }

fn list_clashes(_: Worker, paging: Paging) -> Page<Clash> {
  clashes: sql.Rows<Clash> = """
    select number, array_agg(id order by id) as layer_ids from {access.layers()}
    where merged_into is null group by number having count(*) > 1
    """
  db.page<Clash>(clashes, "number", paging.page())
}

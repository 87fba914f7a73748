// The registrar's corrections to the layers' numbers.
import error
import json { Json }
import server/db { Tx }
import server/http
import server/verbs { Verbs }
import ./access { FindId, LayerId, Registrar }
import ./history
import ./layers { Cause, Layer }
import ./names { Number }
import ./requests { Reason }
import ./settle

pub fn add_routes(edit router: http.Router<Text>) {
  router.change("POST /layers/:id/renumber", renumber_layer)
  router.change("POST /layers/:id/merge", merge_layer)
  router.change("POST /layers/:id/separate", separate_layer)
}

data NewNumber is Json { number: Number, reason: Reason }

fn renumber_layer(registrar: Registrar, edit tx: Tx, id: LayerId, new: NewNumber) -> Layer {
  if layers.load_unmerged(edit tx, id).number == new.number {
    fail error.conflict("The layer has that number already.", code: "same_number")
  }

  parts = layers.parts_of(edit tx, id)
  past = check_not_another_layers(edit tx, parts, new.number)
  give_number(registrar, edit tx, parts, new.number, :renumbered, new.reason)
  check_not_on_other_finds(edit tx, id, new.number, past)
  layers.load(edit tx, id)
}

data Merge is Json { into: LayerId, reason: Reason }

fn merge_layer(registrar: Registrar, edit tx: Tx, id: LayerId, merge: Merge) -> Layer {
  layer = layers.load_unmerged(edit tx, id)
  survivor = layers.load_unmerged(edit tx, merge.into)
  if survivor.id == id {
    fail error.conflict("A layer can't be merged into itself.", code: "same_layer")
  }

  if layer.number != survivor.number and layers_numbered(edit tx, survivor.number).size > 1 {
    fail error.conflict(
      "The layer to merge into shares its number with another. Correct that first.",
      code: "number_in_use",
    )
  }

  parts = layers.parts_of(edit tx, id)
  tx.must_change("""
    update {access.editable_layers(registrar)} set merged_into = {survivor.id}
    where id = any({parts})
    """)
  give_number(registrar, edit tx, parts, survivor.number, :merged, merge.reason)
  layers.load(edit tx, id)
}

// Undoes a merge that was a mistake. The layer takes its own parts and finds with it.
fn separate_layer(registrar: Registrar, edit tx: Tx, id: LayerId, new: NewNumber) -> Layer {
  survivor = layers.load(edit tx, id).merged_into
    else fail error.conflict("That layer isn't merged into another.", code: "not_merged")

  group = layers.parts_of(edit tx, survivor)
  parts = [id] + history.brought_by(edit tx, id, among: group)
  past = check_not_another_layers(edit tx, parts, new.number)
  tx.must_change("""
    update {access.editable_layers(registrar)} set merged_into = nullif({id}, id)
    where id = any({parts})
    """)
  give_number(registrar, edit tx, parts, new.number, :separated, new.reason)
  check_not_on_other_finds(edit tx, id, new.number, past)
  layers.load(edit tx, id)
}

fn layers_numbered(edit tx: Tx, number: Number) -> List<LayerId> {
  tx.all<LayerId>(
    "select id from {access.layers()} where number = {number} and merged_into is null"
  )
}

fn give_number(
  registrar: Registrar,
  edit tx: Tx,
  ids: [LayerId],
  number: Number,
  cause: Cause,
  reason: Reason,
) {
  parts = tx.execute_all<Layer>("""
    update {access.editable_layers(registrar)} set number = {number} where id = any({ids})
    returning *
    """)
  last_find = tx.one<FindId>("select id from {access.finds()} order by id desc limit 1")
  for part in parts {
    tx.execute("""
      insert into {access.editable_numberings(registrar)}
        (layer_id, number, cause, merged_into, reason, after_find_id, given_by)
      values
        ({part.id}, {number}, {cause}, {part.merged_into}, {reason}, {last_find else FindId(0)},
         {access.account_id(registrar.id)})
      """)
  }

  settle.after_layer_change(edit tx, ids)
}

// A layer may take a number that no layer has ever had, or go back to one of its own that's free.
type NumberPast = never_given | its_own

fn check_not_another_layers(edit tx: Tx, parts: [LayerId], number: Number) -> NumberPast {
  if not layers_numbered(edit tx, number).is_empty() {
    fail error.conflict(
      "Another layer has that number. If they're one layer, merge them.",
      code: "number_in_use",
    )
  }

  earlier = tx.all<LayerId>("select layer_id from {access.numberings()} where number = {number}")
  if earlier.is_empty() { return :never_given }
  if parts.any(part => earlier.has(part)) { return :its_own }

  fail error.conflict("Another layer once had that number.", code: "number_retired")
}

// Call this once the finds are settled, since it asks which of them are the layer's own.
// A held find only stands in the way of a number that's new to the layer.
fn check_not_on_other_finds(edit tx: Tx, id: LayerId, number: Number, past: NumberPast) {
  other = tx.one<FindId>("""
    select id from {access.finds()}
    where written_number = {number} and layer_id is distinct from {id}
      and struck_out_reason is null and (hold_reason is null or {past == :never_given})
    limit 1
    """)
  if other is not none {
    fail error.conflict(
      "That number is still written on a find that isn't placed in this layer.",
      code: "number_on_other_finds",
    )
  }
}

// The registrar's corrections to the layers' numbers.
import error
import json { Json }
import server/db { Tx }
import server/http
import server/verbs { Verbs }
import ./access { FindId, LayerId, Registrar }
import ./layers { Cause, Layer }
import ./names { Number }
import ./settle

pub fn add_routes(edit router: http.Router<Text>) {
  router.change("POST /layers/:id/renumber", renumber_layer)
}

pub type Reason = Text where not it.is_blank() and it.char_count() <= 1000

data NewNumber is Json { number: Number, reason: Reason }

fn renumber_layer(registrar: Registrar, edit tx: Tx, id: LayerId, new: NewNumber) -> Layer {
  if layers.load(edit tx, id).number == new.number {
    fail error.conflict("The layer has that number already.", code: "same_number")
  }

  check_not_another_layers(edit tx, id, new.number)
  give_number(registrar, edit tx, id, new.number, :renumbered, new.reason)
  check_not_on_other_finds(edit tx, id, new.number)
  layers.load(edit tx, id)
}

fn give_number(
  registrar: Registrar,
  edit tx: Tx,
  id: LayerId,
  number: Number,
  cause: Cause,
  reason: Reason,
) {
  tx.must_change("update {access.editable_layers(registrar)} set number = {number} where id = {id}")
  last_find = tx.one<FindId>("select id from {access.finds()} order by id desc limit 1")
  tx.execute("""
    insert into {access.editable_numberings(registrar)}
      (layer_id, number, cause, reason, after_find_id, given_by)
    values
      ({id}, {number}, {cause}, {reason}, {last_find else FindId(0)},
       {access.account_id(registrar.id)})
    """)
  settle.after_layer_change(edit tx, id)
}

// A layer may take a number that no layer has ever had, or go back to one of its own that's free.
fn check_not_another_layers(edit tx: Tx, id: LayerId, number: Number) {
  if not tx.all<LayerId>("select id from {access.layers()} where number = {number}").is_empty() {
    fail error.conflict(
      "Another layer has that number. If they're one layer, merge them.",
      code: "number_in_use",
    )
  }

  earlier = tx.all<LayerId>("select layer_id from {access.numberings()} where number = {number}")
  if not earlier.is_empty() and not earlier.has(id) {
    fail error.conflict("Another layer once had that number.", code: "number_retired")
  }
}

// Call this once the finds are settled, since it asks which of them are the layer's own.
fn check_not_on_other_finds(edit tx: Tx, id: LayerId, number: Number) {
  other = tx.one<FindId>("""
    select id from {access.finds()}
    where written_number = {number} and layer_id is distinct from {id} limit 1
    """)
  if other is not none {
    fail error.conflict(
      "That number is still written on a find that isn't placed in this layer.",
      code: "number_on_other_finds",
    )
  }
}

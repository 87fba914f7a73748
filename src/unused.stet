// A registrar can say that a number which a layer got by mistake was never used for it on site.
// That marks the entries in its history so far, so the number counts afresh if it's given again.
import error
import sql
import server/db { Tx }
import server/http
import server/verbs { Verbs }
import ./access { LayerId, Numberings, Registrar }
import ./layers { Cause, Layer }
import ./names { Number }
import ./requests { Mistake }
import ./settle

pub fn add_routes(edit router: http.Router<Text>) {
  router.change("PUT /layers/:id/unused/:number", call_number_unused)
  router.change("DELETE /layers/:id/unused/:number", take_back)
}

fn call_number_unused(
  registrar: Registrar,
  edit tx: Tx,
  id: LayerId,
  number: Number,
  mistake: Mistake,
) -> Layer {
  layer = layers.load_unmerged(edit tx, id)
  parts = layers.parts_of(edit tx, id)
  causes = tx.all<Cause>("""
    select distinct cause from {access.numberings()}
    where number = {number} and layer_id = any({parts})
    """)
  if causes.is_empty() or causes.has(:recorded) or layer.number == number {
    fail error.conflict(
      "That isn't a number that the layer only got by a correction, and has since given up.",
      code: "not_given_up",
    )
  }

  mark(registrar, edit tx, parts, number, """
    unused_reason = {mistake.reason}, unused_by = {access.account_id(registrar.id)}
    """)
  layer
}

fn take_back(registrar: Registrar, edit tx: Tx, id: LayerId, number: Number) -> Layer {
  layer = layers.load_unmerged(edit tx, id)
  parts = layers.parts_of(edit tx, id)
  mark(registrar, edit tx, parts, number, "unused_reason = null, unused_by = null")
  layer
}

fn mark(
  registrar: Registrar,
  edit tx: Tx,
  parts: [LayerId],
  number: Number,
  marks: sql.Assign<Numberings, sql.Everyone>,
) {
  tx.execute("""
    update {access.editable_numberings(registrar)} set {marks}
    where number = {number} and layer_id = any({parts})
    """)
  settle.after_usage_change(edit tx, parts, number)
}

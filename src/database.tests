// Goes around the routes, to show that the database itself refuses each of these.
import keys
import sql
import server/scenarios
import server/test_db
import ./access
import ./scenes { add_bag, add_layer, with_server }

with scenarios, Keys, keys.KeyChecks = scenes.fake_keys()

// Returns what the database said against these statements, or none if it accepted them.
fn refusal(statements: [sql.Statement]) -> Text? {
  with db.Pool = db.new_pool(), db.Db = test_db.of_scene() {
    db.transaction(tx => {
      for statement in statements { tx.execute(statement) }
    }) catch e {
      return e.operator_message()
    }
  }

  none
}

fn breaks(rule: Str, statements: [sql.Statement]) {
  message = refusal(statements) else "it was accepted"
  expect message.contains(rule)
}

test "the database refuses a write that would break a rule" {
  with_server(() => {
    for label in ["105/1", "105/2"] { _ = add_bag(label, "A") }
    _ = scenes.renumber(add_layer(105, "A"), 205)
    _ = add_bag("205/9", "A")
    (finds, labels) = (access.finds(), access.labels())
    first = finds.where("id = 1")
    expect refusal(["update {first} set box = 'B2'"]) is none

    breaks("only_confirming_relabels", [
      "update {first} set written_label = new_label, new_label = null",
    ])

    // This one is on the third bag, and the next was issued to the second.
    breaks("new_label_is_on_no_find", [
      "insert into {labels} (find_id, text, is_issued) values (1, '205/9', true)",
      "update {first} set new_label = '205/9'",
    ])
    breaks("issued_once", [
      "insert into {labels} (find_id, text, is_issued) values (1, '205/2', true)",
    ])

    // The first bag would drop off its list, be listed while it's held, or have a number that isn't
    // its layer's.
    breaks("new_label_is_correct", ["update {first} set new_label = null"])
    breaks("new_label_is_correct", ["update {first} set layer_id = null, correct_number = null"])
    breaks("has_its_layers_number", ["update {first} set new_label = null, correct_number = 105"])

    _ = scenes.confirm(scenes.registrar(), 1, "205/1")
    breaks("label_is_never_forgotten", ["delete from {labels} where text = '105/1'"])
  })
}

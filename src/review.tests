import keys
import server/scenarios
import ./scenes { add_bag, add_layer, decide, listed, registrar, renumber, show_find, with_server }

with scenarios, Keys, keys.KeyChecks = scenes.fake_keys()

test "finds that can't be placed are listed with the reason, and a correction passes them by" {
  with_server(() => {
    (layer, _) = (add_layer(105, "A", 1, 5), add_layer(105, "A", 5, 9))
    _ = add_bag("105/1", none, 2)
    _ = add_bag("105/2", "A", none)
    for day in [20, 5, 2] { _ = add_bag("105", "A", day) }

    _ = renumber(layer, 205)
    expect listed("/review", "hold_reason")
      == ["no_trench", "no_date", "no_layer", "several_layers"]
    expect listed("/relabeling", "id") == ["5"]
  })
}

test "a find is sorted again when its trench or date is corrected" {
  with_server(() => {
    id = add_bag("105/1", none)
    _ = renumber(add_layer(105, "B"), 205)
    origin = `{"trench":"B","found_on":"2026-06-05"}`
    expect registrar().put("/finds/{id}/origin", origin).text_at("new_label") == "205/1"
    expect listed("/review", "id").is_empty()

    expect registrar().put("/finds/{id}/origin", `{"trench":"B"}`).text_at("hold_reason")
      == "no_date"
    expect listed("/labels/205/1", "state") == ["withdrawn"]
  })
}

test "a find that's placed by hand follows its layer, until the decision is withdrawn" {
  with_server(() => {
    (layer, other, id) = (add_layer(105, "A"), add_layer(110, "A"), add_bag("150/1", "A"))
    expect decide(registrar(), id, 9).status() == 404
      and decide(registrar(), 9, layer).status() == 404
    expect decide(registrar(), id, layer).text_at("new_label") == "105/1"

    _ = scenes.merge(layer, into: other)
    expect show_find(id).int_at("layer_id") == other
    _ = renumber(other, 210)
    expect show_find(id).text_at("new_label") == "210/1"
    _ = scenes.separate(layer, 105)
    expect show_find(id).text_at("new_label") == "105/1"

    expect scenes.withdraw_decision(id).text_at("hold_reason") == "no_layer"
    expect listed("/relabeling", "id").is_empty()
  })
}

test "a find that's struck out leaves the lists, but its labels still lead to it" {
  with_server(() => {
    (layer, twice, mistyped) = (add_layer(105, "A"), add_bag("105/1", "A"), add_bag("205/1", "A"))
    expect scenes.strike_out(mistyped).status() == 200
    expect listed("/review", "id").is_empty()
    expect renumber(layer, 205).status() == 200

    _ = scenes.strike_out(twice)
    expect listed("/relabeling", "id").is_empty()
    expect listed("/labels/205", "state") == ["written", "withdrawn"]
    expect scenes.restore(twice).text_at("new_label") == "205/2"
  })
}

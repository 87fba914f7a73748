import keys
import tasks
import server/scenarios
import ./scenes {
  add_assistant, add_bag, add_layer, listed, merge, renumber, separate, show_find, with_server,
}

with scenarios, Keys, keys.KeyChecks = scenes.fake_keys()

test "renumbering one trench's layer corrects its finds, and leaves their written labels" {
  with_server(() => {
    (_, in_b) = (add_layer(105, "A"), add_layer(105, "B"))
    for trench in ["A", "B"] { _ = add_bag("105/1", trench) }

    body = `{"number":205,"reason":"used twice"}`
    expect add_assistant("ann").post("/layers/{in_b}/renumber", body).status() == 403
    expect renumber(in_b, 205).int_at("number") == 205

    expect listed("/finds", "correct_number") == ["105", "205"]
    expect listed("/finds", "written_label") == ["105/1", "105/1"]
    expect listed("/clashes", "number").is_empty()
    expect listed("/layers?number=105", "number") == ["105", "205"]
    expect listed("/layers/{in_b}/history", "cause") == ["recorded", "renumbered"]
  })
}

test "a bag that's registered after a correction may have either number on it" {
  with_server(() => {
    _ = renumber(add_layer(105, "B"), 205)
    for label in ["105/1", "205/1"] {
      expect show_find(add_bag(label, "B")).int_at("correct_number") == 205
    }
  })
}

test "a layer can't take a number that means something else" {
  with_server(() => {
    (layer, other) = (add_layer(105, "A"), add_layer(106, "A"))
    _ = add_bag("300/1", "A")
    _ = renumber(other, 206)

    expect renumber(layer, 105).text_at("code") == "same_number"
    expect renumber(layer, 206).text_at("code") == "number_in_use"
    expect renumber(layer, 106).text_at("code") == "number_retired"
    expect renumber(layer, 300).text_at("code") == "number_on_other_finds"
    expect renumber(99, 400).status() == 404
    expect listed("/layers/{layer}/history", "number") == ["105"]
  })
}

test "a layer can go back to its own number, if no other still has it" {
  with_server(() => {
    (in_a, in_b) = (add_layer(105, "A"), add_layer(105, "B"))
    _ = add_bag("105/1", "B")
    _ = renumber(in_b, 205)
    expect renumber(in_b, 105).text_at("code") == "number_in_use"

    _ = renumber(in_a, 305)
    expect renumber(in_a, 105).text_at("code") == "number_on_other_finds"
    expect renumber(in_b, 105).status() == 200
  })
}

test "a merged layer's find gets the next label if the other layer has used its item number" {
  with_server(() => {
    (kept, merged) = (add_layer(105, "A"), add_layer(110, "B"))
    for (label, trench) in [("105/1", "A"), ("105/7", "A"), ("110/1", "B"), ("110/2", "B")] {
      _ = add_bag(label, trench)
    }

    expect merge(merged, into: kept).int_at("merged_into") == kept
    expect listed("/finds?layer_id={kept}", "correct_number") == ["105", "105", "105", "105"]
    expect listed("/relabeling", "new_label") == ["105/8", "105/2"]
    expect listed("/clashes", "number").is_empty()
    expect show_find(add_bag("110/7", "B")).text_at("new_label") == "105/9"
  })
}

test "merging the two layers that a held find could be from places it" {
  with_server(() => {
    (first, second, id) = (add_layer(105, "A"), add_layer(105, "A"), add_bag("105/1", "A"))
    _ = add_layer(105, "C")
    expect show_find(id).text_at("hold_reason") == "several_layers"
    _ = merge(second, into: first)
    expect show_find(id).int_at("layer_id") == first
    expect listed("/relabeling", "id").is_empty()
  })
}

test "merged layers stay together through later merges and renumbering" {
  with_server(() => {
    for number in [101, 102, 103] {
      _ = add_layer(number, "A")
      _ = add_bag("{number}/1", "A")
    }

    _ = merge(1, into: 2)
    _ = merge(2, into: 3)
    expect renumber(3, 101).status() == 200
    expect listed("/layers", "number") == ["101", "101", "101"]
    expect listed("/finds", "layer_id") == ["3", "3", "3"]
    expect listed("/relabeling", "new_label") == ["101/2", "101/3"]
    expect listed("/layers/1/history", "number") == ["101", "102", "103", "101"]
  })
}

test "a merge doesn't disturb the finds of a layer that once had the same number" {
  with_server(() => {
    (in_a, in_b, id) = (add_layer(105, "A"), add_layer(105, "B"), add_bag("105/1", "B"))
    _ = renumber(in_b, 205)
    _ = merge(add_layer(110, "B"), into: in_a)
    expect show_find(id).int_at("layer_id") == in_b

    // From now on, though, 105 in trench B could mean either.
    expect show_find(add_bag("105/2", "B")).text_at("hold_reason") == "several_layers"
  })
}

test "a merge can't make a loop, or spread a number that's still used twice" {
  with_server(() => {
    for (number, trench) in [(105, "A"), (105, "B"), (110, "A"), (111, "A")] {
      _ = add_layer(number, trench)
    }

    expect merge(3, into: 1).text_at("code") == "number_in_use"
    expect merge(3, into: 3).text_at("code") == "same_layer"
    expect merge(3, into: 9).status() == 404

    statuses = tasks.map_index(2, i => merge(3 + i, into: 4 - i).status())
    expect statuses.sorted() == [200, 409]
    expect renumber(3 + (statuses.find(200) else 0), 300).text_at("code") == "merged"
  })
}

test "a wrong merge can be undone, even after some of its bags have been relabeled" {
  with_server(() => {
    (kept, merged) = (add_layer(105, "A"), add_layer(110, "A"))
    for label in ["105/1", "110/1", "110/2"] { _ = add_bag(label, "A") }
    expect separate(merged, 300).text_at("code") == "not_merged"

    _ = merge(merged, into: kept)
    _ = scenes.confirm(scenes.registrar(), 2, "105/3")
    expect separate(merged, 105).text_at("code") == "number_in_use"
    expect separate(merged, 110).json_at("merged_into") == "null"

    expect listed("/finds", "correct_number") == ["105", "110", "110"]
    expect listed("/relabeling", "written_label") == ["105/3"]
    expect listed("/relabeling", "new_label") == ["110/3"]
  })
}

test "a held bag doesn't stop a layer from being separated under its own number" {
  with_server(() => {
    (kept, merged) = (add_layer(105, "A", last: none), add_layer(110, "A", last: none))
    (dated, undated) = (add_bag("110/1", "A"), add_bag("110/2", "A", none))
    _ = merge(merged, into: kept)
    _ = scenes.decide(scenes.registrar(), undated, kept)
    expect separate(merged, 110).text_at("code") == "number_on_other_finds"

    _ = scenes.withdraw_decision(undated)
    expect separate(merged, 110).status() == 200
    expect show_find(dated).int_at("layer_id") == merged and listed("/relabeling", "id").is_empty()
    expect show_find(undated).text_at("hold_reason") == "no_date"

    expect show_find(add_bag("600/1", "A")).text_at("hold_reason") == "no_layer"
    expect renumber(merged, 600).text_at("code") == "number_on_other_finds"
  })
}

test "a held bag doesn't stop a layer from going back to its own number, or to a part's" {
  with_server(() => {
    (kept, merged) = (add_layer(105, "A"), add_layer(110, "A"))
    for label in ["105/1", "110/1"] { _ = add_bag(label, none) }
    _ = merge(merged, into: kept)
    for number in [110, 105] { expect renumber(kept, number).status() == 200 }
    expect listed("/review", "hold_reason") == ["no_trench", "no_trench"]
  })
}

test "separating a layer takes out the one that came in with it, and its bags" {
  with_server(() => {
    for number in 161..=163 { _ = add_layer(number, "A", last: none) }
    _ = (add_bag("161/1", "A"), add_bag("161/2", "A"), merge(1, into: 2))
    _ = (scenes.confirm(scenes.registrar(), 1, "162/1"), merge(2, into: 3))
    expect separate(2, 162).status() == 200

    expect listed("/layers", "number") == ["162", "162", "163"]
    expect scenes.merged_into() == [2, none, none]
    expect listed("/layers/1/history", "number") == ["161", "162", "163", "162"]
    expect listed("/layers/1/history", "cause") == ["recorded", "merged", "merged", "separated"]
    expect listed("/finds", "layer_id") == ["2", "2"] and scenes.waiting() == ["-", "162/2"]
  })
}

test "it leaves the layer that it was merged into, and any that have left it since" {
  with_server(() => {
    for number in 161..=164 { _ = add_layer(number, "A", last: none) }
    _ = add_bag("161/1", "A")
    for layer in 1..=3 { _ = merge(layer, into: layer + 1) }
    expect scenes.waiting() == ["164/1"]

    _ = separate(2, 262)
    expect scenes.merged_into() == [2, none, 4, none] and scenes.waiting() == ["262/1"]
    _ = (merge(2, into: 4), separate(3, 163))
    expect scenes.merged_into() == [4, 4, none, none] and scenes.waiting() == ["164/1"]
  })
}

test "a separated layer may take the number of one that comes out with it, but not of one that stays" {
  with_server(() => {
    for number in 161..=164 { _ = add_layer(number, "A") }
    _ = (add_bag("161/1", none), merge(1, into: 2), merge(2, into: 4), merge(3, into: 4))
    expect separate(2, 163).text_at("code") == "number_retired"
    expect separate(2, 161).status() == 200
  })
}

test "a layer and one that came in with it can be separated at once" {
  with_server(() => {
    for number in 161..=164 { _ = add_layer(number, "A") }
    _ = add_bag("161/1", "A")
    for layer in 1..=3 { _ = merge(layer, into: layer + 1) }
    statuses = simulate(only: [], () => tasks.map_index(2, i => separate(2 + i, 262 + i).status()))

    expect statuses == [200, 200] and scenes.merged_into() == [2, none, none, none]
    expect listed("/layers", "number") == ["262", "262", "263", "164"]
    expect scenes.waiting() == ["262/1"]
  })
}

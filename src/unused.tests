import json
import keys
import tasks
import server/scenarios
import ./scenes {
  add_assistant, add_bag, add_layer, call_unused, listed, merge, registrar, renumber, separate,
  show_find, take_back_unused, with_server,
}

with scenarios, Keys, keys.KeyChecks = scenes.fake_keys()

data Entry is json.Json { number: Int, unused_reason: Text? = none, unused_by: Int? = none }

fn history(layer: Int) -> List<Entry> {
  json.decode<List<Entry>>(registrar().get("/layers/{layer}/history").json_at("items"))
}

test "once an undone merge's number is called unused, its bags are no longer held" {
  with_server(() => {
    (kept, merged) = (add_layer(105, "A", last: none), add_layer(110, "A", last: none))
    _ = (merge(merged, into: kept), separate(merged, 110))
    expect show_find(add_bag("105/3", "A")).text_at("hold_reason") == "several_layers"

    expect call_unused(add_assistant("ann"), merged, 105).status() == 403
    expect call_unused(registrar(), merged, 105).int_at("number") == 110
    _ = add_bag("105/4", "A")
    expect listed("/finds", "layer_id") == ["1", "1"] and listed("/relabeling", "id").is_empty()
    unused = Entry { number: 105, unused_reason: "a slip", unused_by: 1 }
    expect history(merged) == [Entry { number: 110 }, unused, Entry { number: 110 }]

    expect take_back_unused(merged, 105).int_at("number") == 110
    expect listed("/review", "hold_reason") == ["several_layers", "several_layers"]
    expect history(merged)[1] == Entry { number: 105 }
  })
}

test "a mistyped number that's called unused places no bag, and changes no written label" {
  with_server(() => {
    (layer, own) = (add_layer(140, "A", last: none), add_bag("140/1", "A"))
    _ = (renumber(layer, 420), scenes.confirm(registrar(), own, "420/1"), renumber(layer, 240))
    stray = add_bag("420/7", "A")
    expect show_find(stray).text_at("new_label") == "240/7"

    expect call_unused(registrar(), layer, 420).status() == 200
    expect show_find(stray).text_at("hold_reason") == "no_layer"
    expect listed("/labels/240/7", "state") == ["withdrawn"]
    expect listed("/relabeling", "written_label") == ["420/1"]
    expect listed("/relabeling", "new_label") == ["240/1"]
    expect listed("/labels/420/1", "find.id") == ["{own}"]

    real = add_layer(420, "A", last: none)
    expect show_find(stray).int_at("layer_id") == real
    expect show_find(stray).json_at("new_label") == "null"
    for number in [140, 240, 999] {
      reply = call_unused(registrar(), layer, number)
      expect reply.status() == 409 and reply.text_at("code") == "not_given_up"
    }
  })
}

test "a layer that was recorded under a mistyped number goes on claiming bags with it" {
  with_server(() => {
    scenes.start_dig([920], [], renumbered_to: [290])
    expect show_find(add_bag("920/1", "A")).text_at("new_label") == "290/1"

    _ = add_layer(920, "A", last: none)
    expect show_find(1).text_at("hold_reason") == "several_layers" and scenes.waiting() == ["-"]
    reply = call_unused(registrar(), 1, 920)
    expect reply.status() == 409 and reply.text_at("code") == "not_given_up"
  })
}

test "an unused number doesn't cover a layer that was recorded with it, and is merged in later" {
  with_server(() => {
    scenes.start_dig([140], [], renumbered_to: [420, 240])
    expect call_unused(registrar(), 1, 420).status() == 200
    _ = (add_layer(420, "A", last: none), add_bag("420/1", "A"))
    expect show_find(1).int_at("layer_id") == 2

    _ = merge(2, into: 1)
    expect show_find(1).int_at("layer_id") == 1 and scenes.waiting() == ["240/1"]
    reply = call_unused(registrar(), 1, 420)
    expect reply.status() == 409 and reply.text_at("code") == "not_given_up"
  })
}

// Layer 2, in trench B, is merged into layer 1, which is then renumbered 420 by mistake for 240.
fn slip_after_a_merge() {
  _ = (add_layer(105, "A", last: none), add_layer(110, "B", last: none), merge(2, into: 1))
  for number in [420, 240] { _ = renumber(1, number) }
}

test "an unused number covers the merged layers, and counts for later bags if it's given again" {
  with_server(() => {
    slip_after_a_merge()
    earlier = add_bag("420/1", "B")
    expect show_find(earlier).int_at("layer_id") == 1
    expect call_unused(registrar(), 2, 420).text_at("code") == "merged"
    expect take_back_unused(2, 420).text_at("code") == "merged"

    _ = call_unused(registrar(), 1, 420)
    expect show_find(earlier).text_at("hold_reason") == "no_layer"
    expect renumber(1, 420).status() == 200
    expect show_find(earlier).text_at("hold_reason") == "no_layer"
    later = show_find(add_bag("420/2", "B"))
    expect later.int_at("layer_id") == 1 and later.json_at("new_label") == "null"

    _ = take_back_unused(1, 420)
    expect show_find(earlier).int_at("layer_id") == 1
  })
}

test "a number stays unused for a layer that's separated, and can be taken back for each alone" {
  with_server(() => {
    slip_after_a_merge()
    for trench in ["A", "B"] { _ = add_bag("420", trench) }
    _ = (call_unused(registrar(), 1, 420), separate(2, 110))
    expect listed("/review", "trench") == ["A", "B"]
    _ = take_back_unused(1, 420)
    expect listed("/review", "trench") == ["B"]
  })
}

test "a merged layer's slip can be called unused, but not the number that it was recorded with" {
  with_server(() => {
    (kept, merged) = (add_layer(105, "A"), add_layer(110, "B"))
    _ = (renumber(merged, 420), merge(merged, into: kept), add_bag("420/1", "B"))
    for number in [110, 240] { _ = renumber(kept, number) }
    expect call_unused(registrar(), kept, 110).text_at("code") == "not_given_up"
    expect call_unused(registrar(), kept, 420).status() == 200
    expect listed("/review", "hold_reason") == ["no_layer"]
  })
}

test "an unused number is still one that the layer once had, and decisions by hand stand" {
  with_server(() => {
    slip_after_a_merge()
    decided = add_bag("420/1", "A")
    _ = scenes.decide(registrar(), decided, 1)
    expect call_unused(registrar(), 1, 420).status() == 200
    expect show_find(decided).text_at("new_label") == "240/1"
    expect listed("/layers?number=420", "id") == ["1", "2"]
    expect renumber(add_layer(300, "A"), 420).text_at("code") == "number_retired"
  })
}

test "calling a number unused needs a layer and a reason, and either request may be repeated" {
  with_server(() => {
    slip_after_a_merge()
    expect call_unused(registrar(), 9, 420).status() == 404
    expect take_back_unused(9, 420).status() == 404
    for body in [`{}`, `{"reason":" "}`] {
      expect registrar().put("/layers/1/unused/420", body).status() == 400
    }

    _ = call_unused(registrar(), 1, 420)
    _ = registrar().put("/layers/1/unused/420", `{"reason":"meant 240"}`)
    expect history(1)[1].unused_reason == "meant 240"
    for number in [420, 420, 999] { expect take_back_unused(1, number).status() == 200 }
  })
}

test "a number can be called unused just as one of its bags is confirmed and another turns up" {
  with_server(() => {
    slip_after_a_merge()
    (ann, id) = (add_assistant("ann"), add_bag("420/1", "A"))
    statuses = simulate(only: [], () => tasks.map_index(3, i => match i {
      0 => call_unused(registrar(), 1, 420).status()
      1 => scenes.confirm(ann, id, "240/1").status()
      else => ann.post("/finds", scenes.bag("420/2", "A", 5)).status()
    }))

    expect statuses == [200, 200, 201]
    expect listed("/review", "written_label") == ["240/1", "420/2"]
    expect listed("/relabeling", "id").is_empty()
  })
}

import json { Json }
import keys
import tasks
import server/scenarios
import ./scenes {
  add_assistant, add_bag, add_layer, confirm, listed, registrar, renumber, show_find, start_dig,
  with_server,
}

with scenarios, Keys, keys.KeyChecks = scenes.fake_keys()

test "the work is listed box by box, without the finds that are held or already right" {
  with_server(() => {
    (_, in_b) = (add_layer(105, "A"), add_layer(105, "B"))
    for (label, box) in [("105/1", "B2"), ("105/2", "B1"), ("105", "B2")] {
      _ = add_bag(label, "B", box: box)
    }

    _ = add_bag("105/1", "A")
    _ = add_bag("105/3", none)
    expect listed("/relabeling", "id").is_empty()

    _ = renumber(in_b, 205)
    expect registrar().get("/relabeling/boxes").json_at("items")
      == `[{"box":"B1","to_relabel":1},{"box":"B2","to_relabel":2}]`
    expect listed("/relabeling", "new_label") == ["205/2", "205/1", "205/3"]
    expect listed("/relabeling?box=b2", "written_label") == ["105/1", "105"]
  })
}

test "a box's list has all of its bags, even if its name was pasted with invisible marks" {
  with_server(() => {
    _ = renumber(add_layer(105, "A"), 205)
    for box in ["Box 7", "\u{feff}Box 7", "Box\u{a0}7"] { _ = add_bag("105", "A", box: box) }
    expect listed("/relabeling?box=Box+7", "id") == ["1", "2", "3"]
    expect listed("/relabeling/boxes", "box") == ["BOX 7"]
  })
}

test "a second correction withdraws the waiting labels, until it's undone" {
  with_server(() => {
    layer = add_layer(105, "A")
    _ = add_bag("105/1", "A")
    for (number, work) in [(205, "205/1"), (305, "305/1"), (205, "205/1")] {
      _ = renumber(layer, number)
      expect listed("/relabeling", "new_label") == [work]
    }

    _ = renumber(layer, 105)
    expect listed("/relabeling", "new_label").is_empty()
  })
}

test "a waiting label is changed if a bag turns up that has it" {
  with_server(() => {
    id = add_bag("105/1", "A")
    _ = renumber(add_layer(105, "A"), 205)
    _ = add_bag("205/1", "C")
    expect show_find(id).text_at("new_label") == "205/2"
  })
}

test "there's a next label after the largest that a bag can be registered with" {
  with_server(() => {
    _ = renumber(add_layer(105, "A"), 999_999_999)
    _ = add_bag("999999999/999999999", "A")
    expect show_find(add_bag("105", "A")).text_at("new_label") == "999999999/1000000000"
  })
}

test "confirming a label takes the find off its box's list, and records who did it" {
  with_server(() => {
    (ann, id) = (add_assistant("ann"), add_bag("105/1", "A"))
    _ = renumber(add_layer(105, "A"), 205)
    expect confirm(ann, id, "205/1").text_at("written_label") == "205/1"
    expect listed("/relabeling/boxes", "box").is_empty()
    expect listed("/labels/205/1", "confirmed_by") == ["2"]
    expect confirm(ann, id, "205/1").text_at("code") == "already_written"
  })
}

test "a label from another bag's line, on an old list or a new one, can't be confirmed" {
  with_server(() => {
    (layer, id, _) = (add_layer(105, "A"), add_bag("105/1", "A"), add_bag("105/2", "A"))
    for number in [205, 305] { _ = renumber(layer, number) }
    for label in ["205/2", "305/2", "305"] {
      expect confirm(registrar(), id, label).text_at("code") == "not_its_new_label"
    }

    expect show_find(id).text_at("written_label") == "105/1"
    expect confirm(registrar(), 3, "305/1").status() == 404
  })
}

test "every label that a find has had, or was to get, leads to it" {
  with_server(() => {
    (layer, id) = (add_layer(105, "B"), add_bag("105/1", "B"))
    for number in [205, 305] {
      _ = renumber(layer, number)
      _ = confirm(registrar(), id, "{number}/1")
    }

    for number in [405, 505] { _ = renumber(layer, number) }
    for at, state in ["replaced", "replaced", "written", "withdrawn", "waiting"] {
      expect listed("/labels/{at + 1}05/1", "state") == [state]
      expect listed("/labels/{at + 1}05/1", "find.new_label") == ["505/1"]
    }

    for label in ["105/1", "105"] { _ = add_bag(label, "A") }
    expect listed("/labels/105/1", "find.trench") == ["B", "A"]
    expect listed("/labels/105", "label") == ["105/1", "105/1", "105"]
    expect listed("/labels/105/2", "label").is_empty()
  })
}

test "a confirmed label is replaced if a bag turns up that had it first" {
  with_server(() => {
    id = add_bag("105/1", "A")
    _ = renumber(add_layer(105, "A"), 205)
    _ = confirm(registrar(), id, "205/1")
    _ = add_bag("205/1", "A")
    expect listed("/relabeling", "id") == ["{id}"]
    expect confirm(registrar(), id, "205/2").status() == 200
  })
}

test "when two assistants confirm one label at once, one of them is told" {
  with_server(() => {
    (assistants, id) = ([add_assistant("ann"), add_assistant("bo")], add_bag("105/1", "A"))
    _ = renumber(add_layer(105, "A"), 205)
    statuses = tasks.map_index(2, i => confirm(assistants[i], id, "205/1").status())
    expect statuses.sorted() == [200, 409]
  })
}

test "a find's work goes with it to another box" {
  with_server(() => {
    id = add_bag("105/1", "A", box: "B1")
    _ = renumber(add_layer(105, "A"), 205)
    expect scenes.move(add_assistant("ann"), id, "B9").status() == 200
    expect listed("/relabeling/boxes", "box") == ["B9"]
    expect listed("/relabeling?box=B9", "new_label") == ["205/1"]
    expect scenes.move(registrar(), 9, "B9").status() == 404
  })
}

test "a bag may turn up with a label just as that label is being confirmed on another" {
  with_server(() => {
    id = add_bag("105/1", "A")
    _ = renumber(add_layer(105, "A"), 205)
    statuses = simulate(only: [], () => tasks.map_index(3, i => match i {
      0 => confirm(registrar(), id, "205/1").status()
      1 => registrar().post("/finds", scenes.bag("205/1", "A", 5)).status()
      else => registrar().post("/finds", scenes.bag("105/2", "A", 5)).status()
    }))

    // In any order, the bag that came with 205/1 keeps it, and the other two get the next two.
    expect statuses == [200, 201, 201] and show_find(id).text_at("written_label") == "205/1"
    expect listed("/relabeling", "first_label") == ["105/1", "105/2"]
    expect listed("/relabeling", "new_label").sorted() == ["205/2", "205/3"]
  })
}

test "a label that was written before its correction was undone can still be confirmed" {
  with_server(() => {
    start_dig([105], ["105/1"], renumbered_to: [205, 105])
    reply = confirm(add_assistant("ann"), 1, "205/1")
    expect reply.status() == 200
    expect reply.text_at("written_label") == "205/1" and reply.text_at("new_label") == "105/2"
    expect listed("/relabeling?box=B1", "id") == ["1"]
    expect listed("/labels/105/1", "state") == ["replaced"]
    expect listed("/labels/205/1", "state") == ["written"]
    expect listed("/labels/205/1", "confirmed_by") == ["2"]
    expect registrar().get("/labels/205/1").json_at("items.0.confirmed_at") != "null"
  })
}

test "confirming a withdrawn label keeps a waiting one that's still needed" {
  with_server(() => {
    start_dig([105], ["105/1"], renumbered_to: [205, 305])
    expect confirm(registrar(), 1, "205/1").text_at("new_label") == "305/1"
    expect confirm(registrar(), 1, "305/1").json_at("new_label") == "null"
    for label in ["205/1", "105/1", "305/9"] {
      reply = confirm(registrar(), 1, label)
      expect reply.status() == 409 and reply.text_at("code") == "not_its_new_label"
    }
  })
}

test "a held bag's withdrawn label can be confirmed, and will do once it's placed again" {
  with_server(() => {
    start_dig([105], ["105/1"], renumbered_to: [205])
    _ = scenes.correct_origin(1, "A", none)
    reply = confirm(registrar(), 1, "205/1")
    expect reply.text_at("written_label") == "205/1" and reply.text_at("hold_reason") == "no_date"
    expect listed("/relabeling", "id").is_empty()

    placed = scenes.correct_origin(1, "A", 5)
    expect placed.int_at("layer_id") == 1 and placed.json_at("new_label") == "null"
  })
}

test "confirming a withdrawn label that will do withdraws the waiting one" {
  with_server(() => {
    start_dig([105], ["105/1"], renumbered_to: [205])
    _ = scenes.see(registrar(), [(add_bag("105", none), "205/1")])
    expect show_find(1).text_at("new_label") == "205/2"
    expect confirm(registrar(), 1, "205/1").json_at("new_label") == "null"
    expect listed("/labels/205/2", "state") == ["withdrawn"]
  })
}

test "a bag stays on its list if the label that's confirmed is one that another came with" {
  with_server(() => {
    start_dig([105], ["105/1"], renumbered_to: [205])
    _ = add_bag("205/1", "A")
    expect confirm(registrar(), 1, "205/1").text_at("written_label") == "205/1"
    expect listed("/relabeling?box=B1", "new_label") == ["205/2"]
    expect listed("/labels/205/1", "state") == ["written", "written"]
  })
}

test "a struck-out bag's withdrawn label can be confirmed, and it's listed once it's restored" {
  with_server(() => {
    start_dig([105], ["105/1"], renumbered_to: [205, 105])
    _ = scenes.strike_out(1)
    expect confirm(registrar(), 1, "205/1").text_at("written_label") == "205/1"
    expect listed("/relabeling", "id").is_empty()
    expect scenes.restore(1).text_at("new_label") == "105/2"
  })
}

test "withdrawn labels that are confirmed at once each get a new label of their own" {
  with_server(() => {
    _ = add_bag("105/2", "A")
    start_dig([105], ["105/1"], renumbered_to: [205, 105])
    statuses = simulate(only: [], () => {
      tasks.map_index(2, i => confirm(registrar(), i + 1, "205/{2 - i}").status())
    })

    expect statuses == [200, 200]
    expect listed("/relabeling", "new_label").sorted() == ["105/3", "105/4"]
  })
}

data Line is Json { id: Int, has_twin: Bool }

fn twins(box: Str) -> List<(Int, Bool)> {
  lines = json.decode<List<Line>>(registrar().get("/relabeling?box={box}").json_at("items"))
  lines.map(line => (line.id, line.has_twin))
}

test "a box's list warns of a bag that reads the same, and is held or in another layer" {
  with_server(() => {
    for trench in ["A", "B"] {
      _ = (add_layer(600, trench, last: none), add_bag("600/1", trench))
    }

    _ = (add_bag("600", "B"), add_bag("600", "B"), renumber(2, 601))
    expect twins("B1") == [(2, true), (3, false), (4, false)]

    expect show_find(add_bag("600", "A", none)).text_at("hold_reason") == "no_date"
    expect twins("B1") == [(2, true), (3, true), (4, true)]

    _ = scenes.strike_out(5)
    _ = scenes.move(registrar(), 1, "B2")
    expect twins("B1") == [(2, false), (3, false), (4, false)]
  })
}

test "a twin may be of any kind, or missing, but not in a layer that's merged with the bag's" {
  with_server(() => {
    _ = (add_layer(600, "A"), add_layer(600, "B"), add_bag("600/1", "B"), renumber(2, 601))
    _ = registrar().post("/finds", scenes.bag("600/1", "A", 5).replace("bag", "drawing"))
    expect scenes.see(registrar(), [(1, "600/1")], complete: true).json_at("missing") == "[2]"
    expect registrar().get("/relabeling").json_at("items.0")
      == show_find(1).body.trim_suffix("}") + `,"has_twin":true}`

    _ = scenes.merge(1, into: 2)
    expect twins("B1") == [(1, false)]
  })
}

test "bags that read the same stay so after a merge, and aren't twins when it's renumbered" {
  with_server(() => {
    for trench in ["A", "B"] {
      _ = (add_layer(120, trench, last: none), add_bag("120/1", trench))
    }

    expect scenes.merge(2, into: 1).status() == 200 and scenes.waiting() == ["-", "-"]
    expect listed("/labels/120/1", "state") == ["written", "written"]

    _ = renumber(1, 220)
    expect scenes.waiting() == ["220/1", "220/2"] and twins("B1") == [(1, false), (2, false)]
  })
}

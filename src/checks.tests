import keys
import tasks
import server/scenarios { Reply, TestClient, anonymous }
import ./scenes {
  add_assistant, add_bag, add_layer, confirm, listed, registrar, renumber, see, show_find, waiting,
  with_server,
}

with scenarios, Keys, keys.KeyChecks = scenes.fake_keys()

// Returns the client of an assistant, account 2, who has this many bags to relabel from 105 to 205.
fn assistant_with_work(count: Int) -> TestClient {
  scenes.start_dig([105], List.filled_by(count, at => "105/{at + 1}"), renumbered_to: [205])
  add_assistant("ann")
}

// Returns one field of each entry in a check's answer, with "-" for null.
fn answered(reply: Reply, field: Str) -> List<Text> {
  expect reply.status() == 201
  json.parse(reply.body).at("seen").items().map(entry => entry.at(field).opt_text() else "-")
}

test "a check confirms a box's labels, and its answer never changes" {
  with_server(() => {
    ann = assistant_with_work(3)
    reply = see(ann, [(1, "205/1"), (2, "205/2"), (3, "105/3")], box: "b1", complete: true)
    expect reply.text_at("box") == "B1" and reply.json_at("complete") == "true"
    expect reply.int_at("id") == 1 and reply.int_at("checked_by") == 2
    expect answered(reply, "result") == ["confirmed", "confirmed", "unchanged"]
    expect answered(reply, "new_label") == ["-", "-", "205/3"]
    expect reply.json_at("seen.0")
      == `{"find_id":1,"label":"205/1","result":"confirmed","was":"105/1",`
        + `"moved_from":null,"new_label":null,"hold_reason":null}`
    expect reply.json_at("missing") == "[]"
    expect listed("/relabeling?box=B1", "id") == ["3"]
    expect listed("/labels/205/1", "confirmed_by") == ["2"]
    expect ann.get("/labels/105/3").json_at("items.0.confirmed_by") == "null"

    expect confirm(ann, 3, "205/3").status() == 200
    expect ann.get("/box-checks/1").body == reply.body
    expect ann.get("/box-checks/2").status() == 404
  })
}

test "a check undoes a mistaken confirmation, and another can undo that" {
  with_server(() => {
    ann = assistant_with_work(1)
    _ = confirm(registrar(), 1, "205/1")
    back = see(ann, [(1, "105/1")])
    expect answered(back, "result") == ["corrected"] and answered(back, "was") == ["205/1"]
    expect answered(back, "new_label") == ["205/2"]
    expect listed("/labels/105/1", "state") == ["written"]
    expect listed("/labels/105/1", "confirmed_by") == ["2"]
    expect listed("/labels/205/1", "state") == ["replaced"]
    refused = confirm(ann, 1, "205/1")
    expect refused.status() == 409 and refused.text_at("code") == "not_its_new_label"

    scenarios.wait(1m)
    again = see(ann, [(1, "205/1")])
    expect answered(again, "result") == ["corrected"] and answered(again, "new_label") == ["-"]
    expect listed("/labels/205/2", "state") == ["withdrawn"]
    expect listed("/labels/205/1", "confirmed_by") == ["2"]
    expect listed("/labels/205/1", "confirmed_at") == [again.text_at("checked_at")]
  })
}

test "a check confirms the withdrawn label of a bag that's held or struck out" {
  with_server(() => {
    ann = assistant_with_work(2)
    _ = scenes.correct_origin(1, "A", none)
    _ = scenes.strike_out(2)
    reply = see(ann, [(2, "205/2"), (1, "205/1")])
    expect answered(reply, "result") == ["confirmed", "confirmed"]
    expect answered(reply, "hold_reason") == ["-", "no_date"]
    expect listed("/finds", "written_label") == ["205/1", "205/2"]
  })
}

test "a bag moves to the box that it's seen in, and checks are listed by box" {
  with_server(() => {
    ann = assistant_with_work(1)
    for (box, moved_from) in [("B1", "-"), ("B2", "B1"), ("B1", "B2")] {
      expect answered(see(ann, [(1, "105/1")], box), "moved_from") == [moved_from]
      expect listed("/relabeling?box={box}", "new_label") == ["205/1"]
    }

    expect listed("/box-checks?box=b1", "id") == ["1", "3"]
    page = ann.get("/box-checks?limit=1")
    checked_at = page.json_at("items.0.checked_at")
    expect page.json_at("items")
      == `[{"id":1,"box":"B1","complete":false,"checked_by":2,"checked_at":` + checked_at + `}]`
    expect listed("/box-checks?after={page.text_at("next")}", "id") == ["2", "3"]
  })
}

test "a refused check changes nothing" {
  with_server(() => {
    ann = assistant_with_work(2)
    for (id, label, status) in [
      (99, "205/2", 404),
      (0, "205/2", 404),
      (1, "205/1", 400),
      (2, "205A", 400),
      (2, "205/1000000000", 400),
    ] {
      expect see(ann, [(1, "205/1"), (id, label)], complete: true).status() == status
    }

    // Most of these finds are unknown, but the size is looked at first.
    for (size, status) in [(500, 404), (501, 400)] {
      expect see(ann, List.filled_by(size, at => (at + 1, "205"))).status() == status
    }

    expect ann.post("/box-checks", `{"box":"B1","complete":true}`).status() == 400
    expect see(anonymous(), [(1, "205/1")]).status() == 401

    expect show_find(1).text_at("written_label") == "105/1"
    expect show_find(1).text_at("new_label") == "205/1"
    expect listed("/missing", "id").is_empty() and listed("/box-checks", "id").is_empty()

    accepted = ann.post("/box-checks", `{"box":"B1","seen":[]}`)
    expect accepted.int_at("id") == 1 and accepted.json_at("complete") == "false"
  })
}

test "a bag gets another label if the one that it's waiting for is seen on another bag" {
  with_server(() => {
    ann = assistant_with_work(2)
    expect answered(see(ann, [(2, "205/1")]), "result") == ["corrected"]
    expect waiting() == ["205/3", "205/2"]

    // If it had been written after all, it will do.
    expect confirm(ann, 1, "205/1").status() == 200
    expect waiting() == ["-", "205/2"]
  })
}

test "a label that's seen on two bags stays on the one that it was issued to, in either order" {
  ids = each([1, 2], [2, 1])
  with_server(() => {
    reply = see(assistant_with_work(2), ids.map(id => (id, "205/1")))
    for at, result in answered(reply, "result") {
      expect result == if ids[at] == 1 { "confirmed" } else { "corrected" }
    }

    expect waiting() == ["-", "205/2"]
    expect listed("/labels/205/3", "state").is_empty()
  })
}

test "two bags that were given each other's labels both get new ones, in order of id" {
  with_server(() => {
    reply = see(assistant_with_work(2), [(2, "205/1"), (1, "205/2")])
    expect answered(reply, "result") == ["corrected", "corrected"]
    expect waiting() == ["205/3", "205/4"]
  })
}

test "a stray label with the right number will do, until it's on record for another find" {
  with_server(() => {
    ann = assistant_with_work(1)
    expect answered(see(ann, [(1, "205/7")]), "result") == ["corrected"]
    expect listed("/labels/205/1", "state") == ["withdrawn"]
    expect listed("/labels/205/7", "confirmed_by") == ["2"]

    _ = add_bag("105", "A")
    expect waiting() == ["-", "205/8"]
    _ = add_bag("205/7", "A")
    expect waiting() == ["205/1", "205/8", "-"]
    _ = see(ann, [(1, "205"), (2, "205")])
    _ = add_bag("205", "A")
    expect waiting() == ["-", "-", "-", "-"]
  })
}

test "a stray label is spoiled by the same one on another bag, even once that has been replaced" {
  with_server(() => {
    ann = assistant_with_work(2)
    for id in 1..=2 { _ = see(ann, [(id, "205/7")]) }
    expect waiting() == ["205/1", "205/2"]
    _ = see(ann, [(1, "205/1"), (2, "205/2")])
    expect answered(see(ann, [(1, "205/7")]), "new_label") == ["205/8"]
  })
}

test "a label that's over a first label's limit can only be seen on the bag that it was issued to" {
  with_server(() => {
    ann = assistant_with_work(1)
    _ = (see(ann, [(1, "205/999999999")]), add_bag("105", "A"))
    expect see(ann, [(1, "205/1000000000")]).status() == 400
    for (label, result) in [
      ("205/1000000000", "confirmed"),
      ("205/1000000000", "unchanged"),
      ("205", "corrected"),
      ("205/1000000000", "corrected"),
    ] {
      expect answered(see(ann, [(2, label)]), "result") == [result]
    }
  })
}

test "a bag is held while its label has a number that nothing accounts for, or until it's decided" {
  with_server(() => {
    ann = add_assistant("ann")
    _ = (add_layer(105, "A", last: none), add_layer(150, "A", last: none), add_bag("150/3", "A"))
    reply = see(ann, [(1, "105/3")])
    expect answered(reply, "result") == ["corrected"] and waiting() == ["-"]
    expect answered(reply, "hold_reason") == ["label_in_doubt"]
    expect listed("/review", "hold_reason") == ["label_in_doubt"]
    for label in ["150/3", "105/3"] { expect listed("/labels/{label}", "find.id") == ["1"] }

    expect scenes.decide(registrar(), 1, 1).int_at("layer_id") == 1 and waiting() == ["-"]
    _ = scenes.withdraw_decision(1)
    expect scenes.correct_origin(1, "A", none).text_at("hold_reason") == "label_in_doubt"
    expect answered(see(ann, [(1, "150/3")]), "hold_reason") == ["no_date"]
  })
}

test "a bag that was placed by hand is held if a later check puts its label in doubt" {
  with_server(() => {
    ann = add_assistant("ann")
    _ = (add_layer(150, "A", last: none), add_bag("150/3", "A", none))
    _ = scenes.decide(registrar(), 1, 1)
    expect answered(see(ann, [(1, "999/4")]), "hold_reason") == ["label_in_doubt"]
    expect waiting() == ["-"] and listed("/review", "decided_layer_id") == ["1"]

    _ = see(ann, [(1, "150/3")])
    expect show_find(1).int_at("layer_id") == 1 and waiting() == ["-"]
    expect answered(see(ann, [(1, "999/4")]), "hold_reason") == ["label_in_doubt"]

    expect scenes.decide(registrar(), 1, 1).text_at("new_label") == "150/4"
    expect answered(see(ann, [(1, "999/4")]), "result") == ["unchanged"] and waiting() == ["150/4"]
  })
}

test "nothing but a decision or another label places a bag that fell into doubt after its decision" {
  with_server(() => {
    ann = assistant_with_work(1)
    _ = (scenes.decide(registrar(), 1, 1), see(ann, [(1, "999/4")]))
    _ = scenes.strike_out(1)
    _ = (scenes.restore(1), scenes.correct_origin(1, "A", none))
    _ = (scenes.merge(1, into: add_layer(305, "A")), see(ann, [(1, "999/4")]))
    expect listed("/review", "hold_reason") == ["label_in_doubt"] and waiting() == ["-"]

    expect confirm(ann, 1, "205/1").int_at("layer_id") == 2 and waiting() == ["305/1"]
  })
}

test "a decision and a check can come at once, and the bag is held if the check came last" {
  with_server(() => {
    (ann, _, _) = (add_assistant("ann"), add_layer(150, "A"), add_bag("150/3", "A"))
    replies = simulate(only: [], () => tasks.map_index(2, i => {
      if i == 0 { see(ann, [(1, "999/4")]) } else { scenes.decide(registrar(), 1, 1) }
    }))

    expect answered(replies[0], "hold_reason") == ["label_in_doubt"]
    is_check_first = replies[1].text_at("written_label") == "999/4"
    expect waiting() == [if is_check_first { "150/4" } else { "-" }]
  })
}

test "confirming a withdrawn label ends the doubt" {
  with_server(() => {
    ann = assistant_with_work(1)
    expect answered(see(ann, [(1, "250/1")]), "hold_reason") == ["label_in_doubt"]
    expect listed("/labels/205/1", "state") == ["withdrawn"]
    refused = renumber(1, 250)
    expect refused.status() == 409 and refused.text_at("code") == "number_on_other_finds"

    reply = confirm(ann, 1, "205/1")
    expect reply.status() == 200 and reply.int_at("layer_id") == 1 and waiting() == ["-"]
    expect listed("/labels/250/1", "state") == ["replaced"]
  })
}

test "only a label that was issued before a stray one was written accounts for its number" {
  with_server(() => {
    ann = assistant_with_work(1)
    for label in ["250/1", "250/2"] {
      expect answered(see(ann, [(1, label)]), "hold_reason") == ["label_in_doubt"]
    }

    (layer, _) = (add_layer(250, "A"), add_bag("250/2", "A"))
    expect scenes.decide(registrar(), 1, layer).text_at("new_label") == "250/3"
    expect scenes.withdraw_decision(1).text_at("hold_reason") == "label_in_doubt"
    expect answered(see(ann, [(1, "250/2")]), "hold_reason") == ["label_in_doubt"]

    _ = (scenes.decide(registrar(), 1, layer), confirm(ann, 1, "250/3"))
    expect scenes.withdraw_decision(1).int_at("layer_id") == 1
    expect answered(see(ann, [(1, "250/2")]), "new_label") == ["205/1"]
  })
}

test "a struck-out bag's label is only held in doubt once it's restored" {
  with_server(() => {
    ann = assistant_with_work(1)
    _ = scenes.strike_out(1)
    expect answered(see(ann, [(1, "250")]), "hold_reason") == ["-"]
    expect scenes.restore(1).text_at("hold_reason") == "label_in_doubt"
  })
}

test "a check doesn't point out a struck-out bag, even if its number is wrong" {
  with_server(() => {
    scenes.start_dig([700], ["700/1"])
    _ = (scenes.strike_out(1), renumber(1, 701))
    reply = see(registrar(), [(1, "700/1")])
    expect answered(reply, "result") == ["unchanged"]
    expect answered(reply, "new_label") == ["-"] and answered(reply, "hold_reason") == ["-"]
    expect scenes.restore(1).text_at("new_label") == "701/1"
  })
}

test "a complete check marks the bags that it didn't see as missing, until they turn up" {
  with_server(() => {
    (ann, layer) = (add_assistant("ann"), add_layer(105, "A", last: none))
    for item in 1..=4 { _ = add_bag("105/{item}", "A") }
    _ = scenes.strike_out(4)
    expect see(ann, [(1, "105/1")], complete: true).json_at("missing") == "[2,3]"

    _ = renumber(layer, 205)
    expect ann.get("/relabeling/boxes").json_at("items") == `[{"box":"B1","to_relabel":1}]`
    expect listed("/missing", "id") == ["2", "3"]
    expect listed("/missing", "new_label") == ["205/2", "205/3"]

    found = see(ann, [(2, "105/2")], box: "B2")
    expect answered(found, "result") == ["unchanged"] and answered(found, "moved_from") == ["B1"]
    expect listed("/relabeling?box=B2", "new_label") == ["205/2"]
    expect see(ann, []).json_at("missing") == "[3]"

    expect confirm(ann, 3, "205/3").json_at("missing") == "false"
    expect listed("/missing", "id").is_empty()
    expect listed("/box-checks?box=B1", "id") == ["1", "3"]
    expect ann.get("/box-checks/1").json_at("missing") == "[2,3]"
  })
}

test "a box of over 500 bags is checked by a complete check, and then by one of the rest" {
  set_time_limit(5m)
  with_server(() => {
    scenes.start_dig([800], List.filled_by(600, at => "800/{at + 1}"), renumbered_to: [801])
    as_registered = List.filled_by(600, at => (at + 1, "800/{at + 1}"))
    first = see(registrar(), as_registered[..500], complete: true)
    expect json.decode<List<Int>>(first.json_at("missing")) == List.filled_by(100, at => 501 + at)

    expect see(registrar(), as_registered[500..599]).json_at("missing") == "[600]"
    expect registrar().get("/relabeling/boxes").json_at("items")
      == `[{"box":"B1","to_relabel":599}]`
  })
}

test "a bag stays missing until it's seen, moved, confirmed or struck out" {
  with_server(() => {
    ann = assistant_with_work(5)
    _ = see(ann, [], complete: true)
    _ = (renumber(1, 305), scenes.correct_origin(5, "A", none), scenes.decide(registrar(), 5, 1))
    expect confirm(ann, 5, "105/5").status() == 409
    expect scenes.restore(5).json_at("missing") == "true"

    _ = (see(ann, [(1, "105/1")]), scenes.move(ann, 2, "B1"), confirm(ann, 3, "205/3"))
    _ = scenes.strike_out(4)
    _ = scenes.restore(4)
    expect listed("/missing?box=b1", "id") == ["5"] and listed("/missing?box=B2", "id").is_empty()
    expect listed("/relabeling", "id") == ["1", "2", "3", "4"]
  })
}

test "a stray label may be seen just as it's being issued to another bag, and seen on a third" {
  with_server(() => {
    ann = assistant_with_work(2)
    statuses = simulate(only: [], () => tasks.map_index(3, i => match i {
      0 => ann.post("/finds", scenes.bag("105/3", "A", 5)).status()
      else => see(ann, [(i, "205/3")]).status()
    }))

    // In any order, all three need a new label, and none is told to write that one.
    expect statuses == [201, 201, 201]
    expect listed("/relabeling", "written_label") == ["205/3", "205/3", "105/3"]
    expect Set.of(waiting()).size == 3 and not waiting().has("205/3")
  })
}

test "a check and a confirmation of one label can come at once, and only one of them confirms it" {
  with_server(() => {
    ann = assistant_with_work(1)
    replies = simulate(only: [], () => tasks.map_index(2, i => {
      if i == 0 { see(ann, [(1, "205/1")]) } else { confirm(registrar(), 1, "205/1") }
    }))

    is_check_first = answered(replies[0], "result") == ["confirmed"]
    expect replies[1].status() == if is_check_first { 409 } else { 200 }
    expect ann.get("/labels/205/1").int_at("items.0.confirmed_by")
      == if is_check_first { 2 } else { 1 }
  })
}

test "a retry doesn't record a check twice, even if a reply is lost" {
  with_server(() => {
    ann = assistant_with_work(2).with_header("idempotency-key", "k")
    _ = simulate(only: [:lost_reply], () => see(ann, [(1, "205/1")], complete: true))
    expect answered(see(ann, [(1, "205/1")], complete: true), "result") == ["confirmed"]
    expect listed("/box-checks", "id").size == 1
  })
}

test "a bag that an older build stored can be checked, even if its box's name is invisible" {
  rows: List<Sql> = [
    """
      with added as (
        insert into find (kind, description, box, first_label, written_label, hold_reason)
        values ('bag', '', chr(8203), '105', '105', 'no_trench') returning id)
      insert into label (find_id, text, is_issued) select id, '105', false from added
      """,
  ]

  scenes.with_upgraded_server(before: "box_check", rows, () => {
    expect show_find(1).json_at("missing") == "false"
    reply = see(registrar(), [(1, "105/1")])
    expect answered(reply, "moved_from") == ["\u{200b}"]
    expect answered(reply, "hold_reason") == ["no_trench"]
    expect registrar().get("/box-checks/1").body == reply.body
  })
}

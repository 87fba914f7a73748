// Tests of the server as a whole.
import sql
import tasks
import server/access_test { Customer }
import server/request_search
import server/scenarios { anonymous, kill, start }
import server/test_db
import ./scenes {
  add_assistant, add_bag, add_layer, bag, confirm, listed, registrar, renumber, show_find,
  with_server,
}

with scenarios, Keys, KeyChecks = scenes.fake_keys()

test "only a registrar hands out tokens, and a new token ends the last one" {
  with_server(() => {
    ann = add_assistant("ann")
    expect anonymous().post("/accounts/2/token", "").status() == 401
    expect ann.post("/accounts/2/token", "").status() == 403
    expect registrar().post("/accounts/2/token", "").status() == 201
    expect ann.post("/accounts/2/token", "").status() == 401
  })
}

test "the admin's token is a setting, so no request can replace it or get a second one" {
  with_server(() => {
    reply = registrar().post("/accounts/1/token", "")
    expect reply.status() == 409 and reply.text_at("code") == "token_is_a_setting"
    expect registrar().get("/layers").status() == 200
  })
}

test "only a registrar changes the records, and a stranger can't even read them" {
  with_server(() => {
    ann = add_assistant("ann")
    _ = (add_layer(105, "A"), add_bag("105/1", "A"), scenes.see(registrar(), []))
    for (method, path) in [
      ("POST", "/accounts"),
      ("POST", "/layers"),
      ("PUT", "/layers/1/extent"),
      ("POST", "/layers/1/renumber"),
      ("POST", "/layers/1/merge"),
      ("POST", "/layers/1/separate"),
      ("PUT", "/layers/1/unused/105"),
      ("DELETE", "/layers/1/unused/105"),
      ("PUT", "/finds/1/origin"),
      ("PUT", "/finds/1/decision"),
      ("DELETE", "/finds/1/decision"),
      ("PUT", "/finds/1/strike-out"),
      ("DELETE", "/finds/1/strike-out"),
    ] {
      expect ann.call(method, path, "").status() == 403
    }

    for path in [
      "/layers", "/layers/1", "/layers/1/history", "/clashes", "/finds", "/finds/1", "/review",
      "/relabeling", "/relabeling/boxes", "/labels/105", "/labels/105/1", "/box-checks",
      "/box-checks/1", "/missing",
    ] {
      expect anonymous().get(path).status() == 401 and ann.get(path).status() == 200
    }
  })
}

test "a description, a reason and a stray label have limits, and a refusal changes nothing" {
  with_server(() => {
    scenes.start_dig([105], [])
    for (size, status) in [(1001, 400), (1000, 201)] {
      body = bag("105/1", "A", 5, description: "é".repeat(size))
      expect registrar().post("/finds", body).status() == status
    }

    for (size, status) in [(1001, 400), (1000, 200)] {
      expect renumber(1, 205, "é".repeat(size)).status() == status
    }

    expect scenes.see(registrar(), [(1, "205/1000000000")]).status() == 400
    for (label, status) in [("205/1000000000", 404), ("205A", 400)] {
      expect scenes.see(registrar(), [(1, label), (99, "205/2")]).status() == status
    }

    expect listed("/box-checks", "id").is_empty()
    expect show_find(1).text_at("written_label") == "105/1" and scenes.waiting() == ["205/1"]
  })
}

test "a confirmation, a correction and a new bag can come at once" {
  with_server(() => {
    (ann, layer, id) = (add_assistant("ann"), add_layer(105, "A"), add_bag("105/1", "A"))
    _ = renumber(layer, 205)
    statuses = simulate(only: [], () => tasks.map_index(3, i => match i {
      0 => confirm(ann, id, "205/1").status()
      1 => renumber(layer, 305).status()
      else => ann.post("/finds", bag("105/2", "A", 5)).status()
    }))

    // The confirmation counts whether it came before the correction or after.
    expect statuses == [200, 200, 201] and show_find(id).text_at("written_label") == "205/1"
    expect listed("/relabeling", "new_label").sorted() == ["305/1", "305/2"]
  })
}

test "whatever fails, a correction is applied to all of its finds or to none" {
  set_time_limit(5m)
  with_server(() => {
    layer = add_layer(105, "A")
    for label in ["105/1", "105/2"] { _ = add_bag(label, "A") }
    reply = simulate(() => renumber(layer, 205))

    kill()
    start([])
    is_applied = listed("/layers", "number") == ["205"]
    expect is_applied or reply.end is not :status(200)
    work = listed("/relabeling", "new_label")
    expect if is_applied { work == ["205/1", "205/2"] } else { work.is_empty() }
  })
}

fn set_up_dig(name: Str) -> Customer {
  (layer, other) = (add_layer(105, name), add_layer(110, name))
  (id, held) = (add_bag("105/1", name), add_bag("110/1", none))
  _ = scenes.merge(layer, into: other)
  _ = confirm(registrar(), id, show_find(id).text_at("new_label"))
  _ = scenes.separate(layer, 300 + layer)
  for number in [400 + other, 500 + other] { _ = renumber(other, number) }
  _ = scenes.take_back_unused(other, 400 + other)
  _ = scenes.call_unused(registrar(), other, 400 + other)
  _ = scenes.decide(registrar(), held, other)
  _ = scenes.merge(layer, into: other)  // so that there's one to separate

  assistant = add_assistant(name)
  _ = scenes.see(assistant, [(id, "105/1"), (held, "110/1")])
  _ = scenes.see(assistant, [(id, "105/1")], complete: true)
  Customer {
    people: [registrar(), assistant],
    refused: [
      (
        assistant,
        "POST PUT PATCH DELETE /* except /finds /finds/:id/box /finds/:id/confirm /box-checks",
      ),
    ],
    never_changes: [
      ([assistant], "select id, name, role, token_hash::text from account"),
      ([assistant], "select * from layer"),
      ([assistant], "select * from numbering"),
      (
        [assistant],
        // A check may get either of these held, but may not put it in any other layer.
        """
          select id, trench, found_on, decided_layer_id, decision_reason, decided_by,
            struck_out_reason, nullif(hold_reason, 'label_in_doubt'),
            case when hold_reason = 'label_in_doubt' then {other} else layer_id end
          from find where id in ({id}, {held})
          """,
      ),
    ],
  }
}

// This finds the routes by itself, so it also tries any that are added later.
test "no route lets an assistant change a layer or where a find belongs" {
  set_time_limit(5m)

  // It can't make up a label to confirm or a number that's free. The model compares every find
  // after a confirmation, and a scene above tries renumbering as an assistant.
  access_test.run(
    with_server,
    set_up_dig,
    [:shared("/*"), :untested("POST /finds/:id/confirm"), :untested("POST /layers/:id/renumber")],
    read_rows: test_db.rows,
  )
}

test "no request breaks one of the database's rules, or gets a 500" (seed: request_search.Seed) {
  set_time_limit(5m)
  request_search.run(with_server, seed, set_up_dig, requests: 300)
}

// What an older build saved. Bag 1 lost 230/7 to a slip, and bag 2 was seen as 999/4 after it had
// been placed by hand. Layer 3 was merged into 4, and that into 5.
const older_rows: List<Sql> = [
  """
    with layers as (
      insert into layer (number, merged_into, trench, first_day)
      select *, 'A', '2026-06-01'
      from (values (230, null), (150, null), (163, 5), (163, 5), (163, null)) recorded)
    insert into numbering (layer_id, number, cause, merged_into, after_find_id, given_by)
    values (1, 130, 'recorded', null, 0, 1), (2, 150, 'recorded', null, 0, 1),
      (3, 161, 'recorded', null, 0, 1), (4, 162, 'recorded', null, 0, 1),
      (5, 163, 'recorded', null, 0, 1), (1, 230, 'renumbered', null, 2, 1),
      (3, 162, 'merged', 4, 2, 1), (4, 163, 'merged', 5, 2, 1), (3, 163, 'merged', 5, 2, 1)
    """,
  """
    with bags as (
      insert into find (kind, description, box, trench, found_on, first_label, written_label,
        new_label, layer_id, correct_number, decided_layer_id, decision_reason, decided_by)
      values ('bag', '', 'B1', 'A', '2026-06-05', '130/7', '130/7', '230/7', 1, 230, null, null, null),
        ('bag', '', 'B1', 'A', null, '150/3', '150/3', null, 2, 150, 2, 'the diary says so', 1))
    insert into label (find_id, text, is_issued)
    values (1, '130/7', false), (2, '150/3', false), (1, '230/7', true)
    """,
  "insert into label (find_id, text, is_issued) values (1, '230/8', true), (2, '150/4', true)",
  "update find set new_label = '230/8' where id = 1",
  """
    with checked as (insert into box_check (box, complete, checked_by) values ('B1', false, 1)),
    seen as (
      insert into sighting (check_id, position, find_id, label, result, was, new_label)
      values (1, 0, 2, '999/4', 'corrected', '150/3', '150/4')),
    stray as (
      insert into label (find_id, text, is_issued, is_stray, confirmed_by, confirmed_at)
      values (2, '999/4', false, true, 1, now()))
    update find set written_label = '999/4', is_label_in_doubt = true, new_label = '150/4'
    where id = 2
    """,
]

test "labels, decisions and merges that an older build saved stand, and then follow today's rules" {
  scenes.with_upgraded_server(before: "layer_by_trench", older_rows, () => {
    expect scenes.waiting() == ["230/8", "150/4"]
    for first_day in [30, 1] {
      for layer in 1..=2 { _ = scenes.correct_extent(layer, "A", first_day, none) }
      expect scenes.waiting() == [if first_day == 1 { "230/8" } else { "-" }, "150/4"]
    }

    ann = add_assistant("ann")
    expect scenes.see(ann, [(2, "999/4")]).text_at("seen.0.new_label") == "150/4"
    expect scenes.see(ann, [(2, "999/5")]).text_at("seen.0.hold_reason") == "label_in_doubt"

    expect scenes.separate(4, 162).status() == 200
    part = ann.get("/layers/3")
    expect part.int_at("number") == 162 and part.int_at("merged_into") == 4
  })
}

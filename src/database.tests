// Goes around the routes, to show that the database itself refuses each of these.
import keys
import sql
import server/scenarios
import server/test_db
import ./access
import ./scenes { add_bag, add_layer, with_server }

with scenarios, Keys, keys.KeyChecks = scenes.fake_keys()

// Returns what the database said against these statements, or none if it accepted them.
fn refusal(statements: [sql.Statement]) -> Text? {
  with db.Pool = db.new_pool(), db.Db = test_db.of_scene() {
    db.transaction(tx => {
      for statement in statements { tx.execute(statement) }
    }) catch e {
      return e.operator_message()
    }
  }

  none
}

fn breaks(rule: Str, statements: [sql.Statement]) {
  message = refusal(statements) else "it was accepted"
  expect message.contains(rule)
}

test "the database refuses a write that would break a rule" {
  with_server(() => {
    for label in ["105/1", "105/2"] { _ = add_bag(label, "A") }
    _ = scenes.renumber(add_layer(105, "A"), 205)
    _ = add_bag("205/9", "A")
    (finds, labels) = (access.unguarded_finds(), access.labels())
    first = finds.where("id = 1")
    expect refusal(["update {first} set box = 'B2'"]) is none

    breaks("relabeling_is_confirmed_or_seen", [
      "update {first} set written_label = new_label, new_label = null",
    ])

    // This one is on the third bag, and the next was issued to the second.
    breaks("new_label_is_on_no_find", [
      "insert into {labels} (find_id, text, is_issued) values (1, '205/9', false)",
      "update {first} set new_label = '205/9'",
    ])
    breaks("issued_once", [
      "insert into {labels} (find_id, text, is_issued) values (1, '205/2', true)",
    ])

    // The first bag would drop off its list, be listed while it's held, or have a number that isn't
    // its layer's.
    breaks("new_label_is_correct", ["update {first} set new_label = null"])
    breaks("new_label_is_correct", ["update {first} set layer_id = null, correct_number = null"])
    breaks("has_its_layers_number", ["update {first} set new_label = null, correct_number = 105"])

    _ = scenes.confirm(scenes.registrar(), 1, "205/1")
    breaks("label_is_never_forgotten", ["delete from {labels} where text = '105/1'"])
  })
}

// Layers 1 and 2 are both 105, in trenches A and B, and layer 3 is 110. Find 1 is sorted into layer
// 1, find 2 is held since it's from trench C, and find 3 is placed in layer 1 by hand.
fn set_up_sorting() {
  for (number, trench) in [(105, "A"), (105, "B"), (110, "A")] { _ = add_layer(number, trench) }
  for trench in [some("A"), some("C"), none] { _ = add_bag("105", trench) }
  _ = scenes.decide(scenes.registrar(), 3, 1)
}

test "the database refuses a find that's guessed into a layer, or that's nowhere" {
  with_server(() => {
    set_up_sorting()
    rule = "find_is_where_it_belongs"
    breaks(rule, ["update find set layer_id = 2 where id = 1"])
    breaks(rule, ["update find set layer_id = 2 where id = 3"])
    breaks(rule, [
      "update find set layer_id = 1, correct_number = 105, hold_reason = null where id = 2",
    ])
    breaks(rule, [
      "update find set layer_id = null, correct_number = null, hold_reason = 'no_layer' where id = 1",
    ])
    breaks(rule, [
      """
        insert into find (kind, description, box, first_label, written_label, layer_id, correct_number)
        values ('bag', '', 'B1', '105', '105', 1, 105)
        """,
      "insert into label (find_id, text, is_issued) select max(id), '105', false from find",
    ])

    breaks("placed_held_or_struck_out", ["update find set hold_reason = null where id = 2"])
    breaks("placed_held_or_struck_out", [
      "update find set struck_out_reason = 'twice' where id = 1",
    ])
    breaks("placed_held_or_struck_out", [
      "update find set struck_out_reason = 'twice' where id = 2",
    ])
  })
}

test "the database refuses a change that leaves the finds as they were sorted before it" {
  with_server(() => {
    set_up_sorting()
    rule = "find_is_where_it_belongs"
    breaks(rule, ["update find set trench = 'B' where id = 1"])
    breaks(rule, ["update find set found_on = null where id = 1"])
    breaks(rule, ["update find set is_label_in_doubt = true where id = 1"])
    breaks(rule, ["update find set decided_layer_id = 2 where id = 3"])

    // Layer 1 would lose find 1, or share it with layer 2, and layer 2 would gain find 2.
    breaks(rule, ["update layer set first_day = '2026-06-06' where id = 1"])
    breaks(rule, ["update layer set last_day = '2026-06-04' where id = 1"])
    breaks(rule, ["update layer set trench = 'D' where id = 1"])
    breaks(rule, ["update layer set merged_into = 2 where id = 1"])
    breaks(rule, ["update layer set trench = 'A' where id = 2"])
    breaks(rule, ["update layer set trench = 'C' where id = 2"])
    breaks(rule, give_105_to_layer_3(after_find_id: 0))

    // These leave every find where it belongs.
    expect refusal(give_105_to_layer_3(after_find_id: 1)) is none
    expect refusal(["update layer set first_day = '2026-06-05', last_day = '2026-06-05'"]) is none
  })
}

test "the database checks a layer's finds again at each change, and by each number that it has had" {
  with_server(() => {
    _ = (scenes.renumber(add_layer(105, "A"), 205), add_bag("105", "A"))
    for _ in 0..2 {
      expect refusal(["update layer set first_day = '2026-06-02'"]) is none
      breaks("find_is_where_it_belongs", ["update layer set first_day = '2026-06-06'"])
    }
  })
}

test "the database checks a find that was placed by hand when its layer is merged" {
  with_server(() => {
    (layer, _) = (add_layer(105, "A"), add_layer(105, "B"))
    _ = scenes.decide(scenes.registrar(), add_bag("300", none), layer)
    breaks("find_is_where_it_belongs", ["update layer set merged_into = 2 where id = 1"])
  })
}

test "the database only lets a decision outrank a doubt that came before it" {
  with_server(() => {
    set_up_sorting()
    rule = "find_is_where_it_belongs"
    expect refusal(["update find set is_label_in_doubt = true where id = 3"]) is none
    breaks(rule, ["update find set is_relabeled_since_decision = true where id = 3"])

    _ = scenes.see(scenes.registrar(), [(3, "999")])
    breaks(rule, ["update find set is_relabeled_since_decision = false where id = 3"])
  })
}

fn give_105_to_layer_3(after_find_id: Int) -> List<sql.Statement> {
  [
    "update layer set number = 105 where id = 3",
    """
      insert into numbering (layer_id, number, cause, after_find_id, given_by)
      values (3, 105, 'renumbered', {after_find_id}, 1)
      """,
  ]
}

fn issue(labels: [Str]) -> sql.Statement {
  "insert into label (find_id, text, is_issued) select 1, unnest({labels}::text[]), true"
}

test "the database only lets the next labels be issued to a find with no item number" {
  with_server(() => {
    for label in ["105", "205/2", "205/7"] { _ = add_bag(label, "A") }
    for label in ["205/1", "205/3", "205/7", "205/9", "205", "305/2"] {
      breaks("issued_label_is_kept_or_next", [issue([label])])
    }

    breaks("issued_label_is_kept_or_next", [issue(["205/8", "205/10"])])
    expect refusal([issue(["205/8", "305/1", "205/9"])]) is none
  })
}

test "the database also lets a find keep its written item number, if that label isn't on record" {
  with_server(() => {
    for label in ["105/1", "205/7", "305/4"] { _ = add_bag(label, "A") }
    _ = scenes.see(scenes.registrar(), [(1, "105/4"), (2, "405/4")])
    for label in ["205/1", "205/3", "205/7", "205/9", "205", "305/4", "405/4", "505/2"] {
      breaks("issued_label_is_kept_or_next", [issue([label])])
    }

    breaks("issued_label_is_kept_or_next", [issue(["205/4", "205/5"])])
    expect refusal([issue(["205/4", "505/4", "305/5"])]) is none
    expect refusal([issue(["205/8"])]) is none
  })
}

test "the database refuses to leave an issued label on one bag once another turns up with it" {
  with_server(() => {
    _ = scenes.renumber(add_layer(105, "A"), 205)
    _ = scenes.confirm(scenes.registrar(), add_bag("105/1", "A"), "205/1")
    breaks("duplicate_is_relabeled", [
      """
        with added as (
          insert into find (kind, description, box, first_label, written_label, hold_reason)
          values ('bag', '', 'B1', '205/1', '205/1', 'no_trench') returning id)
        insert into label (find_id, text, is_issued) select id, '205/1', false from added
        """,
    ])

    _ = add_bag("205/1", none)
    breaks("duplicate_is_relabeled", ["update find set new_label = null where id = 1"])
  })
}

test "the database keeps every number that a layer has had" {
  with_server(() => {
    _ = scenes.renumber(add_layer(105, "A"), 205)
    breaks("numbering_is_never_forgotten", ["delete from numbering where number = 105"])
    breaks("numbering_is_only_marked", ["update numbering set number = 106 where number = 105"])
    breaks("numbering_is_only_marked", [
      "update numbering set after_find_id = 9 where number = 105",
    ])

    breaks("layers_number_is_on_record", ["update layer set number = 305"])
    breaks("layers_number_is_on_record", ["update layer set number = 105"])
    breaks("layers_number_is_on_record", [
      "insert into layer (number, trench, first_day) values (305, 'A', '2026-06-01')",
    ])
  })
}

test "the database keeps each label as it was recorded, and who confirmed it" {
  with_server(() => {
    for label in ["105/1", "105/2"] { _ = add_bag(label, "A") }
    _ = scenes.renumber(add_layer(105, "A"), 205)
    _ = scenes.confirm(scenes.registrar(), 1, "205/1")

    rule = "label_is_only_confirmed_or_seen"
    breaks(rule, ["update label set text = '105/3' where text = '105/1'"])
    breaks(rule, ["update label set find_id = 2 where text = '105/1'"])
    breaks(rule, ["update label set is_issued = false where text = '205/2'"])
    breaks(rule, ["update label set confirmed_by = null where text = '205/1'"])
    breaks(rule, ["update label set is_stray = true where text = '205/2'"])

    // Not even a check can rewrite one.
    for (id, text, is_issued) in [(2, "205/3", true), (1, "205/2", true), (2, "205/2", false)] {
      breaks(rule, [
        """
          update label set find_id = {id}, text = {text}, is_issued = {is_issued},
            confirmed_by = 1, confirmed_at = now()
          where text = '205/2'
          """,
        "update find set written_label = {text}, new_label = null where id = {id}",
        "insert into label (find_id, text, is_issued) select 2, '205/3', true where {id} = 1",
        "update find set new_label = '205/3' where new_label = '205/2'",
        record_sighting("B1", text, id),
      ])
    }

    breaks("first_label_is_final", ["update find set first_label = '105/3' where id = 1"])
    breaks("find_starts_as_written", [
      """
        with added as (
          insert into find (kind, description, box, first_label, written_label, hold_reason)
          values ('bag', '', 'B1', '105/3', '305/1', 'no_trench') returning id)
        insert into label (find_id, text, is_issued) select id, '305/1', false from added
        """,
    ])
  })
}

test "the database only changes a written label together with a confirmation of that label" {
  with_server(() => {
    (layer, id) = (add_layer(105, "A"), add_bag("105/1", "A"))
    for number in [205, 305, 405] { _ = scenes.renumber(layer, number) }
    for label in ["205/1", "305/1"] { _ = scenes.confirm(scenes.registrar(), id, label) }
    _ = scenes.correct_origin(id, "A", none)
    scenarios.wait(1s)

    // The first two were replaced, and the last is withdrawn.
    for label in ["105/1", "205/1", "405/1"] {
      breaks("relabeling_is_confirmed_or_seen", ["update find set written_label = {label}"])
    }

    confirmation: sql.Statement =
      "update label set confirmed_by = 1, confirmed_at = now() where text = '405/1'"
    breaks("confirmed_label_is_written", [confirmation])
    expect refusal([confirmation, "update find set written_label = '405/1'"]) is none
  })
}

test "the database checks the finds again when a number is called unused, or that's taken back" {
  with_server(() => {
    layer = add_layer(140, "A")
    _ = (scenes.renumber(layer, 420), scenes.renumber(layer, 240), add_bag("420/7", "A"))
    for (rule, number) in [("find_is_where_it_belongs", 420), ("recorded_number_was_used", 140)] {
      breaks(rule, [
        "update numbering set unused_reason = 'a slip', unused_by = 1 where number = {number}",
      ])
    }

    _ = scenes.call_unused(scenes.registrar(), layer, 420)
    breaks("unused_mark_is_whole", ["update numbering set unused_reason = null"])
    breaks("find_is_where_it_belongs", [
      "update numbering set unused_reason = null, unused_by = null",
    ])
    breaks("find_is_where_it_belongs", [
      "update find set layer_id = 1, correct_number = 240, hold_reason = null, new_label = '240/7'",
    ])
  })
}

test "the database only puts a find back on an earlier label together with a check that saw it" {
  with_server(() => {
    _ = (scenes.renumber(add_layer(105, "A"), 205), add_bag("105/1", "A"))
    for label in ["105/1", "205/1"] { _ = scenes.see(scenes.registrar(), [(1, label)]) }
    scenarios.wait(1s)

    breaks("label_is_only_confirmed_or_seen", [
      "update label set confirmed_by = 1, confirmed_at = now() where text = '205/1'",
    ])
    _ = scenes.correct_origin(1, "A", none)
    breaks("relabeling_is_confirmed_or_seen", ["update find set written_label = '105/1'"])

    breaks("register_says_what_was_seen", [record_sighting("B1", "105/1")])
    breaks("register_says_what_was_seen", [record_sighting("B2", "205/1")])
    expect refusal([record_sighting("B1", "205/1")]) is none

    breaks("box_check_is_final", ["update box_check set complete = true"])
    breaks("sighting_is_final", ["update sighting set new_label = null"])
  })
}

fn record_sighting(box: Str, label: Str, find_id: Int = 1) -> sql.Statement {
  """
    with added as (
      insert into box_check (box, complete, checked_by) values ({box}, false, 1) returning id)
    insert into sighting (check_id, position, find_id, label, result, was)
    select id, 0, {find_id}, {label}, 'unchanged', {label} from added
    """
}

test "the database refuses to leave a stray label on a bag once it's on record for another" {
  with_server(() => {
    _ = (add_layer(105, "A"), add_bag("105/1", "A"), add_bag("105/2", "A"))
    _ = scenes.see(scenes.registrar(), [(1, "105/7")])
    for is_stray in [false, true] {
      breaks("shared_stray_is_relabeled", [
        "insert into label (find_id, text, is_issued, is_stray) values (2, '105/7', false, {is_stray})",
      ])
    }

    _ = scenes.see(scenes.registrar(), [(2, "105/7")])
    for id in 1..=2 {
      breaks("shared_stray_is_relabeled", ["update find set new_label = null where id = {id}"])
    }
  })
}

test "the database refuses a find that's both missing and struck out" {
  with_server(() => {
    _ = scenes.strike_out(add_bag("105", "A"))
    breaks("struck_out_is_not_missing", ["update find set missing = true"])
  })
}

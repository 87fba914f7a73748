import keys
import server/scenarios
import server/test_db
import ./database
import ./main
import ./scenes { add_assistant, add_bag, add_layer, bag, listed, registrar, with_server }

with scenarios, Keys, keys.KeyChecks = scenes.fake_keys()

test "bags, samples and drawings are sorted by trench and date as they're registered" {
  with_server(() => {
    ann = add_assistant("ann")
    (in_a, in_b) = (add_layer(105, "A"), add_layer(105, "B"))
    for kind in ["bag", "sample", "drawing"] {
      find = ann.post("/finds", bag("105/1", "b", 5).replace("bag", kind))
      expect find.status() == 201 and find.int_at("layer_id") == in_b
    }

    _ = add_bag("105", "A", box: "B2")
    expect listed("/finds?layer_id={in_b}", "kind") == ["bag", "sample", "drawing"]
    expect listed("/finds?layer_id={in_a}", "written_label") == ["105"]
    expect listed("/finds?box=b2", "id") == ["4"] and listed("/finds?trench=A", "id") == ["4"]
    expect ann.get("/finds/5").status() == 404
  })
}

test "finds are sorted again when a layer is recorded after them" {
  with_server(() => {
    id = add_bag("105/1", "A")
    expect scenes.show_find(id).text_at("hold_reason") == "no_layer"

    layer = add_layer(105, "A")
    expect scenes.show_find(id).int_at("layer_id") == layer

    _ = add_layer(105, "A", 5, 20)
    expect scenes.show_find(id).text_at("hold_reason") == "several_layers"
    expect scenes.show_find(id).json_at("layer_id") == "null"
  })
}

test "a find that makes no sense is refused" {
  with_server(() => {
    for body in [
      bag("pottery", "A", 5),
      bag("105/1000000000", "A", 5),
      bag("105", "A", 31),
      bag("105", "", 5),
      bag("105", "A", 5, box: ""),
      bag("105", "A", 5).replace("bag", "crate"),
    ] {
      expect registrar().post("/finds", body).status() == 400
    }
  })
}

test "a retry doesn't register a bag twice, even if a reply is lost" {
  with_server(() => {
    ann = add_assistant("ann").with_header("idempotency-key", "k")
    _ = simulate(only: [:lost_reply], () => ann.post("/finds", bag("105/1", "A", 5)))
    expect ann.post("/finds", bag("105/1", "A", 5)).status() == 201
    expect listed("/finds", "id").size == 1
  })
}

test "an invisible mark in a trench's name doesn't hide one of the layers that a find fits" {
  with_server(() => {
    for trench in ["A", "A\u{200b}"] { _ = add_layer(105, trench) }
    expect scenes.show_find(add_bag("105/1", "A")).json_at("hold_reason") == `"several_layers"`
  })
}

test "names that were stored with invisible marks are still listed and sorted, and can be put right" {
  inserts: List<Sql> = [
    """
      with added as (
        insert into find (kind, description, box, trench, found_on, first_label, written_label, hold_reason)
        select 'bag', '', box, 'A' || chr(8203), '2026-06-05', '105', '105', 'no_layer'
        from unnest(array[chr(8203), 'B  1' || chr(8203), 'B2']) box returning id)
      insert into label (find_id, text, is_issued) select id, '105', false from added
      """,
  ]

  test_db.run(main.main, database.Migrations.steps, inserts: inserts, () => {
    layer = add_layer(205, "A")
    _ = add_layer(105, "A")
    expect listed("/review", "box") == ["\u{200b}", "B  1\u{200b}", "B2"]
    expect scenes.correct_origin(3, "A\u{200b}", 5).int_at("correct_number") == 105

    for id in 1..=3 { _ = scenes.decide(registrar(), id, layer) }
    next = registrar().get("/relabeling?limit=1").text_at("next")
    expect listed("/relabeling?after={next}", "id") == ["3", "1"]
    expect scenes.move(registrar(), 2, "B1").text_at("box") == "B1"
  })
}

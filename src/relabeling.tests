import keys
import server/scenarios
import ./scenes { add_bag, add_layer, listed, registrar, renumber, show_find, with_server }

with scenarios, Keys, keys.KeyChecks = scenes.fake_keys()

test "the work is listed box by box, without the finds that are held or already right" {
  with_server(() => {
    (_, in_b) = (add_layer(105, "A"), add_layer(105, "B"))
    for (label, box) in [("105/1", "B2"), ("105/2", "B1"), ("105", "B2")] {
      _ = add_bag(label, "B", box: box)
    }

    _ = add_bag("105/1", "A")
    _ = add_bag("105/3", none)
    expect listed("/relabeling", "id").is_empty()

    _ = renumber(in_b, 205)
    expect registrar().get("/relabeling/boxes").json_at("items")
      == `[{"box":"B1","to_relabel":1},{"box":"B2","to_relabel":2}]`
    expect listed("/relabeling", "new_label") == ["205/2", "205/1", "205/3"]
    expect listed("/relabeling?box=b2", "written_label") == ["105/1", "105"]
  })
}

test "a second correction withdraws the waiting labels, and they're never used again" {
  with_server(() => {
    layer = add_layer(105, "A")
    _ = add_bag("105/1", "A")
    for (number, work) in [(205, "205/1"), (305, "305/1"), (205, "205/2")] {
      _ = renumber(layer, number)
      expect listed("/relabeling", "new_label") == [work]
    }

    _ = renumber(layer, 105)
    expect listed("/relabeling", "new_label").is_empty()
  })
}

test "a waiting label is changed if a bag turns up that has it" {
  with_server(() => {
    id = add_bag("105/1", "A")
    _ = renumber(add_layer(105, "A"), 205)
    _ = add_bag("205/1", "C")
    expect show_find(id).text_at("new_label") == "205/2"
  })
}

test "there's a next label after the largest that a bag can be registered with" {
  with_server(() => {
    _ = renumber(add_layer(105, "A"), 999_999_999)
    _ = add_bag("999999999/999999999", "A")
    expect show_find(add_bag("105", "A")).text_at("new_label") == "999999999/1000000000"
  })
}

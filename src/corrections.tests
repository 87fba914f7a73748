import keys
import server/scenarios
import ./scenes { add_assistant, add_bag, add_layer, listed, renumber, show_find, with_server }

with scenarios, Keys, keys.KeyChecks = scenes.fake_keys()

test "renumbering one trench's layer corrects its finds, and leaves their written labels" {
  with_server(() => {
    (_, in_b) = (add_layer(105, "A"), add_layer(105, "B"))
    for trench in ["A", "B"] { _ = add_bag("105/1", trench) }

    body = `{"number":205,"reason":"used twice"}`
    expect add_assistant("ann").post("/layers/{in_b}/renumber", body).status() == 403
    expect renumber(in_b, 205).int_at("number") == 205

    expect listed("/finds", "correct_number") == ["105", "205"]
    expect listed("/finds", "written_label") == ["105/1", "105/1"]
    expect listed("/clashes", "number").is_empty()
    expect listed("/layers?number=105", "number") == ["105", "205"]
    expect listed("/layers/{in_b}/history", "cause") == ["recorded", "renumbered"]
  })
}

test "a bag that's registered after a correction may have either number on it" {
  with_server(() => {
    _ = renumber(add_layer(105, "B"), 205)
    for label in ["105/1", "205/1"] {
      expect show_find(add_bag(label, "B")).int_at("correct_number") == 205
    }
  })
}

test "a layer can't take a number that means something else" {
  with_server(() => {
    (layer, other) = (add_layer(105, "A"), add_layer(106, "A"))
    _ = add_bag("300/1", "A")
    _ = renumber(other, 206)

    expect renumber(layer, 105).text_at("code") == "same_number"
    expect renumber(layer, 206).text_at("code") == "number_in_use"
    expect renumber(layer, 106).text_at("code") == "number_retired"
    expect renumber(layer, 300).text_at("code") == "number_on_other_finds"
    expect renumber(99, 400).status() == 404
    expect listed("/layers/{layer}/history", "number") == ["105"]
  })
}

test "a layer can go back to its own number, if no other still has it" {
  with_server(() => {
    (in_a, in_b) = (add_layer(105, "A"), add_layer(105, "B"))
    _ = add_bag("105/1", "B")
    _ = renumber(in_b, 205)
    expect renumber(in_b, 105).text_at("code") == "number_in_use"

    _ = renumber(in_a, 305)
    expect renumber(in_a, 105).text_at("code") == "number_on_other_finds"
    expect renumber(in_b, 105).status() == 200
  })
}

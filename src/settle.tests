// Which label a find is given when the context number on it is wrong.
import keys
import server/scenarios
import ./scenes {
  add_assistant, add_bag, add_layer, confirm, listed, registrar, renumber, see, waiting,
  with_server,
}

with scenarios, Keys, keys.KeyChecks = scenes.fake_keys()

fn record(layers: [Int], bags: [Str]) {
  for number in layers { _ = add_layer(number, "A", last: none) }
  for label in bags { _ = add_bag(label, "A") }
}

test "renumbered bags keep their item numbers" {
  with_server(() => {
    record([130], ["130/7", "130/2", "130/11"])
    _ = renumber(1, 230)
    expect listed("/finds", "written_label") == ["130/7", "130/2", "130/11"]
    expect listed("/finds", "layer_id") == ["1", "1", "1"]
    expect waiting() == ["230/7", "230/2", "230/11"]

    refused = confirm(registrar(), 1, "230/1")
    expect refused.status() == 409 and refused.text_at("code") == "not_its_new_label"
    expect confirm(registrar(), 1, "230/7").status() == 200
    expect listed("/relabeling?box=B1", "id") == ["2", "3"]
  })
}

test "bags with no item number come after those that keep one" {
  with_server(() => {
    record([130], ["130", "130/4", "130"])
    _ = renumber(1, 230)
    expect waiting() == ["230/5", "230/4", "230/6"]
  })
}

test "a find that's registered late keeps its item number, even in a gap" {
  with_server(() => {
    record([130], ["130/2", "130/9"])
    _ = (renumber(1, 230), add_bag("130/5", "A"))
    sample = scenes.bag("130/12", "A", 5).replace("bag", "sample")
    expect registrar().post("/finds", sample).text_at("kind") == "sample"
    _ = add_bag("130", "A")
    expect waiting() == ["230/2", "230/9", "230/5", "230/12", "230/13"]
  })
}

test "bags keep their item numbers through a merge and a separation" {
  with_server(() => {
    record([105, 110], ["105/1", "105/2", "110/8", "110/5"])
    _ = scenes.merge(2, into: 1)
    expect waiting() == ["-", "-", "105/8", "105/5"]
    expect confirm(registrar(), 3, "105/8").status() == 200

    _ = scenes.separate(2, 310)
    expect waiting() == ["-", "-", "310/8", "310/5"]
    expect listed("/labels/105/5", "state") == ["withdrawn"]
  })
}

test "a bag keeps the item number that it was last relabeled with" {
  with_server(() => {
    record([130], ["130", "130/6"])
    _ = renumber(1, 230)
    expect confirm(registrar(), 1, "230/7").status() == 200
    _ = renumber(1, 330)
    expect waiting() == ["330/7", "330/6"]
    expect listed("/labels/230/6", "state") == ["withdrawn"]
  })
}

test "a held bag keeps its item number once it's placed" {
  with_server(() => {
    _ = (add_layer(130, "A", last: none), add_bag("130/8", "A", none), add_bag("130/20", "A"))
    _ = renumber(1, 230)
    expect listed("/review", "id") == ["1"] and waiting() == ["-", "230/20"]
    expect scenes.decide(registrar(), 1, 1).text_at("new_label") == "230/8"
  })
}

test "a bag keeps a stray label's item number, and its waiting label outlasts a later check" {
  with_server(() => {
    record([130], ["130/3"])
    ann = add_assistant("ann")
    expect see(ann, [(1, "130/9")]).status() == 201 and waiting() == ["-"]
    expect renumber(1, 230).status() == 200 and waiting() == ["230/9"]
    expect see(ann, [(1, "130/3")]).status() == 201 and waiting() == ["230/9"]
  })
}

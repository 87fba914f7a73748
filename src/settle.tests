// Which label a find is given when the context number on it is wrong.
import keys
import tasks
import server/scenarios
import ./scenes {
  add_assistant, add_bag, add_layer, confirm, listed, registrar, renumber, see, show_find,
  start_dig, waiting, with_server,
}

with scenarios, Keys, keys.KeyChecks = scenes.fake_keys()

test "renumbered bags keep their item numbers" {
  with_server(() => {
    start_dig([130], ["130/7", "130/2", "130/11"], renumbered_to: [230])
    expect listed("/finds", "written_label") == ["130/7", "130/2", "130/11"]
    expect listed("/finds", "layer_id") == ["1", "1", "1"]
    expect waiting() == ["230/7", "230/2", "230/11"]

    refused = confirm(registrar(), 1, "230/1")
    expect refused.status() == 409 and refused.text_at("code") == "not_its_new_label"
    expect confirm(registrar(), 1, "230/7").status() == 200
    expect listed("/relabeling?box=B1", "id") == ["2", "3"]
  })
}

test "bags with no item number come after those that keep one" {
  with_server(() => {
    start_dig([130], ["130", "130/4", "130"], renumbered_to: [230])
    expect waiting() == ["230/5", "230/4", "230/6"]
  })
}

test "a find that's registered late keeps its item number, even in a gap" {
  with_server(() => {
    start_dig([130], ["130/2", "130/9"])
    _ = (renumber(1, 230), add_bag("130/5", "A"))
    sample = scenes.bag("130/12", "A", 5).replace("bag", "sample")
    expect registrar().post("/finds", sample).text_at("kind") == "sample"
    _ = add_bag("130", "A")
    expect waiting() == ["230/2", "230/9", "230/5", "230/12", "230/13"]
  })
}

test "bags keep their item numbers through a merge and a separation" {
  with_server(() => {
    start_dig([105, 110], ["105/1", "105/2", "110/8", "110/5"])
    _ = scenes.merge(2, into: 1)
    expect waiting() == ["-", "-", "105/8", "105/5"]
    expect confirm(registrar(), 3, "105/8").status() == 200

    _ = scenes.separate(2, 310)
    expect waiting() == ["-", "-", "310/8", "310/5"]
    expect listed("/labels/105/5", "state") == ["withdrawn"]
  })
}

test "a bag keeps the item number that it was last relabeled with" {
  with_server(() => {
    start_dig([130], ["130", "130/6"], renumbered_to: [230])
    expect confirm(registrar(), 1, "230/7").status() == 200
    _ = renumber(1, 330)
    expect waiting() == ["330/7", "330/6"]
    expect listed("/labels/230/6", "state") == ["withdrawn"]
  })
}

test "a held bag keeps its item number once it's placed" {
  with_server(() => {
    _ = (add_layer(130, "A", last: none), add_bag("130/8", "A", none), add_bag("130/20", "A"))
    _ = renumber(1, 230)
    expect listed("/review", "id") == ["1"] and waiting() == ["-", "230/20"]
    expect scenes.decide(registrar(), 1, 1).text_at("new_label") == "230/8"
  })
}

test "a bag keeps a stray label's item number, and its waiting label outlasts a later check" {
  with_server(() => {
    start_dig([130], ["130/3"])
    ann = add_assistant("ann")
    expect see(ann, [(1, "130/9")]).status() == 201 and waiting() == ["-"]
    expect renumber(1, 230).status() == 200 and waiting() == ["230/9"]
    expect see(ann, [(1, "130/3")]).status() == 201 and waiting() == ["230/9"]
  })
}

test "a label that was waiting before item numbers were kept stays, and is then kept in its turn" {
  // This is what that build saved once bag 130/7's layer had been renumbered 230.
  rows: List<Sql> = [
    """
      with renumbered as (
        insert into layer (number, trench, first_day) values (230, 'A', '2026-06-01')),
      history as (
        insert into numbering (layer_id, number, cause, reason, after_find_id, given_by)
        values (1, 130, 'recorded', null, 0, 1), (1, 230, 'renumbered', 'used twice', 1, 1)),
      bag as (
        insert into find (kind, description, box, trench, found_on, first_label, written_label,
          new_label, layer_id, correct_number)
        values ('bag', '', 'B1', 'A', '2026-06-05', '130/7', '130/7', '230/1', 1, 230))
      insert into label (find_id, text, is_issued) values (1, '130/7', false), (1, '230/1', true)
      """,
  ]

  scenes.with_upgraded_server(before: "issued_label_is_kept_or_next", rows, () => {
    expect waiting() == ["230/1"]
    _ = add_bag("130/4", "A")
    expect scenes.correct_extent(1, "A", 2, none).status() == 200  // This settles both again.
    expect waiting() == ["230/1", "230/4"]

    expect confirm(registrar(), 1, "230/1").status() == 200
    _ = renumber(1, 330)
    expect waiting() == ["330/1", "330/4"]
  })
}

test "a bag keeps the item number that a check saw, if the context number beside it is wrong" {
  with_server(() => {
    start_dig([130], ["130/3"])
    _ = (renumber(1, 230), confirm(registrar(), 1, "230/3"))
    expect see(registrar(), [(1, "130/9")]).text_at("seen.0.new_label") == "230/9"
  })
}

test "of two bags with one item number, the first keeps it, and the other takes nobody's" {
  with_server(() => {
    start_dig([130], ["130/7", "130/7", "130/8"])
    _ = (renumber(1, 230), add_bag("130/7", "A"))
    expect waiting() == ["230/7", "230/9", "230/8", "230/10"]
  })
}

test "no bag keeps an item number that would give it a label which is on record for another" {
  with_server(() => {
    // 105/1 is on a placed bag, 105/2 on a held one, and 105/3 on one that's struck out.
    start_dig([105, 110], ["105/1"])
    _ = (add_bag("105/2", none), add_bag("105/3", "A"))
    _ = scenes.strike_out(3)

    // Bag 4 came with 105/4, was then seen as 105/5, and now has 105/6.
    _ = add_bag("105/4", "A")
    for label in ["105/5", "105/6"] { _ = see(registrar(), [(4, label)]) }

    // Bag 5 was to get 105/7 until it was held, and bag 6 is waiting for 105/8.
    for label in ["110/7", "110/8"] { _ = add_bag(label, "A") }
    _ = (scenes.merge(2, into: 1), scenes.correct_origin(5, "A", none))
    expect listed("/labels/105/7", "state") == ["withdrawn"]

    for item in 1..=8 {
      expect show_find(add_bag("110/{item}", "A")).text_at("new_label") == "105/{8 + item}"
    }
  })
}

test "a bag gets back a label that was withdrawn, but not its first once that's been replaced" {
  with_server(() => {
    start_dig([130], ["130/7", "130/2"])
    _ = (renumber(1, 230), confirm(registrar(), 1, "230/7"), renumber(1, 130))
    expect waiting() == ["130/8", "-"]
    _ = renumber(1, 230)
    expect waiting() == ["-", "230/2"]
  })
}

// Mistypes layer 1's first day, so that its bags are held.
fn slip() {
  expect scenes.correct_extent(1, "A", 30, none).status() == 200
}

fn put_right() {
  expect scenes.correct_extent(1, "A", 1, none).status() == 200
}

test "bags wait for the same labels once a slip is put right, or a renumbering is redone" {
  with_server(() => {
    start_dig([130], ["130/7", "130/2", "130"])
    printed: List<Text> = ["230/7", "230/2", "230/8"]
    expect renumber(1, 230).status() == 200 and waiting() == printed

    slip()
    expect waiting() == ["-", "-", "-"]
    put_right()
    expect waiting() == printed

    _ = (renumber(1, 130), renumber(1, 230))
    expect waiting() == printed and listed("/labels/230", "label") == printed
    expect listed("/labels/230", "state") == ["waiting", "waiting", "waiting"]
  })
}

test "a bag doesn't get back a label that another has come with, or one that was replaced" {
  with_server(() => {
    start_dig([130], ["130/7", "130/2"], renumbered_to: [230])
    slip()
    _ = add_bag("230/7", "A")
    put_right()
    expect waiting() == ["230/8", "230/2", "-"]

    _ = (confirm(registrar(), 2, "230/2"), see(add_assistant("ann"), [(2, "130/2")]))
    expect waiting() == ["230/8", "230/9", "-"]
  })
}

test "a kept label is changed if a bag turns up that has it" {
  with_server(() => {
    start_dig([130], ["130/7", "130/2"])
    _ = (renumber(1, 230), add_bag("230/2", "A"))
    expect waiting() == ["230/7", "230/8", "-"]
  })
}

test "an item number that's over a first label's limit is kept too" {
  with_server(() => {
    start_dig([130], ["130", "130/999999999"])
    _ = (renumber(1, 230), confirm(registrar(), 1, "230/1000000000"), renumber(1, 330))
    expect waiting() == ["330/1000000000", "330/999999999"]
  })
}

test "bags that come at once never get one label, whether they would keep it or it's the next" {
  with_server(() => {
    start_dig([130], ["130/4"], renumbered_to: [230])
    labels = ["130/5", "130/5", "130"]
    statuses = simulate(only: [], () => tasks.map_index(3, i => {
      registrar().post("/finds", scenes.bag(labels[i], "A", 5)).status()
    }))

    expect statuses == [201, 201, 201]
    expect waiting().sorted() == ["230/4", "230/5", "230/6", "230/7"]
  })
}

test "a bag may turn up with a label just as another is about to keep it" {
  with_server(() => {
    start_dig([130], [], renumbered_to: [230])
    labels = ["130/5", "230/5"]
    statuses = simulate(only: [], () => tasks.map_index(2, i => {
      registrar().post("/finds", scenes.bag(labels[i], "A", 5)).status()
    }))

    expect statuses == [201, 201] and listed("/relabeling", "new_label") == ["230/6"]
  })
}

test "a label may turn up on another bag just as it's being given back" {
  with_server(() => {
    start_dig([130], ["130/7", "130/2", "999"], renumbered_to: [230])
    slip()
    statuses = simulate(only: [], () => tasks.map_index(3, i => match i {
      0 => scenes.correct_extent(1, "A", 1, none).status()
      1 => registrar().post("/finds", scenes.bag("230/7", "A", 5)).status()
      else => see(registrar(), [(3, "230/2")]).status()
    }))

    expect statuses == [200, 201, 201]
    expect listed("/relabeling", "new_label").sorted() == ["230/8", "230/9"]
  })
}

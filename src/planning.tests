fn label(text: Str) -> Label { Label.read(text) else panic("it's a label") }
fn labels(texts: [Str]) -> List<Label> { texts.map(text => label(text)) }

fn marked(first: Str, correct: Number?, waiting: Str? = none) -> Marking {
  Marking {
    id: FindId(1),
    first: label(first),
    written: label(first),
    is_stray: false,
    waiting: waiting.map(text => label(text)),
    correct,
  }
}

// Returns the new labels as text, with "-" for a find that's left alone. The labels in `registered`
// and in `shared` are on record for several finds, and one of those came with each in `registered`.
fn planned(
  finds: [Marking],
  recorded: [Str],
  registered: [Str] = [],
  shared: [Str] = [],
) -> List<Text> {
  var sharing = Map.of(shared, text => (label(text), Sharing.later))
  for text in registered { sharing[label(text)] = :registered }

  all = plans(finds, labels(recorded), sharing)
  numbers = all.filter_map(plan => if plan is :give_next(number) { number } else { none })
  var next =
    next_labels(numbers, labels(recorded) + all.filter_map(plan => plan.label())).reversed()
  all.map(plan => {
    given = if plan is :give_next(_) { next.pop() } else { plan.label() }
    given?.text() else "-"
  })
}

test "new labels follow the last one that was used, in whatever order those are given" {
  finds = [marked("105/2", 205), marked("105/2", 205), marked("105", 300)]
  expect planned(finds, ["205/7", "205/2", "205", "206/40"]) == ["205/8", "205/9", "300/1"]
}

test "a find keeps its item number, unless that label is on record or an earlier find keeps it" {
  finds = ["105", "105/4", "110/4", "105/2", "105/1"].map(first => marked(first, 205))
  expect planned(finds, ["205/2", "206/1"]) == ["205/5", "205/4", "205/6", "205/7", "205/1"]
}

test "a find that's held, or that has the right number, is left alone" {
  find = marked("105/1", each(none, some(105)), waiting: each(none, some("205/1")))
  expect planned([find], []) == ["-"]
}

test "a waiting label is kept until the number changes again, or it's spoiled" {
  expect planned([marked("105/1", 205, "205/1")], ["205/1"]) == ["205/1"]
  expect planned([marked("105/1", 305, "205/1")], ["205/1"]) == ["305/1"]
  expect planned([marked("105/1", 205, "205/1")], ["205/1"], registered: ["205/1"]) == ["205/2"]
}

test "the last withdrawn label that will do comes after a waiting one, and before a kept one" {
  find = Marking { ..marked("105/1", 205), withdrawn: labels(["205/9", "205/4", "305/1"]) }
  expect planned([find], []) == ["205/4"]
  expect planned([find], [], shared: ["205/4"]) == ["205/9"]
  expect planned([find], [], shared: ["205/4", "205/9"]) == ["205/1"]

  waiting = Marking { ..find, waiting: label("205/7") }
  expect planned([waiting], []) == ["205/7"]
  expect planned([waiting], [], shared: ["205/7"]) == ["205/4"]
}

test "a spoiled label is replaced even after it has been written, but not on the bag that had it" {
  relabeled = Marking { ..marked("105/1", 205), written: label("205/1") }
  expect planned([relabeled, marked("205/1", 205)], ["205/1"], registered: ["205/1"])
    == ["205/2", "-"]
}

test "a label that's shared is spoiled where it's stray or waiting, and nowhere else" {
  issued = Marking { ..marked("105/1", 205), written: label("205/1") }
  stray = Marking { ..issued, is_stray: true }
  finds = [issued, marked("205/1", 205), stray, marked("105/2", 205, "205/1")]
  expect planned(finds, ["205/1"], shared: ["205/1"]) == ["-", "-", "205/3", "205/2"]
  expect planned([stray], ["205/1"]) == ["-"]
  expect planned([Marking { ..stray, written: label("205") }], [], ["205"], ["205"]) == ["-"]
}

expect planned([], []).is_empty()

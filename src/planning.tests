fn label(text: Str) -> Label { Label.read(text) else panic("it's a label") }

fn marked(written: Str, waiting: Str? = none) -> Marking {
  Marking {
    written: label(written),
    is_written_spoiled: false,
    waiting: waiting.map(text => label(text)),
    is_waiting_spoiled: false,
  }
}

test "new labels follow the last one that was used, in whatever order those are given" {
  var series = Series {}
  for used in ["205/7", "205/2", "205", "206/40"] { series.use_through(label(used)) }
  expect new_label(marked("105/1"), 205, edit series) == label("205/8")
  expect new_label(marked("105/1"), 205, edit series) == label("205/9")
  expect new_label(marked("105"), 300, edit series) == label("300/1")
}

test "a find that's held, or that has the right number, is left alone" {
  var series = Series {}
  expect new_label(marked("105/1", each(none, some("205/1"))), none, edit series) is none
  expect new_label(marked("105/1", each(none, some("205/1"))), 105, edit series) is none
}

test "a waiting label is kept until the number changes again, or it's spoiled" {
  var series = Series {}
  series.use_through(label("205/1"))
  waiting = marked("105/1", "205/1")
  expect new_label(waiting, 205, edit series) == label("205/1")
  expect new_label(waiting, 305, edit series) == label("305/1")

  spoiled = Marking { ..waiting, is_waiting_spoiled: true }
  expect new_label(spoiled, 205, edit series) == label("205/2")
}

test "a spoiled label is replaced even after it has been written" {
  var series = Series {}
  series.use_through(label("205/1"))
  spoiled = Marking { ..marked("205/1"), is_written_spoiled: true }
  expect new_label(spoiled, 205, edit series) == label("205/2")
}

fn name(text: Str) -> Name { Name.read(text) else panic("it's a name") }
fn june(day: Int) -> Date { Date.of(2026, 6, day) else panic("it's a day of June") }

fn dug(layer: Int, trench: Str, first: Int, last: Int?) -> Usage {
  Usage {
    layer_id: LayerId(layer),
    number: 105,
    trench: name(trench),
    first_day: june(first),
    last_day: last.map(day => june(day)),
    after_find_id: FindId(0),
    is_unused: false,
  }
}

fn found(trench: Str, day: Int) -> Evidence {
  Evidence {
    id: FindId(7),
    number: 105,
    trench: name(trench),
    found_on: june(day),
    is_label_in_doubt: false,
  }
}

test "the trench tells apart two layers with one number" {
  usages = [dug(1, "A", 1, 10), dug(2, "B", 1, 10)]
  expect place(found("A", 5), usages) == :placed(LayerId(1))
  expect place(found("B", 5), usages) == :placed(LayerId(2))
  expect place(found("C", 5), usages) == :held(:no_layer)
  expect place(Evidence { ..found("A", 5), number: 106 }, usages) == :held(:no_layer)
}

test "the date tells apart two layers of one trench, but not on a day that they share" {
  usages = [dug(2, "A", 10, none), dug(1, "A", 2, 10)]
  expect place(found("A", 1), usages) == :held(:no_layer)
  expect place(found("A", each(2, 9)), usages) == :placed(LayerId(1))
  expect place(found("A", 10), usages) == :held(:several_layers)
  expect place(found("A", 11), usages) == :placed(LayerId(2))

  far_off = Evidence { ..found("A", 1), found_on: Date.of(9999, 12, 31) }
  expect place(far_off, usages) == :placed(LayerId(2))
}

test "a find with no trench or no date is held, even if there's only one layer" {
  usages = [dug(1, "A", 1, 10)]
  expect place(Evidence { ..found("A", 5), trench: none }, usages) == :held(:no_trench)
  expect place(Evidence { ..found("A", 5), found_on: none }, usages) == :held(:no_date)
}

test "a number that a layer got later only counts for finds that were registered since" {
  usage = dug(1, "A", 1, 10)
  expect place(found("A", 5), [Usage { ..usage, after_find_id: FindId(6) }]) == :placed(LayerId(1))
  expect place(found("A", 5), [Usage { ..usage, after_find_id: FindId(7) }]) == :held(:no_layer)
}

test "a number that's called unused neither places a find nor gets it held" {
  unused = Usage { ..dug(1, "A", 1, 10), is_unused: true }
  expect place(found("A", 5), [unused]) == :held(:no_layer)
  expect place(found("A", 5), [unused, dug(2, "A", 1, 10)]) == :placed(LayerId(2))
}

expect place(found("A", 5), []) == :held(:no_layer)
expect place(found("A", 5), [dug(1, "A", 1, 5), dug(1, "A", 5, 9)]) == :placed(LayerId(1))

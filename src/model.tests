// Runs generated work on the server and on a plain model of the dig, and compares them after each
// step. The model is written from README.md and NOTES.md, and calls none of the server's code.
import json { Json }
import keys
import server/scenarios
import ./scenes { registrar, with_server }

with scenarios, Keys, keys.KeyChecks = scenes.fake_keys()

// There are few of everything, so that steps often collide.
type Number = Int where 1 <= it <= 4
type Item = Int where 1 <= it <= 3
type Day = Int where 1 <= it <= 3
type Pick = Int where 0 <= it <= 7
type Trench = a | b

type Step =
  | record(Number, Trench, Day, Day)
  | register(Number, Item, Trench?, Day?)
  | renumber(Pick, Number)
  | merge(Pick, Pick)
  | separate(Pick, Number)
  | decide(Pick, Pick)
  | strike_out(Pick)
  | confirm(Pick)

data Layer {
  number: Int,
  trench: Trench,
  days: List<Int>,
  merged_into: Int? = none,
  given: List<(Int, Int)>,  // Each number that it has had, and the first find that it counts for.
}

data Bag {
  number: Int,
  trench: Trench?,
  day: Day?,
  labels: List<Text>,  // What has been written on it, in order.
  decided: Int? = none,
  is_struck_out: Bool = false,
}

// A layer's or a bag's id is its position plus 1. The server skips an id only if an insert fails.
data Dig { layers: List<Layer> = [], bags: List<Bag> = [], issued: Map<Text, Int> = Map() }

fn Bag.written(self) -> Text { @labels[@labels.size - 1] }
fn has_number(label: Str, number: Int) -> Bool { label.starts_with("{number}/") }
fn Dig.home(self, layer: Int) -> Int { @layers[layer].merged_into else layer }

fn Dig.layer_of(self, at: Int) -> Int? {
  bag = @bags[at]
  if bag.is_struck_out { return none }
  if bag.decided is some(layer) { return @home(layer) }

  var homes = List<Int>()
  for index, layer in @layers {
    is_known_so = layer.given.any(((number, from)) => number == bag.number and at >= from)
    if is_known_so and bag.trench == layer.trench and layer.days.has(try bag.day) {
      homes.push_unique(@home(index))
    }
  }

  if homes.size == 1 { homes[0] } else { none }
}

fn Dig.give(edit self, layer: Int, number: Int) {
  @layers[layer].number = number
  @layers[layer].given.push((number, @bags.size))
}

// Gives a layer that stands alone a number, along with all that's merged into it, if it may have
// it.
fn Dig.renumbered(self, layer: Int, number: Int) -> Dig? {
  var after = copy self, is_used = false, is_own = false
  for index, other in @layers {
    if other.number == number { return none }
    if other.given.any(((had, _)) => had == number) {
      is_used = true
      if @home(index) == layer { is_own = true }
    }

    if @home(index) == layer { after.give(index, number) }
  }

  for at, bag in @bags {
    is_anothers = not bag.is_struck_out and after.layer_of(at) != layer
    if is_anothers and has_number(bag.written(), number) { return none }
  }

  if is_used and not is_own { none } else { after }
}

fn Dig.merged(self, layer: Int, into: Int) -> Dig? {
  if layer == into or @home(layer) != layer or @home(into) != into { return none }

  number = @layers[into].number
  sharing = @layers.count(other => other.number == number and other.merged_into is none)
  if sharing > 1 and @layers[layer].number != number { return none }

  var after = copy self
  for index in 0..@layers.size {
    if @home(index) != layer { continue }
    after.layers[index].merged_into = into
    after.give(index, number)
  }

  after
}

fn Dig.separated(self, layer: Int, number: Int) -> Dig? {
  if @home(layer) == layer { return none }

  var apart = copy self
  apart.layers[layer].merged_into = none
  apart.renumbered(layer, number)
}

fn Dig.correct(edit self, reply: scenarios.Reply, take expected: Dig?) {
  expect reply.status() == if expected is none { 409 } else { 200 }
  if expected is some(after) { self = after }
}

fn Dig.run(edit self, step: Step) {
  match step {
    :record(number, trench, one, other) => {
      (first, last) = (min(one, other), max(one, other))
      _ = scenes.add_layer(number, trench.name, first, last)
      days = List.filled_by(last - first + 1, offset => first + offset)
      @layers.push(Layer { number, trench, days, given: [(number, 0)] })
    }
    :register(number, item, trench, day) => {
      _ = scenes.add_bag("{number}/{item}", trench?.name, day)
      @bags.push(Bag { number, trench, day, labels: ["{number}/{item}"] })
    }
    :renumber(pick, number) => {
      layer = pick % @layers.size
      expected = if @home(layer) == layer { @renumbered(layer, number) } else { none }
      @correct(scenes.renumber(layer + 1, number), expected)
    }
    :merge(pick, other) => {
      (layer, into) = (pick % @layers.size, other % @layers.size)
      @correct(scenes.merge(layer + 1, into + 1), @merged(layer, into))
    }
    :separate(pick, number) => {
      layer = pick % @layers.size
      @correct(scenes.separate(layer + 1, number), @separated(layer, number))
    }
    :decide(pick, other) => {
      (at, layer) = (pick % @bags.size, other % @layers.size)
      expect scenes.decide(registrar(), at + 1, layer + 1).status() == 200
      @bags[at].decided = layer
    }
    :strike_out(pick) => {
      at = pick % @bags.size
      expect registrar().put("/finds/{at + 1}/strike-out", `{"reason":"twice"}`).status() == 200
      @bags[at].is_struck_out = true
    }
    :confirm(pick) => {
      work = finds_at("/relabeling")
      if work.is_empty() { return }

      find = work[pick % work.size]
      label = find.new_label else panic("a find on a box's list has a new label")
      expect scenes.confirm(registrar(), find.id, label).status() == 200
      @bags[find.id - 1].labels.push(label)
    }
  }
}

data Find is Json {
  id: Int,
  written_label: Text,
  new_label: Text?,
  layer_id: Int?,
  correct_number: Int?,
  hold_reason: Text?,
}

fn finds_at(path: Str) -> List<Find> {
  json.decode<List<Find>>(registrar().get(path).json_at("items"))
}

fn Dig.compare(edit self) {
  finds = finds_at("/finds")
  expect finds.map(find => find.written_label) == @bags.map(bag => bag.written())
  for at, find in finds {
    layer = @layer_of(at)
    expect find.layer_id == layer.map(index => index + 1)
    expect find.correct_number == layer.map(index => @layers[index].number)
    expect (find.hold_reason is not none) == (layer is none and not @bags[at].is_struck_out)

    is_duplicate =
      @bags[at].labels.size > 1 and @bags.any(other => other.labels[0] == find.written_label)
    is_due = find.correct_number is some(number)
      and (is_duplicate or not has_number(find.written_label, number))
    expect (find.new_label is not none) == is_due

    label = find.new_label else continue
    expect find.correct_number is some(number) and has_number(label, number)
    expect not @bags.any(other => other.labels.has(label))
    expect @issued.get_or_insert(label, at) == at
  }
}

// Two trenches have used number 1, and a third layer was dug below one of them.
const opening: List<Step> = [
  :record(1, :a, 1, 2),
  :record(1, :b, 1, 3),
  :record(2, :a, 2, 3),
  :register(1, 1, :a, 2),
  :register(1, 1, :b, 2),
  :register(2, 1, :a, 2),
]

fn play(steps: [Step]) {
  with_server(() => {
    var dig = Dig {}
    for step in opening { dig.run(step) }
    for step in steps {
      dig.run(step)
      dig.compare()
    }

    for at, bag in dig.bags {
      for label in bag.labels {
        expect scenes.listed("/labels/{label}", "find.id").has("{at + 1}")
      }
    }
  })
}

type Steps = List<Step> where it.size <= 30

test "the server agrees with a plain model of the dig" (steps: Steps) {
  set_time_limit(5m)
  play(steps)
}

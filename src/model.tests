// Runs generated work on the server and on a plain model of the dig, and compares them after each
// step. The model is written from README.md and NOTES.md, and calls none of the server's code.
import json { Json }
import keys
import server/scenarios
import ./scenes { registrar, with_server }

with scenarios, Keys, keys.KeyChecks = scenes.fake_keys()

// There are few of everything, so that steps often collide.
type Number = Int where 1 <= it <= 4
type Item = Int where 1 <= it <= 3
type Day = Int where 1 <= it <= 3
type Pick = Int where 0 <= it <= 7
type Trench = a | b

type Step =
  | record(Number, Trench, Day, Day)
  | register(Number, Item, Trench?, Day?)
  | renumber(Pick, Number)
  | merge(Pick, Pick)
  | separate(Pick, Number)
  | decide(Pick, Pick)
  | strike_out(Pick)
  | confirm(Pick)

data Layer {
  number: Int,
  trench: Trench,
  days: List<Int>,
  merged_into: Int? = none,
  given: List<(Int, Int)>,  // Each number that it has had, and the first find that it counts for.
}

data Label { number: Int, item: Int? }

fn Label.text(self) -> Text {
  if @item is some(item) { "{@number}/{item}" } else { "{@number}" }
}

data Bag {
  trench: Trench?,
  day: Day?,
  labels: List<Label>,  // What has been written on it, in order.
  waiting: Label? = none,
  decided: Int? = none,
  is_struck_out: Bool = false,
}

fn Bag.first(self) -> Label { @labels[0] }
fn Bag.written(self) -> Label { @labels[@labels.size - 1] }

// A layer's or a bag's id is its position plus 1. The server skips an id only if an insert fails.
data Dig {
  layers: List<Layer> = [],
  bags: List<Bag> = [],
  recorded: List<(Label, Int)> = [],  // Each label that a bag came with or was told to get.
}

fn Dig.home(self, layer: Int) -> Int { @layers[layer].merged_into else layer }

// ## Where each bag belongs, and what should be written on it

fn Dig.fitting_homes(self, at: Int) -> List<Int> {
  bag = @bags[at]
  day = bag.day else return []
  var homes = List<Int>()
  for index, layer in @layers {
    is_known_so = layer.given.any(((number, from)) => number == bag.first().number and at >= from)
    if is_known_so and bag.trench == layer.trench and layer.days.has(day) {
      homes.push_unique(@home(index))
    }
  }

  homes
}

fn Dig.layer_of(self, at: Int) -> Int? {
  if @bags[at].is_struck_out { return none }
  if @bags[at].decided is some(layer) { return @home(layer) }

  [only] = @fitting_homes(at) else return none
  only
}

fn Dig.hold_reason(self, at: Int) -> Text? {
  bag = @bags[at]
  if bag.is_struck_out or @layer_of(at) is not none { return none }
  if bag.trench is none { return "no_trench" }
  if bag.day is none { return "no_date" }
  if @fitting_homes(at).is_empty() { "no_layer" } else { "several_layers" }
}

fn Dig.correct_number(self, at: Int) -> Int? { @layer_of(at).map(layer => @layers[layer].number) }

// A bag may keep the label that it came with, or an issued one that no other bag came with.
fn Dig.will_do(self, at: Int, label: Label) -> Bool {
  @correct_number(at) == label.number
    and (label == @bags[at].first() or not @bags.any(other => other.first() == label))
}

// Looks at every bag, whatever the last step was about.
fn Dig.plan_labels(edit self) {
  for at in 0..@bags.size {
    if @correct_number(at) is some(number) and not @will_do(at, @bags[at].written()) {
      if @bags[at].waiting is some(label) and @will_do(at, label) { continue }

      items =
        @recorded.filter_map(((used, _)) => if used.number == number { used.item } else { none })
      next = Label { number, item: (items.max() else 0) + 1 }
      @bags[at].waiting = next
      @recorded.push((next, at))
    } else {
      @bags[at].waiting = none
    }
  }
}

// ## What may be refused

// These are the codes of the server's 409s.
type Refusal =
  | merged
  | not_merged
  | same_layer
  | same_number
  | number_in_use
  | number_retired
  | number_on_other_finds

fn Dig.give(edit self, layer: Int, number: Int) {
  @layers[layer].number = number
  @layers[layer].given.push((number, @bags.size))
}

// Gives a layer that stands alone a number, along with all that's merged into it.
fn Dig.take_number(edit self, layer: Int, number: Int) {
  if @layers.any(other => other.number == number) { fail Refusal.number_in_use }

  var is_used = false, is_own = false
  for index in 0..@layers.size {
    if @layers[index].given.any(((had, _)) => had == number) {
      is_used = true
      if @home(index) == layer { is_own = true }
    }

    if @home(index) == layer { @give(index, number) }
  }

  if is_used and not is_own { fail Refusal.number_retired }
  for at, bag in @bags {
    is_anothers = not bag.is_struck_out and @layer_of(at) != layer
    if is_anothers and bag.written().number == number { fail Refusal.number_on_other_finds }
  }
}

fn Dig.renumber(edit self, layer: Int, number: Int) {
  if @home(layer) != layer { fail Refusal.merged }
  if @layers[layer].number == number { fail Refusal.same_number }
  @take_number(layer, number)
}

fn Dig.merge(edit self, layer: Int, into: Int) {
  if @home(layer) != layer or @home(into) != into { fail Refusal.merged }
  if layer == into { fail Refusal.same_layer }

  number = @layers[into].number
  sharing = @layers.count(other => other.number == number and other.merged_into is none)
  if sharing > 1 and @layers[layer].number != number { fail Refusal.number_in_use }

  for index in 0..@layers.size {
    if @home(index) != layer { continue }
    @layers[index].merged_into = into
    @give(index, number)
  }
}

fn Dig.separate(edit self, layer: Int, number: Int) {
  if @home(layer) == layer { fail Refusal.not_merged }
  @layers[layer].merged_into = none
  @take_number(layer, number)
}

// The server has to agree on whether the change is refused, and why. If it is, nothing changes.
fn Dig.attempt(edit self, reply: scenarios.Reply, change: fn(edit Dig) fails Refusal) {
  var after = copy self
  change(edit after) catch refusal {
    expect reply.status() == 409 and reply.text_at("code") == refusal.name
    return
  }

  expect reply.status() == 200
  self = after
}

// ## Taking a step in both

fn Dig.run(edit self, step: Step) {
  match step {
    :record(number, trench, one, other) => {
      (first, last) = (min(one, other), max(one, other))
      _ = scenes.add_layer(number, trench.name, first, last)
      days = List.filled_by(last - first + 1, offset => first + offset)
      @layers.push(Layer { number, trench, days, given: [(number, 0)] })
    }
    :register(number, item, trench, day) => {
      label = Label { number, item }
      _ = scenes.add_bag(label.text(), trench?.name, day)
      @recorded.push((label, @bags.size))
      @bags.push(Bag { trench, day, labels: [label] })
    }
    :renumber(pick, number) => {
      layer = pick % @layers.size
      @attempt(scenes.renumber(layer + 1, number), dig => dig.renumber(layer, number))
    }
    :merge(pick, other) => {
      (layer, into) = (pick % @layers.size, other % @layers.size)
      @attempt(scenes.merge(layer + 1, into + 1), dig => dig.merge(layer, into))
    }
    :separate(pick, number) => {
      layer = pick % @layers.size
      @attempt(scenes.separate(layer + 1, number), dig => dig.separate(layer, number))
    }
    :decide(pick, other) => {
      (at, layer) = (pick % @bags.size, other % @layers.size)
      expect scenes.decide(registrar(), at + 1, layer + 1).status() == 200
      @bags[at].decided = layer
    }
    :strike_out(pick) => {
      at = pick % @bags.size
      expect registrar().put("/finds/{at + 1}/strike-out", `{"reason":"twice"}`).status() == 200
      @bags[at].is_struck_out = true
    }
    :confirm(pick) => {
      work = @recorded.filter(((label, at)) => @bags[at].waiting == label)
      if work.is_empty() { return }

      (label, at) = work[pick % work.size]
      expect scenes.confirm(registrar(), at + 1, label.text()).status() == 200
      @bags[at].labels.push(label)
    }
  }

  @plan_labels()
}

// ## Comparing them

data Find is Json {
  id: Int,
  written_label: Text,
  new_label: Text?,
  layer_id: Int?,
  correct_number: Int?,
  hold_reason: Text?,
}

fn Dig.find(self, at: Int) -> Find {
  Find {
    id: at + 1,
    written_label: @bags[at].written().text(),
    new_label: @bags[at].waiting.map(label => label.text()),
    layer_id: @layer_of(at).map(layer => layer + 1),
    correct_number: @correct_number(at),
    hold_reason: @hold_reason(at),
  }
}

fn Dig.finds(self) -> List<Find> { List.filled_by(@bags.size, at => @find(at)) }

fn items_at<T: Json + Owned>(path: Str) -> List<T> {
  json.decode<List<T>>(registrar().get(path).json_at("items"))
}

fn Dig.compare_finds(self) {
  finds = items_at<Find>("/finds")
  expect finds == @finds()

  // Whatever the model's own rules say, a label that's to be written is for one bag alone.
  for at, find in finds {
    label = find.new_label else continue
    expect not @bags.any(other => other.labels.any(had => had.text() == label))
    expect @recorded.all(((used, owner)) => used.text() != label or owner == at)
  }
}

data Match is Json { label: Text, state: Text, find: Find }

fn Dig.match_for(self, label: Label, at: Int) -> Match {
  bag = @bags[at]
  state = if bag.written() == label {
    "written"
  } else if bag.labels.has(label) {
    "replaced"
  } else if bag.waiting == label {
    "waiting"
  } else {
    "withdrawn"
  }

  Match { label: label.text(), state, find: @find(at) }
}

fn Dig.compare_lookups(self) {
  for label in Set.of(@recorded.map(((used, _)) => used)) {
    expected = @recorded.filter(((used, _)) => used == label)
    expect items_at<Match>("/labels/{label.text()}")
      == expected.map(((used, at)) => @match_for(used, at))
  }
}

// Two trenches have used number 1, and a third layer was dug below one of them.
const opening: List<Step> = [
  :record(1, :a, 1, 2),
  :record(1, :b, 1, 3),
  :record(2, :a, 2, 3),
  :register(1, 1, :a, 2),
  :register(1, 1, :b, 2),
  :register(2, 1, :a, 2),
]

fn play(steps: [Step]) {
  with_server(() => {
    var dig = Dig {}
    for step in opening { dig.run(step) }
    for step in steps {
      dig.run(step)
      dig.compare_finds()
    }

    dig.compare_lookups()
  })
}

type Steps = List<Step> where it.size <= 30

test "the server agrees with a plain model of the dig" (steps: Steps) {
  set_time_limit(5m)
  play(steps)
}

// Runs generated work on the server and on a plain model of the dig, and compares them after each
// step. The model is written from README.md and NOTES.md, and calls none of the server's code.
import json { Json }
import keys
import server/scenarios
import ./scenes { registrar, with_server }

with scenarios, Keys, keys.KeyChecks = scenes.fake_keys()

// There are few of everything, so that steps often collide.
type Number = Int where 1 <= it <= 5
type Item = Int where 1 <= it <= 3
type Day = Int where 1 <= it <= 3
type Pick = Int where 0 <= it <= 7
type Trench = a | b
type Crate = x | y

// A layer's trench, and its first and last days in either order. With one day, it's still being
// dug.
data Extent { trench: Trench, one: Day, other: Day? }

fn Extent.first(self) -> Int { min(@one, @other else @one) }
fn Extent.last(self) -> Int? { @other.map(other => max(@one, other)) }
fn Extent.has(self, day: Int) -> Bool { @first() <= day <= (@last() else day) }

// What a check sees on a bag.
type Writing =
  | as_registered
  | as_listed
  | its_own(Pick)   // Any label that's on record for it.
  | recorded(Pick)  // This may be another bag's.
  | slip(Pick)      // Its correct number, with any item number or none.
  | anything(Number, Item?)

type Entries = List<(Pick, Writing)> where it.size <= 4

// There's a step for each route that changes a layer or a find.
type Step =
  | record(Number, Extent)
  | correct_extent(Pick, Extent)
  | mistype_extent(Pick, Extent)  // This is put right at once.
  | renumber(Pick, Number)
  | merge(Pick, Pick)
  | separate(Pick, Number)
  | go_back(Pick, Pick)  // Renumbers or separates a layer, to a number that it has had.
  | call_unused(Pick, Pick)
  | call_any_unused(Pick, Number)  // The layer may never have had this one.
  | take_back_unused(Pick, Pick)
  | register(Number, Item?, Trench?, Day?)
  | register_recorded(Pick, Trench, Day)  // A bag turns up with a label that the register knows.
  | move(Pick, Crate)
  | correct_origin(Pick, Trench?, Day?)
  | decide(Pick, Pick)
  | withdraw_decision(Pick)
  | strike_out(Pick)
  | restore(Pick)
  | confirm(Pick)
  | confirm_withdrawn(Pick)
  | confirm_recorded(Pick)   // This may be a bag's old label, or one that has been withdrawn.
  | confirm_any(Pick, Pick)  // This may also be another bag's.
  | check_box(Crate, Bool, Entries)

data Layer {
  number: Int,
  extent: Extent,
  merged_into: Int? = none,
  brought: List<Int> = [],  // If it's merged, those that came in with it and haven't left since.
  given: List<(Int, Int)>,  // Each number that it has had, and the first find that it counts for.
  unused: Map<Int, Int> = Map(),  // Each number that's called unused, and the size of `given` then.
}

fn Layer.has_had(self, number: Int) -> Bool { @given.any(((had, _)) => had == number) }
fn Layer.is_unused(self, entry: Int) -> Bool { entry < (@unused.get(@given[entry].0) else 0) }

// Whether the bag at this position could have meant this layer by that number.
fn Layer.is_known_as(self, number: Int, at: Int) -> Bool {
  for entry, (had, from) in @given {
    if had == number and at >= from and not @is_unused(entry) { return true }
  }

  false
}

data Label { number: Int, item: Int? }

fn Label.text(self) -> Text {
  if @item is some(item) { "{@number}/{item}" } else { "{@number}" }
}

data Bag {
  trench: Trench?,
  day: Day?,
  box: Crate = :x,
  labels: List<Label>,  // What has been written on it, in order.
  strays: List<Label> = [],
  recorded_when_seen: Int = 0,  // How many labels were on record when a check last corrected it.
  waiting: Label? = none,
  decided: Int? = none,
  labels_when_decided: Int = 0,  // The size of `labels` when it was last placed by hand.
  is_struck_out: Bool = false,
  is_missing: Bool = false,
}

fn Bag.first(self) -> Label { @labels[0] }
fn Bag.written(self) -> Label { @labels[@labels.size - 1] }

fn Bag.has_fresh_decision(self) -> Bool {
  @decided is not none and @labels_when_decided == @labels.size
}

// A layer's or a bag's id is its position plus 1. The server skips an id only if an insert fails.
data Dig {
  layers: List<Layer> = [],
  bags: List<Bag> = [],
  recorded: List<(Label, Int)> = [],  // Each label that a bag has had or was told to get.
  answers: List<Text> = [],           // What the server said to each check.
}

fn Dig.home(self, layer: Int) -> Int { @layers[layer].merged_into else layer }

// ## Where each bag belongs, and what should be written on it

fn Dig.fitting_homes(self, at: Int) -> List<Int> {
  bag = @bags[at]
  day = bag.day else return []
  var homes = List<Int>()
  for index, layer in @layers {
    is_known_so = layer.is_known_as(bag.first().number, at)
    if is_known_so and bag.trench == layer.extent.trench and layer.extent.has(day) {
      homes.push_unique(@home(index))
    }
  }

  homes
}

fn Dig.is_in_doubt(self, at: Int) -> Bool {
  bag = @bags[at]
  earlier = @recorded[..bag.recorded_when_seen].filter(((_, owner)) => owner == at)
  bag.strays.has(bag.written())
    and earlier.all(((label, _)) => bag.strays.has(label) or label.number != bag.written().number)
}

fn Dig.layer_of(self, at: Int) -> Int? {
  if @bags[at].is_struck_out { return none }
  if @is_in_doubt(at) and not @bags[at].has_fresh_decision() { return none }
  if @bags[at].decided is some(layer) { return @home(layer) }

  [only] = @fitting_homes(at) else return none
  only
}

fn Dig.hold_reason(self, at: Int) -> Text? {
  bag = @bags[at]
  if bag.is_struck_out or @layer_of(at) is not none { return none }
  if @is_in_doubt(at) { return "label_in_doubt" }
  if bag.trench is none { return "no_trench" }
  if bag.day is none { return "no_date" }
  if @fitting_homes(at).is_empty() { "no_layer" } else { "several_layers" }
}

fn Dig.correct_number(self, at: Int) -> Int? { @layer_of(at).map(layer => @layers[layer].number) }

// A bag may keep the label that it came with, or an issued one that no other bag came with. It
// may keep a stray one that has no item number, or is its alone.
fn Dig.will_do(self, at: Int, label: Label) -> Bool {
  if @correct_number(at) != label.number { return false }
  if @bags[at].strays.has(label) { return label.item is none or @is_its_alone(at, label) }
  label == @bags[at].first() or not @bags.any(other => other.first() == label)
}

fn Dig.is_its_alone(self, at: Int, label: Label) -> Bool {
  @recorded.all(((used, owner)) => used != label or owner == at)
}

// Looks at every bag, whatever the last step was about.
fn Dig.plan_labels(edit self) {
  var left = List<(Int, Int)>()
  for at in 0..@bags.size {
    if @correct_number(at) is some(number) and not @will_do(at, @bags[at].written()) {
      if @bags[at].waiting is some(label) and @will_do(at, label) and @is_its_alone(at, label) {
        continue
      }

      withdrawn = @recorded.filter(((label, owner)) => {
        owner == at and label.number == number and not @bags[at].labels.has(label)
      })

      if withdrawn.last_where(((label, _)) => @is_its_alone(at, label)) is some((label, _)) {
        @bags[at].waiting = label
        continue
      }

      kept = Label { ..@bags[at].written(), number }
      if kept.item is not none and @recorded.all(((used, _)) => used != kept) {
        @issue(at, kept)
      } else {
        left.push((at, number))
      }
    } else {
      @bags[at].waiting = none
    }
  }

  for (at, number) in left {
    items =
      @recorded.filter_map(((used, _)) => if used.number == number { used.item } else { none })
    @issue(at, Label { number, item: (items.max() else 0) + 1 })
  }
}

fn Dig.issue(edit self, at: Int, label: Label) {
  @bags[at].waiting = label
  @recorded.push((label, at))
}

// ## What may be refused

// These are the codes of the server's 409s.
type Refusal =
  | merged
  | not_merged
  | same_layer
  | same_number
  | number_in_use
  | number_retired
  | number_on_other_finds
  | not_given_up
  | already_written
  | not_its_new_label

fn Dig.give(edit self, layer: Int, number: Int) {
  @layers[layer].number = number
  @layers[layer].given.push((number, @bags.size))
}

// Gives a layer that stands alone a number, along with all that's merged into it.
fn Dig.take_number(edit self, layer: Int, number: Int) {
  if @layers.any(other => other.number == number) { fail Refusal.number_in_use }

  var is_used = false, is_own = false
  for index in 0..@layers.size {
    if @layers[index].has_had(number) {
      is_used = true
      if @home(index) == layer { is_own = true }
    }

    if @home(index) == layer { @give(index, number) }
  }

  if is_used and not is_own { fail Refusal.number_retired }
  for at, bag in @bags {
    if is_own and @hold_reason(at) is not none { continue }

    is_anothers = not bag.is_struck_out and @layer_of(at) != layer
    if is_anothers and bag.written().number == number { fail Refusal.number_on_other_finds }
  }
}

fn Dig.renumber(edit self, layer: Int, number: Int) {
  if @home(layer) != layer { fail Refusal.merged }
  if @layers[layer].number == number { fail Refusal.same_number }
  @take_number(layer, number)
}

fn Dig.merge(edit self, layer: Int, into: Int) {
  if @home(layer) != layer or @home(into) != into { fail Refusal.merged }
  if layer == into { fail Refusal.same_layer }

  number = @layers[into].number
  sharing = @layers.count(other => other.number == number and other.merged_into is none)
  if sharing > 1 and @layers[layer].number != number { fail Refusal.number_in_use }

  @layers[layer].brought = []
  for index in 0..@layers.size {
    if @home(index) != layer { continue }
    if index != layer { @layers[layer].brought.push(index) }
    @layers[index].merged_into = into
    @give(index, number)
  }
}

fn Dig.separate(edit self, layer: Int, number: Int) {
  if @home(layer) == layer { fail Refusal.not_merged }

  parts = @layers[layer].brought
  for index in 0..@layers.size {
    if parts.has(index) {
      @layers[index].merged_into = layer
    } else {
      @layers[index].brought.retain(other => other != layer and not parts.has(other))
    }
  }

  @layers[layer].merged_into = none
  @take_number(layer, number)
}

fn Dig.set_unused(edit self, layer: Int, number: Int, is_unused: Bool) {
  if @home(layer) != layer { fail Refusal.merged }

  parts = List.filled_by(@layers.size, index => index).filter(index => @home(index) == layer)
  is_given_up = parts.any(part => @layers[part].has_had(number))
    and @layers[layer].number != number
    and parts.all(part => @layers[part].given[0].0 != number)
  if is_unused and not is_given_up { fail Refusal.not_given_up }

  for index in parts {
    edit part = @layers[index]
    part.unused[number] = if is_unused { part.given.size } else { 0 }
  }
}

// Any label that a bag was told to get may have been written on it, whatever has happened since.
fn Dig.write(edit self, at: Int, label: Label) {
  if @bags[at].written() == label { fail Refusal.already_written }
  if not @recorded.has((label, at)) or @bags[at].labels.has(label) {
    fail Refusal.not_its_new_label
  }

  @bags[at].labels.push(label)
  @bags[at].is_missing = false
}

fn Dig.move(edit self, at: Int, box: Crate) {
  @bags[at].box = box
  @bags[at].is_missing = false
}

// Writes down what a check saw, and returns the entry's result.
fn Dig.see(edit self, at: Int, label: Label, box: Crate) -> Text {
  @move(at, box)
  @write(at, label) catch refusal {
    if refusal == :already_written { return "unchanged" }

    if not @recorded.has((label, at)) {
      @recorded.push((label, at))
      @bags[at].strays.push(label)
    }

    @bags[at].labels.push(label)
    @bags[at].recorded_when_seen = @recorded.size
    return "corrected"
  }

  "confirmed"
}

// The server has to agree on whether the change is refused, and why. If it is, nothing changes.
fn Dig.attempt(edit self, reply: scenarios.Reply, change: fn(edit Dig) fails Refusal) {
  var after = copy self
  change(edit after) catch refusal {
    expect reply.status() == 409 and reply.text_at("code") == refusal.name
    return
  }

  expect reply.status() == 200
  self = after
}

// ## Taking a step in both

fn Dig.register(edit self, label: Label, trench: Trench?, day: Day?) {
  _ = scenes.add_bag(label.text(), trench?.name, day, box: "x")
  @recorded.push((label, @bags.size))
  @bags.push(Bag { trench, day, labels: [label] })
}

fn Dig.confirm(edit self, at: Int, label: Label) {
  @attempt(scenes.confirm(registrar(), at + 1, label.text()), dig => dig.write(at, label))
}

fn Dig.pick_label(self, at: Int, writing: Writing) -> Label {
  bag = @bags[at]
  match writing {
    :as_registered => bag.written()
    :as_listed => bag.waiting else bag.written()
    :its_own(pick) => {
      own = @recorded.filter(((_, owner)) => owner == at)
      own[pick % own.size].0
    }
    :recorded(pick) => @pick_recorded(pick).0
    :slip(pick) => Label {
      number: @correct_number(at) else bag.first().number,
      item: if pick > 0 { pick } else { none },
    }
    :anything(number, item) => Label { number, item }
  }
}

data Seen is Json {
  find_id: Int,
  label: Text,
  result: Text,
  was: Text,
  moved_from: Text?,
  new_label: Text?,
  hold_reason: Text?,
}

fn Dig.check_box(edit self, box: Crate, complete: Bool, entries: Entries) {
  var labels = Map<Int, Label>(), results = Map<Int, Text>()
  for (pick, writing) in entries {
    at = pick % @bags.size
    labels[at] = @pick_label(at, writing)
  }

  before = @finds()
  sent = labels.map((at, label) => (at + 1, label.text()))
  reply = scenes.see(registrar(), sent, box.name, complete)
  for edit bag in @bags {
    if complete and bag.box == box and not bag.is_struck_out { bag.is_missing = true }
  }

  for at, label in labels { results[at] = @see(at, label, box) }
  @plan_labels()

  after = @finds()
  expected = labels.map((at, label) => Seen {
    find_id: at + 1,
    label: label.text(),
    result: results[at],
    was: before[at].written_label,
    moved_from: if before[at].box != after[at].box { before[at].box } else { none },
    new_label: after[at].new_label,
    hold_reason: after[at].hold_reason,
  })

  expect reply.status() == 201 and json.decode<List<Seen>>(reply.json_at("seen")) == expected
  missing = after.filter(find => find.missing and find.box == box.name.upper_ascii())
  expect json.decode<List<Int>>(reply.json_at("missing")) == missing.map(find => find.id)
  @answers.push(reply.body)

  // Whatever the model's own rules say, only what was seen is written, and no bag changes layer.
  for at, find in items_at<Find>("/finds") {
    expect find.written_label == (labels.get(at)?.text() else before[at].written_label)
    expect find.layer_id is none
      or before[at].layer_id is none
      or find.layer_id == before[at].layer_id
  }
}

fn Dig.call_unused(edit self, layer: Int, number: Int) {
  reply = scenes.call_unused(registrar(), layer + 1, number)
  @attempt(reply, dig => dig.set_unused(layer, number, true))
  if reply.status() != 200 { return }

  // Whatever the model's own rules say, only a decision now keeps a bag with that number there.
  for find in items_at<Find>("/finds?layer_id={layer + 1}") {
    bag = @bags[find.id - 1]
    expect bag.first().number != number or bag.decided is not none
  }
}

fn Dig.correct_extent(edit self, layer: Int, extent: Extent) {
  reply = scenes.correct_extent(layer + 1, extent.trench.name, extent.first(), extent.last())
  @attempt(reply, dig => dig.layers[layer].extent = extent)
  @plan_labels()
}

fn Dig.mistype_extent(edit self, layer: Int, wrong: Extent) {
  (before, right) = (items_at<Find>("/finds"), @layers[layer].extent)
  for extent in [wrong, right] { @correct_extent(layer, extent) }

  // Whatever the model's own rules say, a slip that's put right leaves every find as it was.
  expect items_at<Find>("/finds") == before
}

// Counts from the end, since a generated pick is often small, and the latest labels matter most.
fn Dig.pick_recorded(self, pick: Pick) -> (Label, Int) {
  @recorded[@recorded.size - 1 - pick % @recorded.size]
}

// Picks a number that the layer has had, counting back from the one that it last gave up.
fn Dig.pick_number(self, layer: Int, pick: Pick) -> Number {
  given = @layers[layer].given
  given[(given.size - 2 - pick).floor_mod(given.size)].0
}

// Picks a bag that a step would change, or any bag if there's none.
fn Dig.pick_bag(self, pick: Pick, suits: fn(Bag) -> Bool) -> Int {
  suitable = List.filled_by(@bags.size, at => at).filter(at => suits(@bags[at]))
  if suitable.is_empty() { pick % @bags.size } else { suitable[pick % suitable.size] }
}

fn Dig.run(edit self, step: Step) {
  match step {
    :record(number, extent) => {
      _ = scenes.add_layer(number, extent.trench.name, extent.first(), extent.last())
      @layers.push(Layer { number, extent, given: [(number, 0)] })
    }
    :correct_extent(pick, extent) => @correct_extent(pick % @layers.size, extent)
    :mistype_extent(pick, extent) => @mistype_extent(pick % @layers.size, extent)
    :renumber(pick, number) => {
      layer = pick % @layers.size
      @attempt(scenes.renumber(layer + 1, number), dig => dig.renumber(layer, number))
    }
    :merge(pick, other) => {
      (layer, into) = (pick % @layers.size, other % @layers.size)
      @attempt(scenes.merge(layer + 1, into + 1), dig => dig.merge(layer, into))
    }
    :separate(pick, number) => {
      layer = pick % @layers.size
      @attempt(scenes.separate(layer + 1, number), dig => dig.separate(layer, number))
    }
    :go_back(pick, other) => {
      layer = pick % @layers.size
      number = @pick_number(layer, other)
      @run(if @home(layer) == layer { :renumber(pick, number) } else { :separate(pick, number) })
    }
    :call_unused(pick, other) => {
      layer = pick % @layers.size
      @call_unused(layer, @pick_number(layer, other))
    }
    :call_any_unused(pick, number) => @call_unused(pick % @layers.size, number)
    :take_back_unused(pick, other) => {
      layer = pick % @layers.size
      number = @pick_number(layer, other)
      reply = scenes.take_back_unused(layer + 1, number)
      @attempt(reply, dig => dig.set_unused(layer, number, false))
    }
    :register(number, item, trench, day) => @register(Label { number, item }, trench, day)
    :register_recorded(pick, trench, day) => @register(@pick_recorded(pick).0, trench, day)
    :move(pick, box) => {
      at = pick % @bags.size
      reply = scenes.move(registrar(), at + 1, box.name)
      @attempt(reply, dig => dig.move(at, box))
    }
    :correct_origin(pick, trench, day) => {
      at = pick % @bags.size
      @attempt(scenes.correct_origin(at + 1, trench?.name, day), dig => {
        dig.bags[at].trench = trench
        dig.bags[at].day = day
      })
    }
    :decide(pick, other) => {
      (at, layer) = (pick % @bags.size, other % @layers.size)
      @attempt(scenes.decide(registrar(), at + 1, layer + 1), dig => {
        dig.bags[at].decided = layer
        dig.bags[at].labels_when_decided = dig.bags[at].labels.size
      })
    }
    :withdraw_decision(pick) => {
      at = @pick_bag(pick, bag => bag.decided is not none)
      @attempt(scenes.withdraw_decision(at + 1), dig => dig.bags[at].decided = none)
    }
    :strike_out(pick) => {
      at = pick % @bags.size
      reply = scenes.strike_out(at + 1)
      @attempt(reply, dig => {
        dig.bags[at].is_struck_out = true
        dig.bags[at].is_missing = false
      })
    }
    :restore(pick) => {
      at = @pick_bag(pick, bag => bag.is_struck_out)
      reply = scenes.restore(at + 1)
      @attempt(reply, dig => dig.bags[at].is_struck_out = false)
    }
    :confirm(pick) => {
      at = @pick_bag(pick, bag => bag.waiting is not none)
      @confirm(at, @bags[at].waiting else @bags[at].written())
    }
    :confirm_withdrawn(pick) => {
      withdrawn = @recorded.filter(((label, at)) => @match_for(label, at).state == "withdrawn")
      if not withdrawn.is_empty() {
        (label, at) = withdrawn[pick % withdrawn.size]
        @confirm(at, label)
      }
    }
    :confirm_recorded(pick) => {
      (label, at) = @pick_recorded(pick)
      @confirm(at, label)
    }
    :confirm_any(pick, other) => @confirm(pick % @bags.size, @pick_recorded(other).0)
    :check_box(box, complete, entries) => @check_box(box, complete, entries)
  }

  @plan_labels()
}

// ## Comparing them

data Find is Json {
  id: Int,
  box: Text,
  written_label: Text,
  new_label: Text?,
  layer_id: Int?,
  correct_number: Int?,
  hold_reason: Text?,
  missing: Bool,
}

fn Dig.find(self, at: Int) -> Find {
  Find {
    id: at + 1,
    box: @bags[at].box.name.upper_ascii(),
    written_label: @bags[at].written().text(),
    new_label: @bags[at].waiting.map(label => label.text()),
    layer_id: @layer_of(at).map(layer => layer + 1),
    correct_number: @correct_number(at),
    hold_reason: @hold_reason(at),
    missing: @bags[at].is_missing,
  }
}

fn Dig.finds(self) -> List<Find> { List.filled_by(@bags.size, at => @find(at)) }

// Reads a whole list, in pages of this size.
fn items_at<T: Json + Owned>(path: Str, limit: Int = 200) -> List<T> {
  first_page = "{path}{if path.has('?') { "&" } else { "?" }}limit={limit}"
  var items = List<T>(), page = registrar().get(first_page)
  loop {
    items.append(json.decode<List<T>>(page.json_at("items")))
    next = json.parse(page.body).at("next").opt_text() else return items
    page = registrar().get("{first_page}&after={next}")
  }
}

fn Dig.compare_finds(self) {
  finds = items_at<Find>("/finds")
  expect finds == @finds()

  // Whatever the model's own rules say, a label that's to be written is for one bag alone.
  for at, find in finds {
    label = find.new_label else continue
    expect not @bags.any(other => other.labels.any(had => had.text() == label))
    expect @recorded.all(((used, owner)) => used.text() != label or owner == at)

    // And it only goes over a number that was never that bag's if a registrar has since said so.
    bag = @bags[at]
    expect bag.has_fresh_decision() or @recorded.any(((own, owner)) => {
      owner == at and own.number == bag.written().number and not bag.strays.has(own)
    })
  }
}

data Match is Json { label: Text, state: Text, find: Find }

fn Dig.match_for(self, label: Label, at: Int) -> Match {
  bag = @bags[at]
  state = if bag.written() == label {
    "written"
  } else if bag.labels.has(label) {
    "replaced"
  } else if bag.waiting == label {
    "waiting"
  } else {
    "withdrawn"
  }

  Match { label: label.text(), state, find: @find(at) }
}

fn Dig.compare_lookups(self) {
  for label in Set.of(@recorded.flat_map(((used, _)) => [used, Label { ..used, item: none }])) {
    expected = @recorded.filter(((used, _)) => {
      if label.item is none { used.number == label.number } else { used == label }
    })

    expect items_at<Match>("/labels/{label.text()}", limit: 4)
      == expected.map(((used, at)) => @match_for(used, at))
  }
}

data Line is Json { id: Int, has_twin: Bool }

fn is_twin(other: Find, find: Find) -> Bool {
  is_elsewhere = other.layer_id is not none and other.layer_id != find.layer_id
  other.box == find.box
    and other.written_label == find.written_label
    and (other.hold_reason is not none or is_elsewhere)
}

fn Dig.compare_twins(self, limit: Int) {
  finds = @finds().sorted_by(find => find.box[..])
  work = finds.filter(find => find.new_label is not none and not find.missing)
  expect items_at<Line>("/relabeling", limit)
    == work.map(find => Line { id: find.id, has_twin: finds.any(other => is_twin(other, find)) })
}

data BoxOfWork is Json { box: Text, to_relabel: Int }

// The pages are short, so that a find which fell between two would be missed.
fn Dig.compare_lists(self) {
  work = @finds().filter(find => find.new_label is not none and not find.missing)
  missing = @finds().filter(find => find.missing)
  var by_box = List<Find>(), boxes = List<BoxOfWork>()
  for box in ["X", "Y"] {
    in_box = work.filter(find => find.box == box)
    expect items_at<Find>("/relabeling?box={box}") == in_box
    expect items_at<Find>("/missing?box={box}") == missing.filter(find => find.box == box)
    if not in_box.is_empty() { boxes.push(BoxOfWork { box, to_relabel: in_box.size }) }
    by_box.append(in_box)
  }

  expect items_at<Find>("/relabeling", limit: 2) == by_box
  expect items_at<BoxOfWork>("/relabeling/boxes", limit: 1) == boxes
  expect items_at<Find>("/missing", limit: 2) == missing
  expect items_at<Find>("/review", limit: 2)
    == @finds().filter(find => find.hold_reason is not none)
}

fn Dig.compare_checks(self) {
  for index, answer in @answers {
    expect registrar().get("/box-checks/{index + 1}").body == answer
  }
}

data Numbering is Json { number: Int, unused_by: Int? }
data Clash is Json { number: Int, layer_ids: List<Int> }

fn Dig.compare_layers(self) {
  expect scenes.merged_into() == @layers.map(layer => layer.merged_into.map(index => index + 1))

  var standing = Map<Int, List<Int>>()
  for index, layer in @layers {
    history = items_at<Numbering>("/layers/{index + 1}/history")
    expect history.map(entry => entry.number) == layer.given.map(((number, _)) => number)
    for at, entry in history { expect (entry.unused_by is not none) == layer.is_unused(at) }
    if layer.merged_into is none { standing.get_or_insert(layer.number, []).push(index + 1) }
  }

  sharing = standing.map((number, layer_ids) => Clash { number, layer_ids })
  expect items_at<Clash>("/clashes")
    == sharing.filter(clash => clash.layer_ids.size > 1).sorted_by(clash => clash.number)
}

// Two trenches have used number 1, and a third layer was dug below one of them.
const opening: List<Step> = [
  :record(1, Extent { trench: :a, one: 1, other: 2 }),
  :record(1, Extent { trench: :b, one: 1, other: 3 }),
  :record(2, Extent { trench: :a, one: 2, other: 3 }),
  :register(1, 1, :a, 2),
  :register(1, 1, :b, 2),
  :register(2, 1, :a, 2),
]

// From here, one bag has been relabeled and two are waiting, one of them after a merge.
const under_way: List<Step> = [
  :register(1, none, :b, 3),
  :renumber(1, 3),
  :merge(2, 0),
  :confirm(0),
]

// Here a slip to 3 for 4 and a wrong merge have been undone, and each has left a withdrawn label.
// Of the bags since, one is placed by the slip, one is held by the merge, and one has no date.
const undone: List<Step> = [
  :renumber(1, 3),
  :renumber(1, 4),
  :merge(2, 0),
  :separate(2, 2),
  :register(3, 2, :b, 2),
  :register(1, 3, :a, 2),
  :register(2, 2, :a, none),
]

// After this, one bag has the label that another was waiting for, two share a stray one, and a
// fourth's is in doubt. The one that was waiting is missing.
const miswritten: List<Step> = [
  :check_box(:x, true, [(1, :anything(3, 2)), (0, :slip(5))]),
  :register(1, 2, :a, 1),
  :check_box(:y, false, [(2, :slip(5)), (4, :anything(3, 3))]),
]

// Every bag is placed by hand. The first two had labels in doubt then, and one has had another
// since.
const overruled: List<Step> = [
  :check_box(:x, false, [(0, :anything(4, 1)), (1, :anything(4, 1))]),
  :decide(0, 0),
  :decide(1, 2),
  :decide(2, 1),
  :check_box(:x, false, [(0, :as_registered), (1, :anything(5, 1))]),
]

// A bag was relabeled after one merge, and that layer has since been merged into the third.
const merged_twice: List<Step> = under_way + [:confirm(0), :merge(0, 1)]

fn play(steps: [Step]) {
  with_server(() => {
    var dig = Dig {}
    for step in opening { dig.run(step) }
    for step in steps {
      dig.run(step)
      dig.compare_finds()
      dig.compare_twins(limit: 200)
    }

    dig.compare_lookups()
    dig.compare_lists()
    dig.compare_twins(limit: 1)  // A twin may be on another page.
    dig.compare_checks()
    dig.compare_layers()
  })
}

type Steps = List<Step> where it.size <= 30

test "the server agrees with a plain model of the dig" (steps: Steps) {
  set_time_limit(5m)
  play(steps)
}

test "the server agrees with a plain model once relabeling is under way" (steps: Steps) {
  set_time_limit(5m)
  play(under_way + steps)
}

test "the server agrees with a plain model after corrections have been undone" (steps: Steps) {
  set_time_limit(5m)
  play(undone + steps)
}

test "the server agrees with a plain model once their numbers are called unused" (steps: Steps) {
  set_time_limit(5m)
  play(undone + [:call_any_unused(1, 3), :call_any_unused(2, 1)] + steps)
}

test "the server agrees with a plain model after checks have seen stray labels" (steps: Steps) {
  set_time_limit(5m)
  play(under_way + miswritten + steps)
}

test "the server agrees with a plain model once bags are placed by hand" (steps: Steps) {
  set_time_limit(5m)
  play(overruled + steps)
}

test "the server agrees with a plain model after a merged layer is merged again" (steps: Steps) {
  set_time_limit(5m)
  play(merged_twice + steps)
}

// Generates merges and separations that nest more deeply than the model's, including separations as
// older builds saved them, and follows which layers are together.
import keys
import server/db
import server/scenarios
import server/test_db
import ./scenes { with_server }

with scenarios, Keys, keys.KeyChecks = scenes.fake_keys()

const ids: List<Int> = [1, 2, 3, 4, 5]

// This counts among the layers that a step can be taken on.
type Pick = Int where 0 <= it <= 4

type Step =
  | merge(Pick, Pick)
  | merge_by_mistake(Pick, Pick)  // This is separated at once.
  | renumber(Pick)
  | separate(Pick)
  | separate_alone(Pick)  // An older build took out just the one layer.

data Site {
  merged_into: Map<Int, Int> = Map(),
  brought: Map<Int, List<Int>> = Map(),  // Those that came in with a layer, and haven't left.
  last_number: Int = 0,
}

fn Site.fresh_number(edit self) -> Int {
  @last_number += 1
  @last_number
}

fn Site.standing(self) -> List<Int> { ids.filter(id => not @merged_into.has(id)) }

fn choose(pick: Pick, layers: [Int]) -> Int? {
  if layers.is_empty() { none } else { layers[pick % layers.size] }
}

// Returns the layer that was merged, if there were two to merge.
fn Site.merge(edit self, pick: Pick, other: Pick) -> Int? {
  layer = try choose(pick, @standing())
  into = try choose(other, @standing().filter(id => id != layer))
  expect scenes.merge(layer, into).status() == 200

  parts = ids.filter(id => @merged_into.get(id) == layer)
  for id in parts + [layer] { @merged_into[id] = into }
  @brought[layer] = parts
  layer
}

fn Site.take_out(edit self, layer: Int, parts: [Int]) {
  _ = @merged_into.swap_remove(layer)
  for id in parts { @merged_into[id] = layer }
  for id in @brought.keys().filter(id => not parts.has(id)) {
    @brought[id].retain(other => other != layer and not parts.has(other))
  }
}

fn Site.separate(edit self, layer: Int) {
  number = @fresh_number()
  expect scenes.separate(layer, number).status() == 200
  @take_out(layer, @brought[layer])
}

fn Site.separate_alone(edit self, layer: Int) {
  number = @fresh_number()
  with db.Pool = db.new_pool(), db.Db = test_db.of_scene() {
    db.transaction(tx => {
      tx.execute("update layer set merged_into = null, number = {number} where id = {layer}")
      tx.execute("""
        insert into numbering (layer_id, number, cause, reason, after_find_id, given_by)
        values ({layer}, {number}, 'separated', 'two layers after all', 0, 1)
        """)
    })
  }

  @take_out(layer, [])
}

fn Site.run(edit self, step: Step) {
  match step {
    :merge(pick, other) => _ = @merge(pick, other)
    :merge_by_mistake(pick, other) => {
      before = scenes.merged_into()
      layer = @merge(pick, other) else return
      @separate(layer)
      expect scenes.merged_into() == before
    }
    :renumber(pick) => {
      (layer, number) = (choose(pick, @standing()) else return, @fresh_number())
      expect scenes.renumber(layer, number).status() == 200
    }
    :separate(pick) => @separate(choose(pick, @merged_into.keys()) else return)
    :separate_alone(pick) => @separate_alone(choose(pick, @merged_into.keys()) else return)
  }
}

fn play(steps: [Step]) {
  with_server(() => {
    var site = Site {}
    for _ in ids { _ = scenes.add_layer(site.fresh_number(), "A") }
    for step in steps {
      site.run(step)
      expect scenes.merged_into() == ids.map(id => site.merged_into.get(id))
    }
  })
}

type Steps = List<Step> where it.size <= 40

// Layer 1 goes into 2, and that into 3.
const chain: List<Step> = [:merge(0, 0), :merge(0, 0)]

test "a separated layer takes out just those that came in with it and haven't left" (steps: Steps) {
  set_time_limit(5m)
  play(chain + [:merge(0, 0)] + steps)
}

test "a layer that was once left behind stays, when the same merge is made and undone again" {
  play(chain + [:separate_alone(1), :merge_by_mistake(0, 0)])
}

test "a layer that came out with another stays with it, when the merge is tried the other way" {
  play(chain + [:separate(1), :merge_by_mistake(1, 0)])
}

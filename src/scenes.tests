// Helpers for the tests that run the real server beside an empty database.
import json { Json }
import keys { FakeKeys }
import sql
import server/db { Schema }
import server/scenarios { Reply, TestClient, as_user }
import server/test_db
import ./database
import ./main

pub const admin_token: Str = "the admin's token for tests"

// The test database accepts any client, so its password is empty.
pub fn fake_keys() -> FakeKeys {
  FakeKeys.with_keys([("DATABASE_URL", "".bytes), ("ADMIN_TOKEN", admin_token.bytes)])
}

pub fn with_server(scene: fn()) { test_db.run(main.main, database.Migrations.steps, scene) }

// Starts the server on a database where an older build saved these rows. That build's migrations
// end just before the first whose SQL has the name `before` in it.
pub fn with_upgraded_server(before: Str, rows: [Sql], scene: fn()) {
  steps = database.Migrations.steps
  count = steps.find_where(step => step.statement().with_placeholders().contains(before))
    else panic("a migration has that name in it")
  test_db.run(main.main, steps[..count], inserts: rows, scene)
}

pub fn with_token(name: Str, token: Str) -> TestClient {
  as_user(name).with_header("authorization", "Bearer {token}")
}

pub fn registrar() -> TestClient { with_token("admin", admin_token) }

// Returns a client with a new token for that account, which `caller` has asked for.
pub fn with_new_token(caller: TestClient, account: Int, name: Str) -> TestClient {
  with_token(name, caller.post("/accounts/{account}/token", "").text_at("token"))
}

pub fn add_person(name: Str, role: Str) -> TestClient {
  body = json.object().text("name", name).text("role", role).finish()
  with_new_token(registrar(), registrar().post("/accounts", body).int_at("id"), name)
}

pub fn add_assistant(name: Str) -> TestClient { add_person(name, "assistant") }

pub fn june(day: Int) -> Text { "2026-06-{day.zero_pad(2)}" }

fn extent(trench: Str, first: Int, last: Int?) -> json.Writer {
  body = json.object().text("trench", trench).text("first_day", june(first))
  if last is some(day) { body.text("last_day", june(day)) } else { body }
}

// Records a layer that was dug from one day of June to another, and returns its id.
pub fn add_layer(number: Int, trench: Str, first: Int = 1, last: Int? = 10) -> Int {
  registrar()
    .post("/layers", extent(trench, first, last).int("number", number).finish())
    .int_at("id")
}

pub fn correct_extent(layer: Int, trench: Str, first: Int, last: Int?) -> Reply {
  registrar().put("/layers/{layer}/extent", extent(trench, first, last).finish())
}

fn origin(trench: Str?, day: Int?) -> json.Writer {
  var body = json.object()
  if trench is some(name) { body = body.text("trench", name) }
  if day is some(number) { body = body.text("found_on", june(number)) }
  body
}

pub fn bag(label: Str, trench: Str?, day: Int?, box: Str = "B1", description: Str? = none) -> Text {
  var body = origin(trench, day).text("kind", "bag").text("label", label).text("box", box)
  if description is some(text) { body = body.text("description", text) }
  body.finish()
}

pub fn correct_origin(id: Int, trench: Str?, day: Int?) -> Reply {
  registrar().put("/finds/{id}/origin", origin(trench, day).finish())
}

// Registers a bag that was found on a day of June, and returns its id.
pub fn add_bag(label: Str, trench: Str?, day: Int? = 5, box: Str = "B1") -> Int {
  registrar().post("/finds", bag(label, trench, day, box)).int_at("id")
}

pub fn show_find(id: Int) -> Reply { registrar().get("/finds/{id}") }

// Returns one field of each item on a list's page.
pub fn listed(path: Str, field: Str) -> List<Text> {
  page = registrar().get(path)
  List.filled_by(page.int_at("items.size"), at => page.text_at("items.{at}.{field}"))
}

// Returns the label that each find is waiting for, with "-" for none.
pub fn waiting() -> List<Text> {
  finds = json.parse(registrar().get("/finds").body)
  finds.at("items").items().map(find => find.at("new_label").opt_text() else "-")
}

pub fn renumber(layer: Int, number: Int, reason: Str = "used twice") -> Reply {
  body = json.object().int("number", number).text("reason", reason).finish()
  registrar().post("/layers/{layer}/renumber", body)
}

// Records these layers, with no last day, and then these bags, all in trench A. Layer 1 is then
// given each number of `renumbered_to` in turn.
pub fn start_dig(layers: [Int], bags: [Text], renumbered_to: [Int] = []) {
  for number in layers { _ = add_layer(number, "A", last: none) }
  for label in bags { _ = add_bag(label, "A") }
  for number in renumbered_to { expect renumber(1, number).status() == 200 }
}

pub fn confirm(client: TestClient, id: Int, label: Str) -> Reply {
  client.post("/finds/{id}/confirm", json.object().text("label", label).finish())
}

data Entry { find_id: Int, label: Text }
data BoxCheck is Json { box: Text, complete: Bool, seen: List<Entry> }

// Sends a check that saw each of these finds with that label.
pub fn see(
  client: TestClient,
  labels: [(Int, Text)],
  box: Str = "B1",
  complete: Bool = false,
) -> Reply {
  seen = labels.map(((find_id, label)) => Entry { find_id, label })
  client.post("/box-checks", json.encode(BoxCheck { box, complete, seen }))
}

pub fn merge(layer: Int, into: Int) -> Reply {
  body = json.object().int("into", into).text("reason", "one layer").finish()
  registrar().post("/layers/{layer}/merge", body)
}

// Returns the layer that each layer is merged into.
pub fn merged_into() -> List<Int?> {
  layers = json.parse(registrar().get("/layers").body)
  layers.at("items").items().map(layer => layer.at("merged_into").opt_int())
}

pub fn separate(layer: Int, number: Int) -> Reply {
  body = json.object().int("number", number).text("reason", "two layers after all").finish()
  registrar().post("/layers/{layer}/separate", body)
}

pub fn decide(client: TestClient, id: Int, layer: Int, reason: Str = "the diary says so") -> Reply {
  body = json.object().int("layer_id", layer).text("reason", reason).finish()
  client.put("/finds/{id}/decision", body)
}

pub fn withdraw_decision(id: Int) -> Reply { registrar().delete("/finds/{id}/decision") }

pub fn strike_out(id: Int) -> Reply {
  registrar().put("/finds/{id}/strike-out", `{"reason":"entered twice"}`)
}

pub fn restore(id: Int) -> Reply { registrar().delete("/finds/{id}/strike-out") }

pub fn move(client: TestClient, id: Int, box: Str) -> Reply {
  client.put("/finds/{id}/box", json.object().text("box", box).finish())
}

pub fn call_unused(client: TestClient, layer: Int, number: Int) -> Reply {
  client.put("/layers/{layer}/unused/{number}", `{"reason":"a slip"}`)
}

pub fn take_back_unused(layer: Int, number: Int) -> Reply {
  registrar().delete("/layers/{layer}/unused/{number}")
}

import keys
import server/scenarios
import ./scenes { add_assistant, add_layer, registrar, with_server }

with scenarios, Keys, keys.KeyChecks = scenes.fake_keys()

test "a registrar records a layer, even under a number that another has" {
  with_server(() => {
    expect add_layer(105, "A") == 1

    body = `{"number":105,"trench":" b ","first_day":"2026-06-01"}`
    expect add_assistant("ann").post("/layers", body).status() == 403
    expect registrar().post("/layers", body).body
      == `{"id":2,"number":105,"trench":"B","first_day":"2026-06-01",`
        + `"last_day":null,"merged_into":null}`
  })
}

test "a layer that makes no sense is refused" {
  with_server(() => {
    for body in [
      `{"number":0,"trench":"A","first_day":"2026-06-02"}`,
      `{"number":1,"trench":" ","first_day":"2026-06-02"}`,
      `{"number":1,"trench":"A","first_day":"2026-02-30"}`,
      `{"number":1,"trench":"A","first_day":"0000-01-01"}`,
      `{"number":1,"trench":"A","first_day":"2026-06-02","last_day":"2026-06-01"}`,
    ] {
      expect registrar().post("/layers", body).status() == 400
    }
  })
}

test "anyone on the dig can list the layers, and the numbers that were used twice" {
  with_server(() => {
    ann = add_assistant("ann")
    for (number, trench) in [(105, "A"), (106, "A"), (105, "B")] { _ = add_layer(number, trench) }
    expect ann.get("/clashes").json_at("items") == `[{"number":105,"layer_ids":[1,3]}]`
    expect ann.get("/layers?number=105").int_at("items.size") == 2
    expect ann.get("/layers?number=105&trench=b").int_at("items.0.id") == 3
    expect ann.get("/layers/2").int_at("number") == 106
    expect ann.get("/layers/4").status() == 404

    next = ann.get("/layers?limit=2").text_at("next")
    expect ann.get("/layers?after={next}").int_at("items.0.id") == 3
  })
}

test "correcting a layer's days sorts its finds again" {
  with_server(() => {
    (early, late) = (add_layer(105, "A", 1, 10), add_layer(105, "A", 6, 20))
    for day in [2, 8] { _ = scenes.add_bag("105", "A", day) }
    expect scenes.listed("/review", "id") == ["2"]

    extent = `{"trench":"A","first_day":"2026-06-01","last_day":"2026-06-05"}`
    expect registrar().put("/layers/{early}/extent", extent).status() == 200
    expect scenes.listed("/finds", "layer_id") == ["{early}", "{late}"]

    expect registrar().put("/layers/{early}/extent", extent.replace("06-01", "06-06")).status()
      == 400
    expect registrar().put("/layers/3/extent", extent).status() == 404
  })
}

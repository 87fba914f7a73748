import keys
import server/scenarios
import ./scenes { add_assistant, add_layer, registrar, with_server }

with scenarios, Keys, keys.KeyChecks = scenes.fake_keys()

test "a registrar records a layer, even under a number that another has" {
  with_server(() => {
    expect add_layer(105, "A") == 1

    body = `{"number":105,"trench":" b ","first_day":"2026-06-01"}`
    expect add_assistant("ann").post("/layers", body).status() == 403
    expect registrar().post("/layers", body).body
      == `{"id":2,"number":105,"trench":"B","first_day":"2026-06-01","last_day":null}`
  })
}

test "a layer that makes no sense is refused" {
  with_server(() => {
    for body in [
      `{"number":0,"trench":"A","first_day":"2026-06-02"}`,
      `{"number":1,"trench":" ","first_day":"2026-06-02"}`,
      `{"number":1,"trench":"A","first_day":"2026-02-30"}`,
      `{"number":1,"trench":"A","first_day":"0000-01-01"}`,
      `{"number":1,"trench":"A","first_day":"2026-06-02","last_day":"2026-06-01"}`,
    ] {
      expect registrar().post("/layers", body).status() == 400
    }
  })
}

// Tests of the server as a whole.
import server/scenarios { anonymous }
import ./scenes { add_assistant, registrar, with_server }

with scenarios, Keys, KeyChecks = scenes.fake_keys()

test "only a registrar hands out tokens, and a new token ends the last one" {
  with_server(() => {
    ann = add_assistant("ann")
    expect anonymous().post("/accounts/2/token", "").status() == 401
    expect ann.post("/accounts/2/token", "").status() == 403
    expect registrar().post("/accounts/2/token", "").status() == 201
    expect ann.post("/accounts/2/token", "").status() == 401
  })
}

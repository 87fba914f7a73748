import json
import keys
import server/scenarios { start }
import server/test_db
import ./database
import ./main
import ./scenes { with_server, with_token }

with scenarios, Keys, keys.KeyChecks = scenes.fake_keys()

type Pick = Int where 0 <= it <= 3

type Step = add_account | replace_token(Pick) | change_admin_token
type Steps = List<Step> where it.size <= 8

test "of all the tokens that an account has been given, only the latest works" (steps: Steps) {
  set_time_limit(2m)
  with_server(() => {
    // Each account's tokens, in order. Its id is its position plus 1.
    var given: List<List<Text>> = [[scenes.admin_token]], admin = scenes.registrar()
    for at, step in steps {
      match step {
        :add_account => {
          body = json.object().text("name", "ann").text("role", "registrar").finish()
          expect admin.post("/accounts", body).int_at("id") == given.size + 1
          given.push([])
        }
        :replace_token(pick) => {
          account = pick % given.size
          reply = admin.post("/accounts/{account + 1}/token", "")
          if account == 0 and reply.status() == 409 { continue }
          given[account].push(reply.text_at("token"))
        }
        :change_admin_token => {
          token = "the admin's token from step {at}"
          Keys.put("ADMIN_TOKEN", token)
          start([])
          admin = with_token("admin", token)
          given[0].push(token)
        }
      }
    }

    for tokens in given {
      for at, token in tokens {
        status = with_token("someone", token).get("/layers").status()
        expect status == if at == tokens.size - 1 { 200 } else { 401 }
      }
    }
  })
}

test "a token that an older build stored for the admin stops working" {
  rows: List<Sql> = [
    "insert into account (name, role) values ('ann', 'assistant')",
    "update account set token_hash = sha256(('the token that was stored for ' || name)::bytea)",
  ]

  scenes.with_upgraded_server(before: "admin_has_no_stored_token", rows, () => {
    expect with_token("ann", "the token that was stored for ann").get("/layers").status() == 200
    expect with_token("old", "the token that was stored for admin").get("/layers").status() == 401
    expect scenes.registrar().get("/layers").status() == 200
  })
}

test "a registrar who has taken another's token keeps it until that one is replaced too" {
  with_server(() => {
    _ = (scenes.add_layer(150, "A", last: none), scenes.add_bag("150/3", "A", none))
    admin = scenes.registrar()
    (ann, bo) = (scenes.add_person("ann", "registrar"), scenes.add_person("bo", "registrar"))
    taken = scenes.with_new_token(ann, 3, "ann as bo")
    _ = scenes.with_new_token(admin, 2, "ann's successor")
    expect ann.get("/layers").status() == 401 and bo.get("/layers").status() == 401

    for (client, account, reason) in [(taken, 3, "diary"), (admin, 1, "plan")] {
      find = scenes.decide(client, 1, 1, reason)
      expect find.int_at("decided_by") == account and find.text_at("decision_reason") == reason
    }

    _ = scenes.with_new_token(admin, 3, "bo")
    expect taken.get("/layers").status() == 401
  })
}

test "the server only starts with an admin's token of at least 16 bytes" {
  test_db.run(main.main, database.Migrations.steps, autostart: false, () => {
    for size in [none, some(15)] {
      _ = Keys.known.swap_remove("ADMIN_TOKEN")
      if size is some(bytes) { Keys.put("ADMIN_TOKEN", "x".repeat(bytes)) }
      ended = scenarios.run_command("")
      expect ended.exit_code == 2 and ended.stderr.contains("ADMIN_TOKEN")
    }

    Keys.put("ADMIN_TOKEN", "x".repeat(16))
    start([])
    admin = with_token("admin", "x".repeat(16))
    expect scenarios.becomes_true(10s, () => admin.get("/layers").end is :status(200))
  })
}

// An account has one token, and the one before it is no more use.
import keys
import sql { Sql }
import tasks
import server/db { Schema }
import server/scenarios
import server/test_db
import ./clients { admin, with_token }
import ./database { Migrations }
import ./main
import ./test_server { server_keys, with_server }

with scenarios
with Keys, keys.KeyChecks = server_keys()

test "the admin's account gets no second token beside ADMIN_TOKEN" {
  with_server(() => {
    expect admin().post("/accounts/1/token", "").status() == 409
    expect admin().get("/stories").status() == 200
  })
}

test "of all the tokens that an account has been given, only the latest works" {
  with_server(() => {
    for (first, id) in [
      clients.add_account("ann"),
      clients.add_account("bo", "staff"),
      (admin(), 1),
    ] {
      var holders: List<scenarios.TestClient> = [first]
      for _ in 0..2 {
        reply = admin().post("/accounts/{id}/token", "")
        if reply.status() == 201 { holders.push(with_token(first.name, reply.text_at("token"))) }
        for at, holder in holders {
          expect holder.get("/stories").status() == if at == holders.size - 1 { 200 } else { 401 }
        }
      }
    }
  })
}

const stored_tokens: Sql = """
  update account set token_hash = sha256('a second token for the admin');
  insert into account (name, role, token_hash) values ('bo', 'staff', sha256('the only token of bo'))
  """

test "a second token that an older build gave the admin's account has ended" {
  test_db.run(main.main, Migrations.steps[..9], inserts: [stored_tokens], () => {
    expect with_token("admin", "a second token for the admin").get("/stories").status() == 401
    expect with_token("bo", "the only token of bo").get("/stories").status() == 200
    expect admin().get("/stories").status() == 200
  })
}

// Begins a request, and has the account's token replaced before all of its body has been sent.
fn overtaken(client: scenarios.TestClient, id: Int, method: Str, path: Str) -> scenarios.Reply {
  replies = tasks.map_index(2, at => {
    if at == 0 {
      return client.with_slow_body(1s).call(method, path, `{"title":"Mine"}`)
    }

    _ = tasks.sleep(500ms)
    admin().post("/accounts/{id}/token", "")
  })

  expect replies[1].status() == 201
  replies[0]
}

test "a staff token that has ended can't get itself a new one" {
  with_server(() => {
    (bo, id) = clients.add_account("bo", "staff")
    expect overtaken(bo, id, "POST", "/accounts/{id}/token").status() == 401
  })
}

test "no route serves a token that was replaced while its request was being sent" {
  with_server(() => {
    routes = scenarios.served_routes().filter(((_, pattern)) => pattern != "/healthz")
    expect not routes.is_empty()
    for (method, pattern) in routes {
      (bo, id) = clients.add_account("bo", "staff")
      in_story = pattern.replace("/stories/:story", clients.add_story(bo))
      path = scenarios.fill_in_path(in_story, ["{id}"])[0]
      expect overtaken(bo, id, method, path).status() == 401
    }
  })
}

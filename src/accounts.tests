// An account has one token, and the one before it is no more use.
import keys
import tasks
import server/scenarios { anonymous }
import ./clients { add_member, admin, with_token }
import ./test_server { server_keys, with_server }

with scenarios
with Keys, keys.KeyChecks = server_keys()

test "only staff hand out tokens, and a new token ends the last one" {
  with_server(() => {
    ann = add_member("ann")
    expect ann.get("/stories").status() == 200 and anonymous().get("/stories").status() == 401
    expect ann.post("/accounts", `{"name":"bo","role":"staff"}`).status() == 403
    expect ann.post("/accounts/2/token", "").status() == 403
    expect admin().post("/accounts/2/token", "").status() == 201
    expect ann.get("/stories").status() == 401
  })
}

test "the admin's account gets no second token beside ADMIN_TOKEN" {
  with_server(() => {
    expect admin().post("/accounts/1/token", "").status() == 409
    expect admin().get("/stories").status() == 200
  })
}

test "of all the tokens that an account has been given, only the latest works" {
  with_server(() => {
    for (first, id) in [
      clients.add_account("ann"),
      clients.add_account("bo", "staff"),
      (admin(), 1),
    ] {
      var holders: List<scenarios.TestClient> = [first]
      for _ in 0..2 {
        reply = admin().post("/accounts/{id}/token", "")
        if reply.status() == 201 { holders.push(with_token(first.name, reply.text_at("token"))) }
        for at, holder in holders {
          expect holder.get("/stories").status() == if at == holders.size - 1 { 200 } else { 401 }
        }
      }
    }
  })
}

test "a request for a token is never replayed" {
  with_server(() => {
    (_, id) = clients.add_account("ann")
    retrying = admin().with_header("idempotency-key", "k")
    replies = List.filled_by(2, _ => retrying.post("/accounts/{id}/token", ""))
    expect replies.all(reply => reply.status() == 201)
    expect with_token("ann", replies[0].text_at("token")).get("/stories").status() == 401
    expect with_token("ann", replies[1].text_at("token")).get("/stories").status() == 200
  })
}

// Begins a request, and has the account's token replaced before all of its body has been sent.
fn overtaken(client: scenarios.TestClient, id: Int, method: Str, path: Str) -> scenarios.Reply {
  replies = tasks.map_index(2, at => {
    if at == 0 {
      return client.with_slow_body(1s).call(method, path, `{"title":"Mine"}`)
    }

    _ = tasks.sleep(500ms)
    admin().post("/accounts/{id}/token", "")
  })

  expect replies[1].status() == 201
  replies[0]
}

test "a staff token that has ended can't get itself a new one" {
  with_server(() => {
    (bo, id) = clients.add_account("bo", "staff")
    expect overtaken(bo, id, "POST", "/accounts/{id}/token").status() == 401
  })
}

test "no route serves a token that was replaced while its request was being sent" {
  with_server(() => {
    routes = scenarios.served_routes().filter(((_, pattern)) => pattern != "/healthz")
    expect not routes.is_empty()
    for (method, pattern) in routes {
      (bo, id) = clients.add_account("bo", "staff")
      in_story = pattern.replace("/stories/:story", clients.add_story(bo))
      path = scenarios.fill_in_path(in_story, ["{id}"])[0]
      expect overtaken(bo, id, method, path).status() == 401
    }
  })
}

// Entering the choices that link scenes. conditions.tests has their conditions.
import keys
import server/scenarios
import ./clients { new_desk }
import ./test_server { server_keys, with_server }

with scenarios
with Keys, keys.KeyChecks = server_keys()

test "a story never leads to a scene that it doesn't have" {
  with_server(() => {
    (desk, other) = (new_desk(), new_desk("bo"))
    desk.add_scenes(["gate", "hall"])
    other.add_scenes(["cellar"])
    expect desk.link("gate", "cellar").text_at("code") == "no_such_scene"
    expect desk.link("cellar", "gate").text_at("code") == "no_such_scene"
    expect desk.put("/opening", `{"scene":"cellar"}`).text_at("code") == "no_such_scene"
    expect desk.delete("/scenes/gate").text_at("code") == "is_opening"
    expect desk.link("gate", "hall").status() == 201 and desk.delete("/scenes/hall").status() == 204
    expect desk.get("/scenes/gate").int_at("choices.size") == 0
    expect desk.delete("").status() == 204 and other.get("/scenes/cellar").status() == 200
  })
}

test "a retry doesn't add a choice twice, even if a reply is lost" {
  with_server(() => {
    desk = new_desk()
    desk.add_scenes(["gate", "hall"])
    retrying = desk.used_by(desk.client.with_header("idempotency-key", "k"))
    _ = simulate(only: [:lost_reply], () => retrying.link("gate", "hall"))
    expect retrying.link("gate", "hall").status() == 201
    expect desk.get("/scenes/gate").int_at("choices.size") == 1
  })
}

test "each story numbers its own choices and mentions, and never uses an id again" {
  with_server(() => {
    (desk, other) = (new_desk(), new_desk("bo"))
    desk.add_one_of_each()
    other.add_one_of_each()
    expect desk.delete("/choices/1").status() == 204 and desk.delete("/mentions/1").status() == 204
    expect desk.link("gate", "hall").int_at("id") == 2
    expect desk.mention("hall", "drowned").int_at("id") == 2
    expect other.get("/scenes/gate").int_at("choices.0.id") == 1
    expect other.get("/scenes/hall").int_at("mentions.0.id") == 1
  })
}

// Entering scenes, and the choices that link them.
import keys
import server/scenarios
import ./clients { new_desk, pages_of_two }
import ./test_server { server_keys, with_server }

with scenarios
with Keys, keys.KeyChecks = server_keys()

test "a writer enters scenes and links them" {
  with_server(() => {
    desk = new_desk()
    desk.add_scenes(["gate", "hall"])
    id = desk.link("gate", "hall").int_at("id")
    expect desk.put("/scenes/gate", `{"text":"It creaks."}`).status() == 204
    expect desk.get("/scenes/gate").text_at("text") == "It creaks."
    expect desk.get("/scenes/gate").json_at("choices")
      == `[{"id":1,"leads_to":"hall","label":"Go on","needs":[],"unless":[]}]`
    expect desk.get("/scenes").json_at("items") == `[{"name":"gate"},{"name":"hall"}]`
    expect desk.get("").text_at("opening") == "gate"
    expect desk.delete("/choices/{id}").status() == 204
      and desk.delete("/choices/{id}").status() == 404
    expect desk.put("/scenes/Gate", `{"text":""}`).status() == 400
    expect desk.put("/scenes/gate", `{"text":"\u0000"}`).status() == 400
  })
}

test "a story never leads to a scene that it doesn't have" {
  with_server(() => {
    (desk, other) = (new_desk(), new_desk("bo"))
    desk.add_scenes(["gate", "hall"])
    other.add_scenes(["cellar"])
    expect desk.link("gate", "cellar").text_at("code") == "no_such_scene"
    expect desk.link("cellar", "gate").text_at("code") == "no_such_scene"
    expect desk.put("/opening", `{"scene":"cellar"}`).text_at("code") == "no_such_scene"
    expect desk.delete("/scenes/gate").text_at("code") == "is_opening"
    expect desk.link("gate", "hall").status() == 201 and desk.delete("/scenes/hall").status() == 204
    expect desk.get("/scenes/gate").int_at("choices.size") == 0
    expect desk.delete("").status() == 204 and other.get("/scenes/cellar").status() == 200
  })
}

test "a retry doesn't add a choice twice, even if a reply is lost" {
  with_server(() => {
    desk = new_desk()
    desk.add_scenes(["gate", "hall"])
    retrying = desk.used_by(desk.client.with_header("idempotency-key", "k"))
    _ = simulate(only: [:lost_reply], () => retrying.link("gate", "hall"))
    expect retrying.link("gate", "hall").status() == 201
    expect desk.get("/scenes/gate").int_at("choices.size") == 1
  })
}

test "each story numbers its own choices and mentions, and never uses an id again" {
  with_server(() => {
    (desk, other) = (new_desk(), new_desk("bo"))
    desk.add_one_of_each()
    other.add_one_of_each()
    expect desk.delete("/choices/1").status() == 204 and desk.delete("/mentions/1").status() == 204
    expect desk.link("gate", "hall").int_at("id") == 2
    expect desk.mention("hall", "drowned").int_at("id") == 2
    expect other.get("/scenes/gate").int_at("choices.0.id") == 1
    expect other.get("/scenes/hall").int_at("mentions.0.id") == 1
  })
}

test "scenes are listed in pages, by the bytes of their names" {
  with_server(() => {
    desk = new_desk()
    for name in ["b", "a_1", "a-1", "a1"] { desk.add_scene(name) }
    expect pages_of_two(desk.client, "{desk.story}/scenes", "name") == [["a-1", "a1"], ["a_1", "b"]]
  })
}

// Entering, showing and listing scenes.
import keys
import server/scenarios
import ./clients { new_desk, pages_of_two }
import ./test_server { server_keys, with_server }

with scenarios
with Keys, keys.KeyChecks = server_keys()

test "a writer enters scenes and links them" {
  with_server(() => {
    desk = new_desk()
    desk.add_scenes(["gate", "hall"])
    id = desk.link("gate", "hall").int_at("id")
    expect desk.put("/scenes/gate", `{"text":"It creaks."}`).status() == 204
    expect desk.get("/scenes/gate").text_at("text") == "It creaks."
    expect desk.get("/scenes/gate").json_at("choices")
      == `[{"id":1,"leads_to":"hall","label":"Go on","needs":[],"unless":[]}]`
    expect desk.get("/scenes").json_at("items") == `[{"name":"gate"},{"name":"hall"}]`
    expect desk.get("").text_at("opening") == "gate"
    expect desk.delete("/choices/{id}").status() == 204
      and desk.delete("/choices/{id}").status() == 404
    expect desk.put("/scenes/Gate", `{"text":""}`).status() == 400
    expect desk.put("/scenes/gate", `{"text":"\u0000"}`).status() == 400
  })
}

test "scenes are listed in pages, by the bytes of their names" {
  with_server(() => {
    desk = new_desk()
    for name in ["b", "a_1", "a-1", "a1"] { desk.add_scene(name) }
    expect pages_of_two(desk.client, "{desk.story}/scenes", "name") == [["a-1", "a1"], ["a_1", "b"]]
  })
}

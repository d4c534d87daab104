// Entering facts, and their reveals and mentions.
import keys
import server/scenarios
import ./clients { new_desk, pages_of_two }
import ./test_server { server_keys, with_server }

with scenarios
with Keys, keys.KeyChecks = server_keys()

test "a scene reveals and mentions only facts that the story has" {
  with_server(() => {
    (desk, other) = (new_desk(), new_desk("bo"))
    desk.add_scenes(["gate"])
    desk.add_fact("drowned")
    other.add_fact("locket")
    expect desk.add_reveal("gate", "locket").text_at("code") == "no_such_fact"
    expect desk.mention("gate", "locket").text_at("code") == "no_such_fact"
    expect desk.add_reveal("hall", "drowned").text_at("code") == "no_such_scene"
    expect desk.mention("hall", "drowned").text_at("code") == "no_such_scene"

    for _ in 0..2 { expect desk.add_reveal("gate", "drowned").status() == 204 }
    id = desk.mention("gate", "drowned", "Poor Ada.").int_at("id")
    expect desk.get("/scenes/gate").json_at("reveals") == `["drowned"]`
    expect desk.get("/scenes/gate").json_at("mentions")
      == `[{"id":1,"fact":"drowned","line":"Poor Ada."}]`
    expect desk.get("/facts").json_at("items")
      == `[{"name":"drowned","description":"Something happened."}]`

    expect desk.delete("/facts/drowned").text_at("code") == "is_mentioned"
    expect desk.delete("/mentions/{id}").status() == 204
      and desk.delete("/facts/drowned").status() == 204
    expect desk.get("/scenes/gate").json_at("reveals") == "[]"
  })
}

test "facts are listed in pages, by the bytes of their names" {
  with_server(() => {
    desk = new_desk()
    for name in ["b", "a_1", "a-1", "a1"] { desk.add_fact(name) }
    expect pages_of_two(desk.client, "{desk.story}/facts", "name") == [["a-1", "a1"], ["a_1", "b"]]
  })
}

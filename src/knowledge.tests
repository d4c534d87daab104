// What's certain and what's possible on arriving at a scene.
import keys
import server/scenarios
import ./samples { ghost_story }
import ./test_server { server_keys, with_server }

with scenarios
with Keys, keys.KeyChecks = server_keys()

test "what's known on arriving follows the branches and the loop" {
  with_server(() => {
    desk = ghost_story()
    expect desk.get("/scenes/gate/knowledge").body
      == `{"is_reachable":true,"certain":[],"possible":[]}`
    expect desk.get("/scenes/hall/knowledge").body
      == `{"is_reachable":true,"certain":[],"possible":["drowned","storm"]}`
    expect desk.get("/scenes/pond/knowledge").body
      == `{"is_reachable":true,"certain":["storm"],"possible":["drowned","storm"]}`
    expect desk.get("/scenes/attic/knowledge").body
      == `{"is_reachable":false,"certain":[],"possible":[]}`
    expect desk.get("/scenes/crypt/knowledge").status() == 404

    expect desk.put("/opening", `{"scene":"attic"}`).status() == 204
    expect desk.get("/scenes/pond/knowledge").json_at("certain") == `["locket"]`
  })
}

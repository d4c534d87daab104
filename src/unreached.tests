// The scenes and the choices that no route gets to.
import keys
import server/scenarios
import ./clients { new_desk }
import ./samples { story_of }
import ./test_server { server_keys, with_server }

with scenarios
with Keys, keys.KeyChecks = server_keys()

test "choices that no route can take are listed, if their scenes can be reached" {
  with_server(() => {
    desk = new_desk()
    desk.add_scenes(["gate", "well", "pond", "loft", "cave"])
    desk.add_fact("ada")
    _ = desk.link("gate", "well")
    _ = desk.link("well", "gate")
    _ = desk.link_if("gate", "pond", unless: ["ada"])
    _ = desk.link_if("well", "pond", unless: ["ada"])
    _ = desk.link_if("well", "loft", needs: ["ada"])
    _ = desk.link_if("pond", "cave", needs: ["ada"])
    _ = desk.link("cave", "gate")
    _ = desk.add_reveal("well", "ada")
    _ = desk.mention("pond", "ada")
    expect desk.get("/scenes/pond/knowledge").body
      == `{"is_reachable":true,"certain":[],"possible":[]}`
    expect desk.only_warning() == `1 ["gate","pond"] [3] ["gate"] true`
    for page in [desk.get("/warnings"), desk.get("/warnings?after=1")] {
      expect page.json_at("unreachable") == `["cave"]`
      expect page.json_at("never_open") == `[{"id":4,"scene":"well"},{"id":6,"scene":"pond"}]`
    }

    _ = desk.add_reveal("gate", "ada")
    expect desk.get("/warnings").body
      == `{"total":0,"items":[],"unreachable":["cave","pond"],`
        + `"never_open":[{"id":3,"scene":"gate"},{"id":4,"scene":"well"}]}`
  })
}

test "a fact's report covers the whole story's unreachable scenes and shut choices" {
  with_server(() => {
    desk = story_of(
      scenes: ["hall", "study", "crypt", "attic"],
      choices: [("hall", "study"), ("study", "hall")],
      reveals: [("study", "key")],
      mentions: [("crypt", "bell")],
    )

    expect desk.link_if("hall", "crypt", needs: ["key"]).int_at("id") == 3
    expect desk.link_if("hall", "attic", needs: ["bell"]).int_at("id") == 4
    expect desk.page("?fact=bell") == "[1] of 1, at study"
    expect desk.page("?fact=key") == "[] of 0"

    bell = desk.get("/warnings?fact=bell")
    expect bell.json_at("items.0.route") == `["hall","study","hall","crypt"]`
    expect bell.json_at("items.0.fixes") == `["hall","study"]`
    expect bell.json_at("items.0.affects_choices") == "true"
    for report in [bell, desk.get("/warnings?fact=key")] {
      expect report.json_at("unreachable") == `["attic"]`
      expect report.json_at("never_open") == `[{"id":4,"scene":"hall"}]`
    }
  })
}

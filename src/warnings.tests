// Which mentions get a warning, and its route and fixes.
import keys
import server/scenarios
import ./clients { new_desk }
import ./samples { ghost_story, house }
import ./test_server { server_keys, with_server }

with scenarios
with Keys, keys.KeyChecks = server_keys()

test "a premature mention comes with a route, and each of its fixes clears it" {
  with_server(() => {
    desk = ghost_story()
    _ = desk.mention("pond", "drowned", "Ada never could swim.")
    _ = desk.mention("pond", "storm")
    _ = desk.mention("attic", "drowned")
    report = desk.get("/warnings")
    expect report.int_at("total") == 1 and report.json_at("unreachable") == `["attic"]`
    expect report.json_at("items")
      == `[{"mention":1,"scene":"pond","fact":"drowned","line":"Ada never could swim.",`
        + `"route":["gate","hall","cellar","pond"],"choices":[1,3,5],"fixes":["gate","hall","cellar"],`
        + `"affects_choices":false}]`

    for fix in ["gate", "hall", "cellar"] {
      expect desk.add_reveal(fix, "drowned").status() == 204
      expect desk.get("/warnings").body
        == `{"total":0,"items":[],"unreachable":["attic"],"never_open":[]}`
      expect desk.delete("/scenes/{fix}/reveals/drowned").status() == 204
      expect desk.get("/warnings").body == report.body
    }
  })
}

test "where two equally short routes part, a warning takes the choice that was entered first" {
  with_server(() => {
    desk = new_desk()
    desk.add_scenes(["gate", "cellar", "library", "pond"])
    _ = desk.link("cellar", "pond")  // The oldest choice of all doesn't decide it.
    to_library = desk.link("gate", "library").int_at("id")
    _ = desk.link("gate", "cellar")
    _ = desk.link("library", "pond")
    desk.add_fact("drowned")
    _ = desk.mention("pond", "drowned")
    expect desk.get("/warnings").json_at("items.0.route") == `["gate","library","pond"]`

    _ = desk.link("gate", "library")
    expect desk.get("/warnings").json_at("items.0.route") == `["gate","library","pond"]`
    _ = desk.delete("/choices/{to_library}")
    expect desk.get("/warnings").json_at("items.0.route") == `["gate","cellar","pond"]`
  })
}

test "a locked door keeps the player from a mention until they know of it" {
  with_server(() => {
    desk = house()
    expect desk.get("/warnings").body == `{"total":0,"items":[],"unreachable":[],"never_open":[]}`
    expect desk.get("/scenes/crypt/knowledge").json_at("certain") == `["ada","key"]`
    expect desk.put("/choices/3/conditions", `{}`).status() == 204
    expect desk.only_warning() == `1 ["hall","crypt"] [3] ["hall"] false`
  })
}

test "a warning's route goes back through a scene, which is offered as a fix once" {
  with_server(() => {
    desk = house()
    desk.add_fact("bell")
    _ = desk.mention("crypt", "bell")
    expect desk.only_warning() == `2 ["hall","study","hall","crypt"] [1,2,3] ["hall","study"] false`
  })
}

test "a fix is offered even if it opens a door, and so causes another warning" {
  with_server(() => {
    desk = house()
    _ = desk.put("/scenes/porch", `{"text":""}`)
    _ = desk.link("hall", "porch")
    _ = desk.mention("porch", "key")
    expect desk.only_warning() == `2 ["hall","porch"] [4] ["hall"] true`
    _ = desk.add_reveal("hall", "key")
    expect desk.only_warning() == `1 ["hall","crypt"] [3] ["hall"] false`
  })
}

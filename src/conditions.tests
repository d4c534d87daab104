// Choices that depend on what the player knows, through the real server.
import json
import keys
import server/scenarios
import ./clients { Desk, add_member, new_desk }
import ./test_server { server_keys, with_server }

with scenarios
with Keys, keys.KeyChecks = server_keys()

// The crypt mentions Ada, and needs the key. The study tells of both.
fn house() -> Desk {
  desk = new_desk()
  desk.add_scenes(["hall", "study", "crypt"])
  for fact in ["key", "ada"] {
    desk.add_fact(fact)
    expect desk.add_reveal("study", fact).status() == 204
  }

  expect desk.link("hall", "study").status() == 201 and desk.link("study", "hall").status() == 201
  expect desk.link_if("hall", "crypt", needs: ["key"]).int_at("id") == 3
  expect desk.mention("crypt", "ada").int_at("id") == 1
  desk
}

fn conditions_shown(desk: Desk) -> Text {
  hall = desk.get("/scenes/hall")
  "{hall.json_at("choices.1.needs")} unless {hall.json_at("choices.1.unless")}"
}

test "putting conditions replaces both lists, which are shown sorted and without repeats" {
  with_server(() => {
    desk = house()
    expect conditions_shown(desk) == `["key"] unless []`
    for (body, shown) in [
      (`{"needs":["key","ada","key"]}`, `["ada","key"] unless []`),
      (`{"unless":["key","ada"]}`, `[] unless ["ada","key"]`),
      (`{"needs":["key"],"unless":["ada"]}`, `["key"] unless ["ada"]`),
      (`{}`, `[] unless []`),
    ] {
      expect desk.put("/choices/3/conditions", body).status() == 204
      expect conditions_shown(desk) == shown
    }
  })
}

test "a refused request leaves a choice's conditions as they were" {
  with_server(() => {
    (desk, path) = (house(), "/choices/3/conditions")
    editor = desk.new_editor()
    outsider = desk.new_outsider()
    new_desk("di").add_fact("nobody")
    expect desk.put(path, `{"needs":["key","ada","key"]}`).status() == 204

    expect desk.put(path, `{"needs":["key"],"unless":["key"]}`).status() == 400
    expect desk.put(path, `{"needs":["Key"]}`).status() == 400
    expect desk.put(path, `{"need":["key"]}`).status() == 400
    expect desk.put(path, `{"needs":["ada","nobody"]}`).status() == 404
    expect desk.put(path, `{"unless":["nobody"]}`).status() == 404
    expect desk.put("/choices/99/conditions", `{}`).status() == 404
    expect editor.put(path, `{}`).status() == 403 and outsider.put(path, `{}`).status() == 404
    expect desk.delete("/facts/key").status() == 409
    expect conditions_shown(desk) == `["ada","key"] unless []`

    expect desk.delete("/scenes/crypt").status() == 204
    expect desk.delete("/facts/key").status() == 204
  })
}

test "a choice names up to 8 different facts, and one that's refused isn't added" {
  with_server(() => {
    desk = house()
    nine: List<Text> = ["a", "b", "c", "d", "e", "f", "g", "h", "i"]
    for fact in nine { desk.add_fact(fact) }
    expect desk.put("/choices/3/conditions", json.object().put("needs", nine).finish()).status()
      == 400
    expect conditions_shown(desk) == `["key"] unless []`

    expect desk.link_if("hall", "hall", nine[..4], nine[4..]).status() == 400
    expect desk.link_if("hall", "hall", ["a"], ["a"]).status() == 400
    expect desk.link_if("hall", "hall", ["a"], ["nobody"]).status() == 404
    expect desk.link_if("hall", "hall", nine[..4] + nine[..4], nine[5..]).int_at("id") == 4
    expect desk.get("/scenes/hall").int_at("choices.size") == 3

    expect desk.delete("/facts/i").text_at("code") == "is_in_condition"
    expect desk.delete("/choices/4").status() == 204 and desk.delete("/facts/i").status() == 204
  })
}

// Expects just one warning, and returns its mention, route, choices, fixes and affects_choices.
fn only_warning(desk: Desk) -> Text {
  report = desk.get("/warnings")
  expect report.int_at("total") == 1
  ["mention", "route", "choices", "fixes", "affects_choices"]
    .map(field => report.json_at("items.0.{field}"))
    .join(" ")
}

test "a locked door keeps the player from a mention until they know of it" {
  with_server(() => {
    desk = house()
    expect desk.get("/warnings").body == `{"total":0,"items":[],"unreachable":[],"never_open":[]}`
    expect desk.get("/scenes/crypt/knowledge").json_at("certain") == `["ada","key"]`
    expect desk.put("/choices/3/conditions", `{}`).status() == 204
    expect only_warning(desk) == `1 ["hall","crypt"] [3] ["hall"] false`
  })
}

test "a warning's route goes back through a scene, which is offered as a fix once" {
  with_server(() => {
    desk = house()
    desk.add_fact("bell")
    _ = desk.mention("crypt", "bell")
    expect only_warning(desk) == `2 ["hall","study","hall","crypt"] [1,2,3] ["hall","study"] false`
  })
}

test "a fix is offered even if it opens a door, and so causes another warning" {
  with_server(() => {
    desk = house()
    _ = desk.put("/scenes/porch", `{"text":""}`)
    _ = desk.link("hall", "porch")
    _ = desk.mention("porch", "key")
    expect only_warning(desk) == `2 ["hall","porch"] [4] ["hall"] true`
    _ = desk.add_reveal("hall", "key")
    expect only_warning(desk) == `1 ["hall","crypt"] [3] ["hall"] false`
  })
}

test "choices that no route can take are listed, if their scenes can be reached" {
  with_server(() => {
    desk = new_desk()
    desk.add_scenes(["gate", "well", "pond", "loft", "cave"])
    desk.add_fact("ada")
    _ = desk.link("gate", "well")
    _ = desk.link("well", "gate")
    _ = desk.link_if("gate", "pond", unless: ["ada"])
    _ = desk.link_if("well", "pond", unless: ["ada"])
    _ = desk.link_if("well", "loft", needs: ["ada"])
    _ = desk.link_if("pond", "cave", needs: ["ada"])
    _ = desk.link("cave", "gate")
    _ = desk.add_reveal("well", "ada")
    _ = desk.mention("pond", "ada")
    expect desk.get("/scenes/pond/knowledge").body
      == `{"is_reachable":true,"certain":[],"possible":[]}`
    expect only_warning(desk) == `1 ["gate","pond"] [3] ["gate"] true`
    for page in [desk.get("/warnings"), desk.get("/warnings?after=1")] {
      expect page.json_at("unreachable") == `["cave"]`
      expect page.json_at("never_open") == `[{"id":4,"scene":"well"},{"id":6,"scene":"pond"}]`
    }

    _ = desk.add_reveal("gate", "ada")
    expect desk.get("/warnings").body
      == `{"total":0,"items":[],"unreachable":["cave","pond"],`
        + `"never_open":[{"id":3,"scene":"gate"},{"id":4,"scene":"well"}]}`
  })
}

test "a story with too many situations gets no reports, but can still be written" {
  with_server(() => {
    desk = new_desk()
    for lock in 0..30 {
      (room, vault, key) = ("room-{lock}", "vault-{lock}", "key-{lock}")
      desk.add_scenes(["hall", room, vault])
      desk.add_fact(key)
      expect desk.add_reveal(room, key).status() == 204
      expect desk.link("hall", room).status() == 201 and desk.link(room, "hall").status() == 201
      expect desk.link_if("hall", vault, needs: [key]).status() == 201
    }

    for path in ["/warnings", "/scenes/vault-0/knowledge"] {
      refusal = desk.get(path)
      expect refusal.status() == 409 and refusal.text_at("code") == "too_many_situations"
    }

    for lock in 3..30 { expect desk.delete("/scenes/vault-{lock}").status() == 204 }
    known = desk.get("/scenes/vault-0/knowledge")
    expect known.json_at("certain") == `["key-0"]` and known.int_at("possible.size") == 30
  })
}

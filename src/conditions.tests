// Entering a choice's conditions.
import json
import keys
import server/scenarios
import ./clients { Desk, new_desk }
import ./samples { house }
import ./test_server { server_keys, with_server }

with scenarios
with Keys, keys.KeyChecks = server_keys()

fn conditions_shown(desk: Desk) -> Text {
  hall = desk.get("/scenes/hall")
  "{hall.json_at("choices.1.needs")} unless {hall.json_at("choices.1.unless")}"
}

test "putting conditions replaces both lists, which are shown sorted and without repeats" {
  with_server(() => {
    desk = house()
    expect conditions_shown(desk) == `["key"] unless []`
    for (body, shown) in [
      (`{"needs":["key","ada","key"]}`, `["ada","key"] unless []`),
      (`{"unless":["key","ada"]}`, `[] unless ["ada","key"]`),
      (`{"needs":["key"],"unless":["ada"]}`, `["key"] unless ["ada"]`),
      (`{}`, `[] unless []`),
    ] {
      expect desk.put("/choices/3/conditions", body).status() == 204
      expect conditions_shown(desk) == shown
    }
  })
}

test "a refused request leaves a choice's conditions as they were" {
  with_server(() => {
    (desk, path) = (house(), "/choices/3/conditions")
    editor = desk.new_editor()
    outsider = desk.new_outsider()
    new_desk("di").add_fact("nobody")
    expect desk.put(path, `{"needs":["key","ada","key"]}`).status() == 204

    expect desk.put(path, `{"needs":["key"],"unless":["key"]}`).status() == 400
    expect desk.put(path, `{"needs":["Key"]}`).status() == 400
    expect desk.put(path, `{"need":["key"]}`).status() == 400
    expect desk.put(path, `{"needs":["ada","nobody"]}`).status() == 404
    expect desk.put(path, `{"unless":["nobody"]}`).status() == 404
    expect desk.put("/choices/99/conditions", `{}`).status() == 404
    expect editor.put(path, `{}`).status() == 403 and outsider.put(path, `{}`).status() == 404
    expect desk.delete("/facts/key").status() == 409
    expect conditions_shown(desk) == `["ada","key"] unless []`

    expect desk.delete("/scenes/crypt").status() == 204
    expect desk.delete("/facts/key").status() == 204
  })
}

test "a choice names up to 8 different facts, and one that's refused isn't added" {
  with_server(() => {
    desk = house()
    nine: List<Text> = ["a", "b", "c", "d", "e", "f", "g", "h", "i"]
    for fact in nine { desk.add_fact(fact) }
    expect desk.put("/choices/3/conditions", json.object().put("needs", nine).finish()).status()
      == 400
    expect conditions_shown(desk) == `["key"] unless []`

    expect desk.link_if("hall", "hall", nine[..4], nine[4..]).status() == 400
    expect desk.link_if("hall", "hall", ["a"], ["a"]).status() == 400
    expect desk.link_if("hall", "hall", ["a"], ["nobody"]).status() == 404
    expect desk.link_if("hall", "hall", nine[..4] + nine[..4], nine[5..]).int_at("id") == 4
    expect desk.get("/scenes/hall").int_at("choices.size") == 3

    expect desk.delete("/facts/i").text_at("code") == "is_in_condition"
    expect desk.delete("/choices/4").status() == 204 and desk.delete("/facts/i").status() == 204
  })
}

test "too many conditions are refused before an unknown choice, scene or fact is" {
  with_server(() => {
    desk = new_desk()
    desk.add_scenes(["b"])
    nine = List.filled_by(9, number => "k{number}")
    for refusal in [
      desk.put("/choices/99/conditions", json.object().put("needs", nine).finish()),
      desk.link_if("nowhere", "b", needs: nine),
    ] {
      expect refusal.status() == 400 and refusal.text_at("code") == "too_many_conditions"
    }

    eight = nine[..8]
    expect desk.put("/choices/99/conditions", json.object().put("needs", eight).finish()).status()
      == 404
    unknown = desk.link_if("nowhere", "b", needs: eight)
    expect unknown.status() == 404 and unknown.text_at("code") == "no_such_scene"
  })
}

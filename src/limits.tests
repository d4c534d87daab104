// The names and the lengths that a writer may use. test/largest.py fills the quotas.
import json
import keys
import server/scenarios { Reply }
import ./clients { new_desk, one_field }
import ./test_server { server_keys, with_server }

with scenarios
with Keys, keys.KeyChecks = server_keys()

test "a writer who puts a badly formed name is told what a name may hold" {
  with_server(() => {
    desk = new_desk()
    editor = desk.new_editor()
    outsider = desk.new_outsider()
    for (kind, body) in [("scene", `{"text":""}`), ("fact", `{"description":"A key."}`)] {
      message = "{kind}: must be 1 to 48 of a-z, 0-9, - and _"
      for name in ["Attic", "old%20key", "caf%C3%A9", "a.b", "%22a%5C", "a".repeat(49)] {
        path = "/{kind}s/{name}"
        refusal = desk.put(path, body)
        expect refusal.status() == 400
        expect refusal.body == json.object().put("error", message).put("field", kind).finish()
        expect editor.put(path, body).status() == 403 and outsider.put(path, body).status() == 404
        expect desk.delete(path).status() == 404
      }

      expect desk.put("/{kind}s/{"a".repeat(48)}", body).status() == 204
      expect desk.get("/{kind}s").int_at("items.size") == 1
    }
  })
}

// Expects a request to take texts of just these lengths, whose characters have four bytes each.
fn expect_lengths(least: Size, most: Size, send: fn(Text) -> Reply) {
  for length in [0, 1, most, most + 1] {
    status = send("👻".repeat(length)).status()
    if least <= length <= most { expect status < 300 } else { expect status == 400 }
  }
}

test "lengths are in characters, and only a scene's text may be empty" {
  with_server(() => {
    desk = new_desk()
    desk.add_one_of_each()
    expect_lengths(1, 200, title => desk.client.post("/stories", one_field("title", title)))
    expect_lengths(0, 10_000, text => desk.put("/scenes/gate", one_field("text", text)))
    expect_lengths(1, 300, text => desk.put("/facts/drowned", one_field("description", text)))
    expect_lengths(1, 300, line => desk.mention("hall", "drowned", line))
    expect_lengths(1, 300, label => {
      body = json.object().put("leads_to", "hall").put("label", label)
      desk.post("/scenes/gate/choices", body.finish())
    })
  })
}

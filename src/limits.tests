// The names and the lengths that a writer may use. test/largest.py fills the quotas.
import keys
import server/scenarios
import ./clients { new_desk }
import ./test_server { server_keys, with_server }

with scenarios
with Keys, keys.KeyChecks = server_keys()

test "a writer who puts a badly formed name is told what a name may hold" {
  with_server(() => {
    desk = new_desk()
    editor = desk.new_editor()
    outsider = desk.new_outsider()
    for (kind, body) in [("scenes", `{"text":""}`), ("facts", `{"description":"A key."}`)] {
      for name in ["Attic", "old%20key", "caf%C3%A9", "a.b", "a".repeat(49)] {
        path = "/{kind}/{name}"
        refusal = desk.put(path, body)
        expect refusal.status() == 400 and refusal.contains("1 to 48 of a-z, 0-9, - and _")
        expect editor.put(path, body).status() == 403 and outsider.put(path, body).status() == 404
        expect desk.delete(path).status() == 404
      }

      expect desk.put("/{kind}/{"a".repeat(48)}", body).status() == 204
      expect desk.get("/{kind}").int_at("items.size") == 1
    }
  })
}

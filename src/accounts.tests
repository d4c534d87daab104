// An account has one token, and the one before it is no more use.
import keys
import server/scenarios
import ./clients { admin, server_keys }
import ./main { with_server }

with scenarios
with Keys, keys.KeyChecks = server_keys()

test "the admin's account gets no second token beside ADMIN_TOKEN" {
  with_server(() => {
    expect admin().post("/accounts/1/token", "").status() == 409
    expect admin().get("/stories").status() == 200
  })
}

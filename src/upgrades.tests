// The server starts on a database that an older build left.
import keys
import sql { Sql }
import server/db { Schema }
import server/scenarios
import server/test_db
import ./clients { admin, stored_desk, with_token }
import ./database { Migrations }
import ./main
import ./test_server { server_keys }

with scenarios
with Keys, keys.KeyChecks = server_keys()

const story_with_shared_ids: Sql = """
  insert into story values ('tenant:72b2b9747d59f31e92a18bd3c1bdb40c', 'The Mill Pond');
  insert into st_seat (tenant, who, role) select id, '1', 'owner' from story;
  insert into scene select id, 'gate', '' from story;
  insert into fact select id, 'drowned', 'Ada drowned.' from story;
  insert into choice select 4163, id, 'gate', 'gate', 'Wait' from story;
  insert into mention select 77, id, 'gate', 'drowned', 'Poor Ada.' from story
  """

test "a story from when ids were shared keeps them, and its new ones come after" {
  test_db.run(main.main, Migrations.steps[..7], inserts: [story_with_shared_ids], () => {
    desk = stored_desk()
    expect desk.link("gate", "gate").int_at("id") == 1_000_000_001
    expect desk.mention("gate", "drowned").int_at("id") == 1_000_000_001
    gate = desk.get("/scenes/gate")
    expect gate.int_at("choices.0.id") == 4163 and gate.int_at("mentions.0.id") == 77
    expect gate.json_at("choices.0.needs") == "[]" and gate.json_at("choices.0.unless") == "[]"
  })
}

const stored_tokens: Sql = """
  update account set token_hash = sha256('a second token for the admin');
  insert into account (name, role, token_hash) values ('bo', 'staff', sha256('the only token of bo'))
  """

test "a second token that an older build gave the admin's account has ended" {
  test_db.run(main.main, Migrations.steps[..9], inserts: [stored_tokens], () => {
    expect with_token("admin", "a second token for the admin").get("/stories").status() == 401
    expect with_token("bo", "the only token of bo").get("/stories").status() == 200
    expect admin().get("/stories").status() == 200
  })
}

// The handlers refuse a bad name before the database sees it, so only these tests would notice if a
// key were lost.
import error
import fake_net
import sql { Sql }
import server/db { Schema }
import server/test_db

with fake_net.Network = test_db.network(),
  Net = fake_net.FakeNet {},
  test_db.TestDb = test_db.new(Migrations.steps)

const two_stories: List<Sql> = [
  "insert into story (id, title) values ('ours', 'The Mill Pond'), ('theirs', 'The Weir')",
  "insert into scene values ('ours', 'gate', ''), ('theirs', 'cellar', '')",
  "insert into fact values ('ours', 'drowned', 'Ada drowned.'), ('theirs', 'locket', 'It was hers.')",
  "update story set opening = 'gate' where id = 'ours'",
  "insert into choice values (1, 'ours', 'gate', 'gate', 'Wait')",
  "insert into condition values ('ours', 1, 'drowned', true)",
  "insert into reveal values ('ours', 'gate', 'drowned')",
  "insert into mention values (1, 'ours', 'gate', 'drowned', 'Ada!')",
]

const bad_writes: List<Sql> = [
  "update story set opening = 'cellar' where id = 'ours'",
  "delete from scene where name = 'gate'",
  "update choice set scene = 'cellar'",
  "update choice set leads_to = 'cellar'",
  "update condition set choice = 2",
  "update condition set fact = 'locket'",
  "insert into condition values ('ours', 1, 'drowned', false)",
  "update reveal set scene = 'cellar'",
  "update reveal set fact = 'locket'",
  "update mention set scene = 'cellar'",
  "update mention set fact = 'locket'",
  "insert into choice select * from choice",
  "insert into mention select * from mention",
]

fn write(statement: Sql) { db.transaction(tx => tx.execute(db.unchecked(statement))) }

test "the database refuses a name that the story lacks, and an id that it has" {
  test_db.connect(connection => with db.Pool = db.new_pool(), db.Db = connection {
    for statement in two_stories { write(statement) }
    for statement in bad_writes {
      expect write(statement) fails error.Error { status: 409, .. }
    }
  })
}

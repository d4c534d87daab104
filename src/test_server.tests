// Runs the real server beside a database of its own, on a simulated network and clock.
import keys { FakeKeys }
import server/db { Schema }
import server/test_db
import ./database { Migrations }
import ./main

pub const admin_token: Str = "the admin's token for tests"

// The test database accepts any client, so its password is empty.
pub fn server_keys() -> FakeKeys {
  FakeKeys.with_keys([("DATABASE_URL", "".bytes), ("ADMIN_TOKEN", admin_token.bytes)])
}

pub fn with_server(scene: fn()) { test_db.run(main.main, Migrations.steps, scene) }

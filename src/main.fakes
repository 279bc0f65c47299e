// Runs the real server beside a database of its own, on a simulated network and clock. A file of
// scenes says `with main` to get these providers.
import keys { FakeKeys }
import sql
import server/db { Schema }
import server/scenarios
import server/test_db

with scenarios

pub const admin_token: Str = "the admin's token for tests"

// The test database accepts any client, so its password is empty.
with Keys, KeyChecks =
  FakeKeys.with_keys([("DATABASE_URL", "".bytes), ("ADMIN_TOKEN", admin_token.bytes)])

pub fn with_server(scene: fn()) { with_saved_rows([], scene) }

pub fn with_saved_rows(inserts: [Sql], scene: fn()) {
  test_db.run(main, database.Migrations.steps, inserts: inserts, scene)
}

// Starts the server on one of the older databases in src/database.fakes, which it then upgrades.
pub fn with_upgrade(older: [db.Step], inserts: [Sql] = [], autostart: Bool = true, scene: fn()) {
  test_db.run(main, older, autostart, inserts: inserts, scene)
}

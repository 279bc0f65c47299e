// Runs the real server beside a database of its own, on a simulated network and clock. A file of
// scenes says `with main` to get these providers.
import error
import keys { FakeKeys }
import server/db { Schema }
import server/scenarios { anonymous, becomes_true, start }
import server/test_db

with scenarios

pub const admin_token: Str = "the admin's token for tests"

// The test database accepts any client, so its password is empty.
with Keys, KeyChecks =
  FakeKeys.with_keys([("DATABASE_URL", "".bytes), ("ADMIN_TOKEN", admin_token.bytes)])

pub fn with_server(scene: fn()) { test_db.run(main, database.Migrations.steps, scene) }

// Runs `prepare` on one of the older databases in src/database.fakes, and then starts the server,
// which upgrades it.
pub fn with_upgrade(older: [db.Step], prepare: fn() fails error.Error, scene: fn()) {
  test_db.run(main, older, autostart: false, () => {
    prepare()
    start([])
    expect becomes_true(1m, () => anonymous().get("/healthz").end is :status(200))
    scene()
  })
}

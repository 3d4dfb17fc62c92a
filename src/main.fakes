// How a scene starts the real server, beside an empty database, on a simulated network and clock.
// The scenes are in scenes/, and each file of them says `with main`.
import keys { FakeKeys, KeyChecks }
import server/db { Schema }
import server/scenarios
import server/test_db

with scenarios

pub const admin_token: Str = "the admin's token for tests"

// The test database accepts any client, so its password is empty.
with Keys, KeyChecks =
  FakeKeys.with_keys([("DATABASE_URL", "".bytes), ("ADMIN_TOKEN", admin_token.bytes)])

pub fn with_server(scene: fn()) { with_upgraded_server(database.Migrations.steps, [], scene) }

// The database has had just these migrations, and then the statements `stored`, when the server
// starts.
pub fn with_upgraded_server(migrations: [db.Step], stored: [Sql], scene: fn()) {
  test_db.run(main, migrations, inserts: stored, scene)
}

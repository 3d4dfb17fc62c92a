// How a scene starts the real server, beside an empty database, on a simulated network and clock.
// The scenes are in scenes/, and each file of them says `with main`.
import keys { FakeKeys, KeyChecks }
import sql
import server/db { Schema }
import server/scenarios
import server/test_db

with scenarios

pub const admin_token: Str = "the admin's token for tests"

// The test database accepts any client, so its password is empty.
with Keys, KeyChecks =
  FakeKeys.with_keys([("DATABASE_URL", "".bytes), ("ADMIN_TOKEN", admin_token.bytes)])

pub fn with_server(scene: fn()) { test_db.run(main, database.Migrations.steps, scene) }

// Starts the server on an older database that holds the rows `stored`. That has had each migration
// before the first whose statement contains `before`, since a migration doesn't give out its name.
pub fn with_old_database(before: Str, stored: Sql, scene: fn()) {
  all = database.Migrations.steps
  at = all.find_where(step => step.statement().with_placeholders().contains(before))
  test_db.run(main, all[..at else panic("a migration says that")], inserts: [stored], scene)
}

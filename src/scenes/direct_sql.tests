// Statements that a scene sends straight to the database, as another program might.
import sql
import server/db { Db }
import server/test_db

// The database has to accept the statement.
pub fn store(statement: sql.Statement) { expect failure_of(statement) is none }

// The database has to refuse the statement, for breaking this rule.
pub fn expect_refusal(rule: Str, statement: sql.Statement) {
  expect failure_of(statement) is some(reason) and reason.contains(rule)
}

fn failure_of(statement: sql.Statement) -> Text? {
  with db.Pool = db.new_pool(), Db = test_db.of_scene() {
    db.transaction(tx => tx.execute(statement)) catch e { return "{e.detail()}" }
  }

  none
}

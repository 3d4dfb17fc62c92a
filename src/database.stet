// The tables, and the rules that the database keeps whichever route or program writes to them.
import server/db
import server/db_rules
import server/idempotency_sql

pub type Migrations {}

// At startup the server runs any of these that it hasn't run before. To change a table, add a step
// at the end, and never edit one that has run.
pub Migrations is db.Schema {
  steps = [
    // Another app has another id, so neither starts on the other's database.
    db.app_id("2dc7f58e4c25a357"),
    idempotency_sql.create_table,
    db.step(
      "create_account",
      """
        create table account (
          id bigserial primary key,
          name text not null,
          role text not null,
          token_hash bytea unique);
        insert into account (name, role) values ('admin', 'admin')
        """,
    ),
    db.step(
      "create_plan",
      """
        create table plan (
          id bigserial primary key,
          name text not null unique,
          price_cents bigint not null check (price_cents >= 0))
        """,
    ),
    // A new price would rewrite every history that has the plan, so it needs a new plan.
    db_rules.on_update("price_is_final", "plan", "new.price_cents = old.price_cents"),
    db.step(
      "create_customer",
      """
        create table customer (id bigserial primary key, name text not null);
        alter table account
          add customer_id bigint references customer,
          add constraint customer_has_company check ((role = 'customer') = (customer_id is not null))
        """,
    ),
    db.step(
      "create_contract",
      """
        create table contract (
          id bigserial primary key,
          customer_id bigint not null references customer,
          starts_on date not null,
          plan_id bigint not null references plan,
          users bigint not null,
          minimum_users bigint not null check (minimum_users between 0 and users),
          billed_until date);
        create index contract_by_customer on contract (customer_id, id)
        """,
    ),
    db_rules.on_update(
      "signed_terms_are_final",
      "contract",
      """
        (new.customer_id, new.starts_on, new.plan_id, new.users, new.minimum_users)
          = (old.customer_id, old.starts_on, old.plan_id, old.users, old.minimum_users)
        """,
    ),
  ]
}

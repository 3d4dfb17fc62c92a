// The tables, and the rules that the database keeps whichever route or program writes to them.
import server/db
import server/db_rules
import server/idempotency_sql

pub type Migrations {}

// At startup the server runs any of these that it hasn't run before. To change a table, add a step
// at the end, and never edit one that has run.
pub Migrations is db.Schema {
  steps = [
    // Another app has another id, so neither starts on the other's database.
    db.app_id("2dc7f58e4c25a357"),
    idempotency_sql.create_table,
    db.step(
      "create_account",
      """
        create table account (
          id bigserial primary key,
          name text not null,
          role text not null,
          token_hash bytea unique);
        insert into account (name, role) values ('admin', 'admin')
        """,
    ),
    db.step(
      "create_plan",
      """
        create table plan (
          id bigserial primary key,
          name text not null unique,
          price_cents bigint not null check (price_cents >= 0))
        """,
    ),
    // A new price would rewrite every history that has the plan, so it needs a new plan.
    db_rules.on_update("price_is_final", "plan", "new.price_cents = old.price_cents"),
    db.step(
      "create_customer",
      """
        create table customer (id bigserial primary key, name text not null);
        alter table account
          add customer_id bigint references customer,
          add constraint customer_has_company check ((role = 'customer') = (customer_id is not null))
        """,
    ),
    db.step(
      "create_contract",
      """
        create table contract (
          id bigserial primary key,
          customer_id bigint not null references customer,
          starts_on date not null,
          plan_id bigint not null references plan,
          users bigint not null,
          minimum_users bigint not null check (minimum_users between 0 and users),
          billed_until date);
        create index contract_by_customer on contract (customer_id, id)
        """,
    ),
    db_rules.on_update(
      "signed_terms_are_final",
      "contract",
      """
        (new.customer_id, new.starts_on, new.plan_id, new.users, new.minimum_users)
          = (old.customer_id, old.starts_on, old.plan_id, old.users, old.minimum_users)
        """,
    ),
    db.step(
      "create_invoice",
      """
        create table invoice (
          id bigserial primary key,
          contract_id bigint not null references contract,
          issued_at timestamptz not null default now(),
          issued_by bigint not null references account,
          total_cents bigint not null,
          unique (contract_id, id));
        create table invoice_line (
          id bigserial primary key,
          contract_id bigint not null,
          invoice_id bigint not null,
          cites_line_id bigint references invoice_line,
          plan_id bigint not null references plan,
          price_cents bigint not null,
          users bigint not null check (users > 0),
          first_day date not null,
          last_day date not null check (last_day >= first_day),
          amount_cents bigint not null,
          foreign key (contract_id, invoice_id) references invoice (contract_id, id),
          constraint only_credits_are_negative check (
            case when cites_line_id is null then amount_cents >= 0 else amount_cents <= 0 end));
        create index line_by_contract on invoice_line (contract_id, id);
        create index line_by_invoice on invoice_line (invoice_id);
        create index line_by_cited on invoice_line (cites_line_id)
        """,
    ),
    db_rules.always(
      "credits_within_charge",
      "invoice_line",
      """
        cites_line_id is not null or amount_cents >= (
          select coalesce(-sum(credit.amount_cents), 0) from invoice_line credit
          where credit.cites_line_id = invoice_line.id)
        """,
    ),
    db_rules.on_insert(
      "credit_cites_its_charge",
      "invoice_line",
      """
        new.cites_line_id is null or exists (
          select 1 from invoice_line charge
          where charge.id = new.cites_line_id and charge.cites_line_id is null
            and charge.contract_id = new.contract_id and charge.plan_id = new.plan_id
            and charge.first_day <= new.first_day and new.last_day <= charge.last_day)
        """,
    ),
    db_rules.always(
      "invoice_adds_up",
      "invoice",
      """
        total_cents = (
          select coalesce(sum(amount_cents), 0) from invoice_line where invoice_id = invoice.id)
        """,
    ),
    db_rules.on_update("invoice_is_final", "invoice", "false"),
    db_rules.on_delete("invoice_is_kept", "invoice", "false"),
    db_rules.on_update("line_is_final", "invoice_line", "false"),
    db_rules.on_delete("line_is_kept", "invoice_line", "false"),
    db.step(
      "create_change",
      """
        create table contract_change (
          id bigserial primary key,
          contract_id bigint not null references contract,
          effective_on date not null,
          plan_id bigint references plan,
          users bigint check (users >= 0),
          status text not null check (status in ('draft', 'rejected', 'approved', 'billed')),
          drafted_by bigint not null references account,
          decided_by bigint references account,
          decided_at timestamptz,
          invoice_id bigint check (invoice_id is null or status = 'billed'),
          foreign key (contract_id, invoice_id) references invoice (contract_id, id),
          constraint changes_something check (plan_id is not null or users is not null),
          constraint has_a_decider check ((status = 'draft') = (decided_by is null)),
          constraint decided_by_another check (decided_by <> drafted_by));
        create index change_by_contract on contract_change (contract_id, id);
        create index change_by_status on contract_change (status, contract_id)
        """,
    ),
    db_rules.on_update(
      "change_only_moves_on",
      "contract_change",
      """
        (new.contract_id, new.effective_on, new.plan_id, new.users, new.drafted_by)
          is not distinct from
          (old.contract_id, old.effective_on, old.plan_id, old.users, old.drafted_by)
        and (old.status, new.status)
          in (('draft', 'approved'), ('draft', 'rejected'), ('approved', 'billed'))
        """,
    ),
    db_rules.on_delete("change_is_kept", "contract_change", "false"),
    // Lines that cancel out would still add up, so they could otherwise be slipped into an old
    // invoice. `now()` is when the transaction began.
    db_rules.on_insert(
      "line_comes_with_its_invoice",
      "invoice_line",
      "(select issued_at from invoice where id = new.invoice_id) = now()",
    ),
    db_rules.on_insert(
      "line_is_in_a_billed_term",
      "invoice_line",
      "new.last_day < (select billed_until from contract where id = new.contract_id)",
    ),
    db_rules.on_update(
      "billed_terms_stay_billed",
      "contract",
      "old.billed_until is null or new.billed_until >= old.billed_until",
    ),
    db_rules.on_insert(
      "change_begins_as_a_draft",
      "contract_change",
      """
        new.status = 'draft'
        and (select role from account where id = new.drafted_by) = 'account_manager'
        """,
    ),
    db_rules.on_update(
      "billing_staff_decide",
      "contract_change",
      """
        case when old.status = 'draft'
          then (select role from account where id = new.decided_by) = 'billing'
          else (new.decided_by, new.decided_at) is not distinct from (old.decided_by, old.decided_at)
        end
        """,
    ),
    db_rules.on_update(
      "change_is_billed_with_its_term",
      "contract_change",
      """
        new.status <> 'billed'
        or new.effective_on < (select billed_until from contract where id = new.contract_id)
        """,
    ),
    // The first admin signs in by ADMIN_TOKEN, and changing that has to shut out whoever had it.
    db.step(
      "first_admin_has_no_stored_token",
      """
        update account set token_hash = null where id = 1;
        alter table account
          add constraint first_admin_has_no_stored_token check (id <> 1 or token_hash is null)
        """,
    ),
    // An older build would bill every day again at its list price, so it must not start.
    db.step("add_contract_prices", "alter table contract add prices jsonb not null default '[]'")
      .block_rollback(),
    db_rules.on_update("signed_prices_are_final", "contract", "new.prices = old.prices"),
    db.step(
      "add_change_prices",
      """
        alter table contract_change
          add prices jsonb not null default '[]',
          drop constraint changes_something,
          add constraint changes_something
            check (plan_id is not null or users is not null or prices <> '[]')
        """,
    ),
    db_rules.on_update("drafted_prices_are_final", "contract_change", "new.prices = old.prices"),
    db_rules.on_insert(
      "credit_is_at_the_price_charged",
      "invoice_line",
      """
        new.cites_line_id is null or new.price_cents = (
          select charge.price_cents from invoice_line charge where charge.id = new.cites_line_id)
        """,
    ),
    // An older build would charge a cancelled contract's days again, so it must not start. The
    // check ties `cancel` to columns that are final, so it's final too.
    db.step(
      "add_cancellations",
      """
        alter table contract_change
          add cancel boolean not null default false,
          drop constraint changes_something,
          add constraint changes_something_or_cancels
            check (cancel <> (plan_id is not null or users is not null or prices <> '[]'))
        """,
    ).block_rollback(),
    db_rules.on_insert(
      "cancellation_follows_the_start",
      "contract_change",
      """
        not new.cancel
        or new.effective_on >= (select starts_on from contract where id = new.contract_id)
        """,
    ),
    // It's as of the contract's last billing.
    db.step(
      "add_has_waiting_reduction",
      "alter table contract add has_waiting_reduction boolean not null default false",
    ),
    db.step(
      "index_waiting_contracts",
      """
        create index concurrently if not exists contract_with_waiting_reduction on contract (id)
        where has_waiting_reduction
        """,
    ),
  ]
}

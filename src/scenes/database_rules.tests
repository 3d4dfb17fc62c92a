// What the database refuses, whichever program sends it.
import sql
import ../main { with_server }
import ./bodies { Quote, basic, contract_from, prices_from, pro, quote, users_from }
import ./direct_sql { expect_refusal, store }
import ./steps { open_office, open_office_in_january }

with main

fn credit(
  cites: Int,
  first_day: Str,
  cents: Int,
  total: Int,
  price: Int = 36_600,
) -> sql.Statement {
  """
    with added as (
      insert into invoice (contract_id, issued_by, total_cents) values (1, 1, {-total}) returning id)
    insert into invoice_line (
      contract_id, invoice_id, cites_line_id, plan_id, price_cents, users, first_day, last_day,
      amount_cents)
    select 1, id, {cites}, 1, {price}, 1, {first_day}::text::date, '2028-02-29', {-cents} from added
    """
}

fn charge_on(date: Str) -> sql.Statement {
  """
    with added as (
      insert into invoice (contract_id, issued_by, total_cents) values (1, 1, 100) returning id)
    insert into invoice_line (
      contract_id, invoice_id, plan_id, price_cents, users, first_day, last_day, amount_cents)
    select 1, id, 1, 36600, 1, {date}::text::date, {date}::text::date, 100 from added
    """
}

test "the database itself refuses a credit beyond its line, and any edit of an invoice" {
  with_server(() => {
    office = open_office()
    _ = office.bill(office.sign(contract_from("2027-03-01")))
    store(credit(1, "2027-03-01", 700_000, 700_000))
    expect_refusal("credits_within_charge", credit(1, "2027-03-01", 32_001, 32_001))
    expect_refusal("credit_cites_its_charge", credit(1, "2027-02-28", 1, 1))
    expect_refusal("credit_cites_its_charge", credit(2, "2027-03-01", 1, 1))
    expect_refusal("credit_is_at_the_price_charged", credit(1, "2027-03-01", 1, 1, price: 29_200))
    expect_refusal("invoice_adds_up", credit(1, "2027-03-01", 1, 2))
    store(credit(1, "2027-03-01", 32_000, 32_000))

    expect_refusal("line_is_final", "update invoice_line set users = 21 where id = 1")
    expect_refusal("invoice_is_final", "update invoice set issued_by = 2")
    expect_refusal("_is_kept", "with gone as (delete from invoice_line) delete from invoice")
    expect_refusal("price_is_final", "update plan set price_cents = 1")
    expect_refusal("signed_terms_are_final", "update contract set minimum_users = 1")
  })
}

test "the database itself refuses a line for an old invoice, or for a term that isn't billed" {
  with_server(() => {
    office = open_office()
    _ = office.bill(office.sign(contract_from("2027-03-01")))
    expect_refusal(
      "line_comes_with_its_invoice",
      """
        insert into invoice_line (
          contract_id, invoice_id, plan_id, price_cents, users, first_day, last_day, amount_cents)
        values (1, 1, 1, 36600, 1, '2027-03-01', '2027-03-01', 0)
        """,
    )

    expect_refusal("line_is_in_a_billed_term", charge_on("2028-03-01"))
    store(charge_on("2028-02-29"))
    expect_refusal("billed_terms_stay_billed", "update contract set billed_until = null")
    expect_refusal("billed_terms_stay_billed", "update contract set billed_until = '2028-02-29'")
  })
}

fn change_row(status: Str, drafted_by: Int, decided_by: Int?) -> sql.Statement {
  """
    insert into contract_change (contract_id, effective_on, users, status, drafted_by, decided_by)
    values (1, '2028-03-01', 25, {status}, {drafted_by}, {decided_by})
    """
}

test "the database itself refuses a change that skips a step, or that the wrong role takes on" {
  with_server(() => {
    office = open_office()
    _ = office.bill(office.sign(contract_from("2027-03-01")))
    (manager, biller, finance) = (2, 4, 5)
    expect_refusal("change_begins_as_a_draft", change_row("approved", manager, biller))
    expect_refusal("change_begins_as_a_draft", change_row("draft", finance, none))
    store(change_row("draft", manager, none))

    expect_refusal(
      "billing_staff_decide",
      "update contract_change set status = 'approved', decided_by = {finance}",
    )
    store("update contract_change set status = 'approved', decided_by = {biller}")

    // It's dated in the second term, which hasn't been billed.
    expect_refusal("change_is_billed_with_its_term", "update contract_change set status = 'billed'")
    store("update contract set billed_until = '2029-03-01'")
    expect_refusal(
      "billing_staff_decide",
      "update contract_change set status = 'billed', decided_by = {finance}",
    )
    store("update contract_change set status = 'billed'")
    expect_refusal("change_is_kept", "delete from contract_change")
  })
}

test "the database itself refuses a second decision, and any edit of a change" {
  with_server(() => {
    office = open_office()
    (contract, body) = (office.sign(contract_from("2027-03-01")), users_from("2027-06-01", 25))
    (approved, rejected) = (office.approve(contract, body), office.draft(contract, body))
    _ = office.decide(rejected, "reject")
    expect_refusal(
      "change_only_moves_on",
      "update contract_change set status = 'approved' where id = {rejected}",
    )
    expect_refusal(
      "change_only_moves_on",
      "update contract_change set status = 'billed', users = 1 where id = {approved}",
    )
  })
}

test "the database itself refuses any edit of a contract's or a change's prices" {
  with_server(() => {
    office = open_office_in_january()
    prices: List<Quote> = [quote(pro, 58_400), quote(basic, 29_200, 500)]
    contract = office.sign_and_bill(contract_from("2027-01-01", prices: prices))
    _ = office.approve(contract, prices_from("2027-07-01", prices))
    expect_refusal("signed_prices_are_final", "update contract set prices = '[]'")
    expect_refusal(
      "drafted_prices_are_final",
      "update contract_change set status = 'billed', prices = prices - 0",
    )
  })
}

fn cancellation_row(on: Str, users: Int? = none, cancel: Bool = true) -> sql.Statement {
  """
    insert into contract_change (contract_id, effective_on, users, cancel, status, drafted_by)
    values (1, {on}::text::date, {users}, {cancel}, 'draft', 2)
    """
}

test "the database itself refuses a cancellation that makes no sense, and any edit of one" {
  with_server(() => {
    _ = open_office_in_january().sign_and_bill(contract_from("2027-01-01", minimum: 0))
    expect_refusal("changes_something_or_cancels", cancellation_row("2027-07-01", 0))
    expect_refusal("changes_something_or_cancels", cancellation_row("2027-07-01", cancel: false))
    expect_refusal("cancellation_follows_the_start", cancellation_row("2026-12-31"))
    store(cancellation_row("2027-01-01"))
    expect_refusal(
      "changes_something_or_cancels",
      "update contract_change set status = 'approved', decided_by = 4, cancel = false",
    )
  })
}

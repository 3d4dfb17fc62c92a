// Rows that an older build stored.
import json
import sql
import server/test_db
import ../main { with_old_database, with_server }
import ./bodies { contract_from, earlier_start, users_from }
import ./direct_sql { expect_refusal, store }
import ./steps { ShownTerm, add_people, add_plan, invoiced, open_office, open_office_in_january }

with main

test "a token that was once stored for the first admin is removed, and can't be put back" {
  stored: Sql = "update account set token_hash = 'old'"
  with_old_database("first_admin_has_no_stored_token", stored, () => {
    expect test_db.rows("select id from account where token_hash is not null").is_empty()
    expect_refusal("first_admin_has_no_stored", "update account set token_hash = 'new'")
  })
}

test "contracts and changes that were stored before prices could be agreed have none" {
  stored: Sql = """
    insert into account (name, role) values ('Ann', 'account_manager');
    insert into plan (name, price_cents) values ('Basic', 36600);
    insert into customer (name) values ('Old');
    insert into contract (customer_id, starts_on, plan_id, users, minimum_users)
      values (1, '2027-03-01', 1, 20, 10);
    insert into contract_change (contract_id, effective_on, users, status, drafted_by)
      values (1, '2028-02-01', 21, 'draft', 2)
    """
  with_old_database("alter table contract add prices", stored, () => {
    office = add_people()
    expect office.finance.get("/contracts/1").json_at("prices") == "[]"
    expect office.finance.get("/changes/1").json_at("cancel") == "false"
    expect office.decide(1, "approve").json_at("prices") == "[]"
    expect office.bill(1).int_at("invoice.total_cents") == 734_900
  })
}

test "a reduction that was marked as billed without its credit gets that at the next billing" {
  with_server(() => {
    office = open_office_in_january()
    contract = office.sign_and_bill(contract_from("2027-01-01"))

    // These are the rows that billing left when the whole of a reduction waited.
    reduction = office.draft(contract, users_from("2027-06-01", 5))
    _ = office.apply(contract, users_from("2027-09-01", 30))
    _ = office.decide(reduction, "approve")
    store("update contract_change set status = 'billed', invoice_id = 2 where id = 1")

    issued = [1, 2].map(id => office.acme.get("/invoices/{id}"))
    expect issued.map(invoice => invoice.int_at("total_cents")) == [730_000, 122_000]
    expect office.report("unbilled-changes").is_empty()
    billed_changes = office.acme.get("/changes").body

    expect invoiced(office.bill(contract))
      == ["credit 1: 10 of 1, 2027-06-01 to 2027-08-31, -92000"]
    expect office.acme.get("/changes?status=billed").body == billed_changes
    for at, invoice in issued {
      expect office.acme.get("/invoices/{at + 1}").body == invoice.body
    }
  })
}

test "a contract that was stored with a later start is still changed and billed" {
  with_server(() => {
    office = open_office()
    _ = add_plan("Max", 100_000_000)
    store("""
      insert into contract (customer_id, starts_on, plan_id, users, minimum_users)
      values (1, '2199-12-31', 3, 1000000, 10)
      """)
    _ = office.approve(1, earlier_start("2000-01-01", 1_000_000))
    expect invoiced(office.bill(1)).size == 201

    terms = json.decode<List<ShownTerm>>(office.acme.get("/contracts/1/history").json_at("terms"))
    expect office.total(1) == terms[..201].sum(term => term.cost_cents)
  })
}

// Which contracts and changes each report lists.
import server/scenarios { day, move_clock }
import ../main { with_server }
import ./bodies {
  basic, cancel_from, change_from, contract_from, plan_from, prices_from, pro, quote, users_from,
}
import ./direct_sql { store }
import ./steps { Office, invoiced, move_to_2028, open_office, open_office_in_january, skip_days }

with main

// ## Finance's list of changes

test "a contract is listed from a change's approval until it's billed" {
  with_server(() => {
    office = open_office()
    (first, second) = (
      office.sign_and_bill(contract_from("2027-03-01")),
      office.sign_and_bill(contract_from("2027-03-01")),
    )
    draft = office.draft(first, users_from("2028-02-01", 21))
    expect office.report("unbilled-changes").is_empty()

    _ = office.decide(draft, "approve")
    _ = office.approve(second, users_from("2027-06-01", 20))  // This one costs nothing.
    expect office.report("unbilled-changes") == [(first, 2_900), (second, 0)]
    next = office.billing.get("/reports/unbilled-changes?limit=1").text_at("next")
    expect office.billing.get("/reports/unbilled-changes?after={next}")
        .int_at("items.0.contract_id")
      == second

    _ = office.bill(first)
    expect office.report("unbilled-changes") == [(second, 0)]
    _ = office.bill(second)
    expect office.report("unbilled-changes").is_empty()

    for other in [office.acme, office.manager] {
      expect other.get("/reports/unbilled-changes").status() == 403
      expect other.get("/reports/unbilled-terms").status() == 403
    }
  })
}

test "a change stays listed while any of it waits for the renewal" {
  with_server(() => {
    office = open_office()
    contract = office.sign_and_bill(contract_from("2027-03-01"))
    _ = office.approve(contract, change_from("2028-02-01", plan_id: pro, users: 5))

    // 10 of Pro cost what 20 of Basic do.
    expect office.report("unbilled-changes") == [(contract, 0)]
    expect invoiced(office.bill(contract)) == [
      "credit 1: 20 of 1, 2028-02-01 to 2028-02-29, -58000",
      "charge: 10 of 2, 2028-02-01 to 2028-02-29, 58000",
    ]

    expect office.report("unbilled-changes") == [(contract, 0)]
    expect office.finance.get("/reports/unbilled-changes").json_at("items.0.changes")
      == `[{"id":1,"effective_on":"2028-02-01","waits_until":"2028-03-01"}]`

    skip_days(366)
    expect office.report("unbilled-changes") == [(contract, 366_000)]
    _ = office.bill(contract)
    expect office.report("unbilled-changes").is_empty()
  })
}

test "a reduction that another change has dropped is no longer said to wait" {
  with_server(() => {
    office = open_office()
    contract = office.sign_and_bill(contract_from("2027-03-01"))
    reduction = users_from("2027-06-01", 5)
    _ = office.apply(contract, reduction)
    _ = office.apply(contract, users_from("2027-09-01", 30))

    preview = office.preview(contract, reduction)
    expect preview.int_at("terms.1.periods.0.users") == 30
    expect preview.json_at("waits_until") == "null"
    expect office.report("unbilled-changes").is_empty()
  })
}

// The change to 7 is billed while the change to 5 has lowered 2027's minimum. The third change
// puts the minimum back, and is left for the test to bill.
fn Office.make_a_billed_change_wait(self) -> Int {
  contract = @sign_and_bill(contract_from("2026-01-01"))
  _ = @approve(contract, users_from("2026-06-01", 5))
  both = @apply(contract, users_from("2027-01-03", 7))
  expect both.int_at("invoice.total_cents") == -688_900
  expect both.json_at("billed_change_ids") == "[1,2]"
  _ = @approve(contract, users_from("2026-07-01", 20))
  contract
}

const seven_waits: Str = `{"id":2,"effective_on":"2027-01-03","waits_until":"2028-01-01"}`

test "a billed reduction that comes to wait is listed until its renewal is billed" {
  with_server(() => {
    office = open_office_in_january()
    contract = office.make_a_billed_change_wait()
    billed = office.acme.get("/changes/2")
    expect billed.text_at("status") == "billed" and billed.int_at("invoice_id") == 2
    expect office.unbilled()
      == "[" + seven_waits + `,{"id":3,"effective_on":"2026-07-01","waits_until":null}]`

    third = office.bill(contract)
    expect third.int_at("invoice.total_cents") == 295_900
    expect third.json_at("billed_change_ids") == "[3]"
    expect office.bill(contract).body == `{"invoice":null,"billed_change_ids":[]}`
    expect office.report("unbilled-changes") == [(contract, 0)]
    expect office.unbilled() == "[{seven_waits}]"

    move_to_2028()
    expect office.report("unbilled-changes") == [(contract, 255_500)]
    expect office.unbilled() == "[{seven_waits}]"
    renewal = office.bill(contract)
    expect renewal.int_at("invoice.total_cents") == 255_500
    expect renewal.json_at("billed_change_ids") == "[]"
    expect office.report("unbilled-changes").is_empty()
    expect office.acme.get("/changes/2").body == billed.body
  })
}

test "a billed reduction that comes to wait is listed until it's dropped" {
  with_server(() => {
    office = open_office_in_january()
    contract = office.make_a_billed_change_wait()
    _ = office.bill(contract)
    expect office.report("unbilled-changes") == [(contract, 0)]

    _ = office.approve(contract, users_from("2027-06-01", 20))
    expect office.unbilled() == `[{"id":4,"effective_on":"2027-06-01","waits_until":null}]`
    expect office.bill(contract).int_at("invoice.total_cents") == 214_000
    expect office.report("unbilled-changes").is_empty()
  })
}

test "a reduction that was waiting unlisted before the upgrade is listed from the next billing" {
  with_server(() => {
    office = open_office_in_january()
    contract = office.make_a_billed_change_wait()
    _ = office.bill(contract)

    // This is how the migration leaves such a contract.
    store("update contract set has_waiting_reduction = default")
    expect office.bill(contract).body == `{"invoice":null,"billed_change_ids":[]}`
    expect office.unbilled() == "[{seven_waits}]"
  })
}

// ## New contracts and renewals

test "a new contract and a renewal are listed until they're billed" {
  with_server(() => {
    office = open_office()
    contract = office.sign(contract_from("2027-03-01"))
    expect office.report("unbilled-terms") == [(contract, 732_000)]
    _ = office.bill(contract)
    skip_days(365)
    expect office.report("unbilled-terms").is_empty()
    skip_days(1)
    expect office.report("unbilled-terms") == [(contract, 732_000)]
  })
}

test "a contract that's cancelled from its renewal isn't listed for that, though the change is" {
  with_server(() => {
    office = open_office_in_january()
    contract = office.sign_and_bill(contract_from("2027-01-01", minimum: 0))
    expect office.apply(contract, cancel_from("2028-01-01")).json_at("invoice") == "null"
    expect office.status(1) == "approved"

    move_to_2028()
    expect office.report("unbilled-terms").is_empty()
    expect office.report("unbilled-changes") == [(contract, 0)]
    expect office.bill(contract).json_at("invoice") == "null" and office.status(1) == "billed"
  })
}

test "a contract that's cancelled after its renewal is listed for that one, and not the next" {
  with_server(() => {
    office = open_office_in_january()
    (free, bound) = (
      office.sign_and_bill(contract_from("2027-01-01", minimum: 0)),
      office.sign_and_bill(contract_from("2027-01-01")),
    )
    for contract in [free, bound] {
      expect office.apply(contract, cancel_from("2028-03-01")).json_at("invoice") == "null"
    }

    move_to_2028()
    expect office.report("unbilled-terms") == [(free, 119_680), (bound, 119_680 + 305_160)]
    expect invoiced(office.bill(free)) == ["charge: 20 of 1, 2028-01-01 to 2028-02-29, 119680"]
    expect office.bill(bound).int_at("invoice.total_cents") == 119_680 + 305_160

    move_clock(day * 366)
    expect office.report("unbilled-terms").is_empty()
  })
}

test "only an approved cancellation that stands takes a contract off the renewals" {
  with_server(() => {
    office = open_office_in_january()
    (leaves, june) = (cancel_from("2027-03-01"), users_from("2027-06-01", 5))
    histories: List<List<Text>> = [
      [leaves, june, cancel_from("2027-06-01")],
      [leaves, plan_from("2027-06-01", pro), prices_from("2027-07-01", [quote(pro, 1)])],
      [leaves, cancel_from("2030-01-01")],
      [leaves, june],
      [leaves, users_from("2027-03-01", 2)],
      [leaves, users_from("2028-12-31", 1), cancel_from("2029-01-01")],
      [leaves, users_from("2027-06-01", 0)],
      [],
    ]

    for changes in histories {
      contract = office.sign_and_bill(contract_from("2027-01-01", minimum: 0))
      for body in changes { _ = office.apply(contract, body) }
    }

    _ = office.draft(1, users_from("2027-09-01", 5))
    _ = office.draft(8, leaves)
    _ = office.decide(office.draft(8, leaves), "reject")
    never_billed = office.sign(contract_from("2028-01-01"))
    _ = office.approve(never_billed, cancel_from("2028-01-01"))

    move_to_2028()
    expect office.report("unbilled-terms")
      == [(4, 182_500), (5, 73_000), (6, 100), (7, 0), (8, 730_000), (never_billed, 365_000)]

    // Those that are left out don't use up a page.
    expect office.report("unbilled-terms?limit=2") == [(4, 182_500), (5, 73_000)]
  })
}

test "a contract that's cancelled before its first billing is listed until then, even with 0 due" {
  with_server(() => {
    office = open_office_in_january()
    contract = office.sign(contract_from("2027-01-01"))
    _ = office.approve(contract, cancel_from("2027-01-01"))
    expect office.report("unbilled-terms") == [(contract, 365_000)]
    _ = office.approve(contract, prices_from("2027-01-01", [quote(basic, 0)]))
    expect office.report("unbilled-terms") == [(contract, 0)]

    expect invoiced(office.bill(contract)) == ["charge: 10 of 1, 2027-01-01 to 2027-12-31, 0"]
    expect office.ends_on(contract) == "2028-01-01"
    expect office.report("unbilled-terms").is_empty()
  })
}

// Billing a contract.
import tasks
import ../main { with_server }
import ./bodies { basic, contract_from, earlier_start, four_changes, plan_from, pro, users_from }
import ./steps { invoiced, open_office, open_office_in_january, skip_days }

with main

// ## Terms

test "the first term is billed once, even before it begins" {
  with_server(() => {
    office = open_office()
    contract = office.sign(contract_from("2027-06-01"))
    first = office.bill(contract)
    expect invoiced(first) == ["charge: 20 of 1, 2027-06-01 to 2028-05-31, 732000"]
    expect office.acme.get("/invoices/1").json_at("lines") == first.json_at("invoice.lines")
    expect office.bill(contract).json_at("invoice") == "null"
    expect office.total(contract) == 732_000
    expect office.bill(99).status() == 404
  })
}

test "a renewal is billed from its first day" {
  with_server(() => {
    office = open_office()
    contract = office.sign(contract_from("2027-03-01"))
    _ = office.bill(contract)
    skip_days(365)
    expect office.bill(contract).json_at("invoice") == "null"
    skip_days(1)
    expect invoiced(office.bill(contract)) == ["charge: 20 of 1, 2028-03-01 to 2029-02-28, 732000"]
    expect office.acme.get("/contracts/{contract}").text_at("billed_until") == "2029-03-01"
  })
}

test "a contract that started on February 29 is billed for each term that has begun" {
  with_server(() => {
    office = open_office_in_january()
    contract = office.sign(contract_from("2024-02-29"))
    expect invoiced(office.bill(contract)) == [
      "charge: 20 of 1, 2024-02-29 to 2025-02-27, 730000",
      "charge: 20 of 1, 2025-02-28 to 2026-02-27, 730000",
      "charge: 20 of 1, 2026-02-28 to 2027-02-27, 730000",
    ]
    expect office.acme.get("/contracts/{contract}").text_at("billed_until") == "2027-02-28"

    shown = office.acme.get("/contracts/{contract}/history")
    expect shown.int_at("terms.size") == 4 and shown.text_at("terms.3.renews_on") == "2028-02-29"
  })
}

test "when several bill a contract at once, it's charged once" {
  with_server(() => {
    office = open_office()
    contract = office.sign(contract_from("2027-03-01"))
    expect tasks.map_index(4, _ => office.bill(contract).status()).all(status => status == 200)
    expect office.finance.get("/contracts/{contract}/invoices").int_at("items.size") == 1
    expect office.total(contract) == 732_000
  })
}

// ## Changes

test "each invoice has only the difference, and credits cite the lines that charged" {
  with_server(() => {
    office = open_office()
    contract = office.sign_and_bill(contract_from("2027-03-01"))
    expect invoiced(office.apply(contract, users_from("2028-01-01", 25)))
      == ["charge: 5 of 1, 2028-01-01 to 2028-02-29, 30000"]
    expect invoiced(office.apply(contract, plan_from("2028-02-01", pro))) == [
      "credit 1: 20 of 1, 2028-02-01 to 2028-02-29, -58000",
      "credit 2: 5 of 1, 2028-02-01 to 2028-02-29, -14500",
      "charge: 25 of 2, 2028-02-01 to 2028-02-29, 145000",
    ]

    skip_days(300)
    backdated = office.apply(contract, users_from("2027-12-01", 12))
    expect invoiced(backdated) == ["credit 1: 8 of 1, 2027-12-01 to 2027-12-31, -24800"]
    expect backdated.int_at("invoice.total_cents") == -24_800
    expect office.acme.get("/changes/3").int_at("invoice_id") == backdated.int_at("invoice.id")
  })
}

test "drafts and rejected changes aren't billed" {
  with_server(() => {
    office = open_office()
    contract = office.sign_and_bill(contract_from("2027-03-01"))
    _ = office.draft(contract, users_from("2027-06-01", 30))
    _ = office.decide(office.draft(contract, plan_from("2027-06-01", pro)), "reject")
    expect office.bill(contract).body == `{"invoice":null,"billed_change_ids":[]}`
  })
}

test "an earlier start is charged for its days, and can be undone" {
  with_server(() => {
    office = open_office()
    contract = office.sign_and_bill(contract_from("2027-03-01"))

    // 28 of the year before's 365 days are $28.08 of $366.
    expect invoiced(office.apply(contract, earlier_start("2027-02-01", 20)))
      == ["charge: 20 of 1, 2027-02-01 to 2027-02-28, 56160"]
    expect invoiced(office.apply(contract, earlier_start("2027-02-01", 0)))
      == ["credit 2: 20 of 1, 2027-02-01 to 2027-02-28, -56160"]
  })
}

test "an earlier start that's undone leaves its plan for the next one" {
  with_server(() => {
    office = open_office_in_january()
    contract = office.sign_and_bill(contract_from("2027-01-01"))
    expect invoiced(office.apply(contract, earlier_start("2026-10-01", 20, pro)))
      == ["charge: 20 of 2, 2026-10-01 to 2026-12-31, 368000"]
    expect invoiced(office.apply(contract, earlier_start("2026-10-01", 0)))
      == ["credit 2: 20 of 2, 2026-10-01 to 2026-12-31, -368000"]
    expect invoiced(office.apply(contract, earlier_start("2026-12-01", 20)))
      == ["charge: 20 of 2, 2026-12-01 to 2026-12-31, 124000"]
    expect invoiced(office.apply(contract, earlier_start("2026-12-01", 20, basic))) == [
      "credit 4: 20 of 2, 2026-12-01 to 2026-12-31, -124000",
      "charge: 20 of 1, 2026-12-01 to 2026-12-31, 62000",
    ]
  })
}

test "of two changes for one day the later draft stands, whichever is approved last" {
  with_server(() => {
    office = open_office()
    contract = office.sign_and_bill(contract_from("2027-03-01"))
    mistake = office.draft(contract, users_from("2027-06-01", 300))
    _ = office.apply(contract, users_from("2027-06-01", 30))
    _ = office.decide(mistake, "approve")
    expect office.bill(contract).body == `{"invoice":null,"billed_change_ids":[1]}`
  })
}

// The earlier start, and then the user-days of each part of the term at its daily price.
const cost_of_four_changes = 56_160 + (61 * 20 + 92 * 30) * 100 + (92 * 30 + 121 * 11) * 200

test "the same changes cost the same in whatever order they're entered and billed" {
  with_server(() => {
    (office, four) = (open_office(), four_changes())
    for order in [[0, 1, 2, 3], [3, 2, 1, 0], [2, 0, 3, 1], [1, 2, 0, 3]] {
      contract = office.sign_and_bill(contract_from("2027-03-01"))
      for at in order { _ = office.apply(contract, four[at]) }
      expect office.total(contract) == cost_of_four_changes
    }
  })
}

test "changes that are approved and billed at the same time cost the same too" {
  with_server(() => {
    (office, four) = (open_office(), four_changes())
    contract = office.sign(contract_from("2027-03-01"))
    expect tasks.map(four, body => office.apply(contract, body).status()).all(each => each == 200)
    expect office.total(contract) == cost_of_four_changes
    expect office.finance.get("/changes?status=billed").int_at("items.size") == 4
  })
}

test "a change is billed once, even if replies are lost" {
  set_time_limit(120s)
  with_server(() => {
    office = open_office()
    contract = office.sign_and_bill(contract_from("2027-03-01"))
    _ = office.approve(contract, plan_from("2028-02-01", pro))
    _ = simulate(only: [:lost_reply], () => office.bill(contract))
    expect office.bill(contract).status() == 200
    expect office.total(contract) == 732_000 + 58_000

    // A try that's rolled back uses up an id, so the second invoice's needn't be 2.
    invoices = office.finance.get("/contracts/{contract}/invoices")
    expect invoices.int_at("items.size") == 2
    expect office.finance.get("/changes/1").int_at("invoice_id") == invoices.int_at("items.1.id")
  })
}

test "a request that's repeated with its idempotency key gets the first reply" {
  with_server(() => {
    office = open_office()
    contract = office.sign(contract_from("2027-03-01"))
    biller = office.billing.with_header("idempotency-key", "k")
    first = biller.post("/contracts/{contract}/bill", "")
    expect invoiced(first).size == 1
    expect biller.post("/contracts/{contract}/bill", "").body == first.body
  })
}

// Scenes that have no file in scenes/ yet.
import tasks
import server/scenarios { anonymous }
import server/test_db
import ./scenes/bodies { change_from, contract_from, earlier_start, plan_from, pro, users_from }
import ./scenes/steps {
  add_account, add_customer, add_people, add_plan, add_staff, admin, invoiced, lines_at,
  open_office, skip_days, with_token,
}

with main

test "only an admin hands out tokens, and a new token ends the last one" {
  with_server(() => {
    billing = add_staff("billing")
    expect anonymous().post("/accounts/2/token", "").status() == 401
    expect billing.post("/accounts/2/token", "").status() == 403
    expect admin().post("/accounts/2/token", "").status() == 201
    expect billing.post("/accounts/2/token", "").status() == 401
  })
}

test "whoever's token is replaced, just one of the old and the new then signs in" {
  with_server(() => {
    other_admin = add_staff("admin")
    office = add_people()
    everyone = [admin(), other_admin, office.manager, office.acme, office.billing, office.finance]
    at = each(0..everyone.size)  // They're in the order of their ids.
    reply = other_admin.post("/accounts/{at + 1}/token", "")
    if reply.status() == 201 {
      expect with_token("new", reply.text_at("token")).get("/plans").status() == 200
    }

    for index, client in everyone {
      is_replaced = index == at and reply.status() == 201
      expect client.get("/plans").status() == if is_replaced { 401 } else { 200 }
    }

    expect reply.status() == 201 or at == 0
  })
}

test "the first admin isn't given a token, since that couldn't end ADMIN_TOKEN" {
  with_server(() => {
    expect admin().post("/accounts/1/token", "").status() == 409
    expect admin().get("/plans").status() == 200
  })
}

test "an admin adds plans, each with its own name and a price in range" {
  with_server(() => {
    manager = add_staff("account_manager")
    expect add_plan("Basic", 36_600).status() == 201
    expect add_plan("Basic", 100).status() == 409
    expect add_plan("Refund", -1).status() == 400
    expect manager.post("/plans", `{"name":"Free","price_cents":0}`).status() == 403
    expect manager.get("/plans").json_at("items") == `[{"id":1,"name":"Basic","price_cents":36600}]`
  })
}

test "a customer's account belongs to one customer, and sees only that" {
  with_server(() => {
    manager = add_staff("account_manager")
    _ = add_customer(manager, "Acme")
    bo = add_account("bo", "customer", add_customer(manager, "Bolt"))
    expect bo.get("/customers").json_at("items") == `[{"id":2,"name":"Bolt"}]`
    expect manager.get("/customers").int_at("items.size") == 2
    expect bo.post("/customers", `{"name":"Mine"}`).status() == 403

    for body in [
      `{"name":"x","role":"customer"}`,
      `{"name":"x","role":"customer","customer_id":9}`,
      `{"name":"x","role":"billing","customer_id":1}`,
    ] {
      expect admin().post("/accounts", body).status() == 400
    }
  })
}

// ## Contracts

test "a customer sees its own contracts, and staff see them all" {
  with_server(() => {
    office = open_office()
    (own, other) = (
      office.sign(contract_from("2027-03-01")),
      office.sign(contract_from("2027-03-01", add_customer(office.manager, "Bolt"))),
    )
    expect office.acme.get("/contracts/{own}").int_at("minimum_users") == 10
    expect office.acme.get("/contracts/{other}").status() == 404
    expect office.acme.get("/contracts").int_at("items.size") == 1
    expect office.acme.get("/contracts?customer_id=2").int_at("items.size") == 0
    expect office.finance.get("/contracts").int_at("items.size") == 2
    expect office.finance.get("/contracts?customer_id=2").int_at("items.0.id") == other
  })
}

// ## Invoices

test "the first term is billed once, even before it begins" {
  with_server(() => {
    office = open_office()
    contract = office.sign(contract_from("2027-06-01"))
    first = office.bill(contract)
    expect invoiced(first) == ["charge: 20 of 1, 2027-06-01 to 2028-05-31, 732000"]
    expect office.acme.get("/invoices/1").json_at("lines") == first.json_at("invoice.lines")
    expect office.bill(contract).json_at("invoice") == "null"
    expect office.total(contract) == 732_000
    expect office.bill(99).status() == 404
  })
}

test "a renewal is billed from its first day" {
  with_server(() => {
    office = open_office()
    contract = office.sign(contract_from("2027-03-01"))
    _ = office.bill(contract)
    skip_days(365)
    expect office.bill(contract).json_at("invoice") == "null"
    skip_days(1)
    expect invoiced(office.bill(contract)) == ["charge: 20 of 1, 2028-03-01 to 2029-02-28, 732000"]
    expect office.acme.get("/contracts/{contract}").text_at("billed_until") == "2029-03-01"
  })
}

test "when several bill a contract at once, it's charged once" {
  with_server(() => {
    office = open_office()
    contract = office.sign(contract_from("2027-03-01"))
    expect tasks.map_index(4, _ => office.bill(contract).status()).all(status => status == 200)
    expect office.finance.get("/contracts/{contract}/invoices").int_at("items.size") == 1
    expect office.total(contract) == 732_000
  })
}

// ## Changes

test "an account manager drafts a change, and billing staff decide it once" {
  with_server(() => {
    office = open_office()
    (contract, body) = (office.sign(contract_from("2027-03-01")), users_from("2027-06-01", 25))
    for other in [office.acme, office.billing, office.finance, admin()] {
      expect other.post("/contracts/{contract}/changes", body).status() == 403
    }

    (first, second) = (office.draft(contract, body), office.draft(contract, body))
    for other in [office.acme, office.manager, office.finance, admin()] {
      expect other.post("/changes/{first}/approve", "").status() == 403
      expect other.post("/changes/{first}/reject", "").status() == 403
      expect other.post("/contracts/{contract}/bill", "").status() == 403
    }

    expect office.decide(first, "approve").text_at("status") == "approved"
    expect office.billing.get("/changes?status=draft").int_at("items.0.id") == second
    expect office.decide(second, "reject").text_at("status") == "rejected"
    expect office.decide(first, "reject").status() == 409
    expect office.decide(second, "approve").status() == 409
    expect office.decide(99, "approve").status() == 404
    expect office.acme.get("/changes/{first}").text_at("status") == "approved"
  })
}

test "when a draft is approved and rejected at once, only one of those stands" {
  with_server(() => {
    office = open_office()
    change = office.draft(office.sign(contract_from("2027-03-01")), users_from("2027-06-01", 25))
    replies = tasks.map_index(2, at => office.decide(change, ["approve", "reject"][at]))
    expect replies.map(reply => Int(reply.status())).sorted() == [200, 409]
    expect replies.any(reply => reply.body == office.acme.get("/changes/{change}").body)
  })
}

// ## Billing changes

test "each invoice has only the difference, and credits cite the lines that charged" {
  with_server(() => {
    office = open_office()
    contract = office.sign_and_bill(contract_from("2027-03-01"))
    expect invoiced(office.apply(contract, users_from("2028-01-01", 25)))
      == ["charge: 5 of 1, 2028-01-01 to 2028-02-29, 30000"]
    expect invoiced(office.apply(contract, plan_from("2028-02-01", pro))) == [
      "credit 1: 20 of 1, 2028-02-01 to 2028-02-29, -58000",
      "credit 2: 5 of 1, 2028-02-01 to 2028-02-29, -14500",
      "charge: 25 of 2, 2028-02-01 to 2028-02-29, 145000",
    ]

    skip_days(300)
    backdated = office.apply(contract, users_from("2027-12-01", 12))
    expect invoiced(backdated) == ["credit 1: 8 of 1, 2027-12-01 to 2027-12-31, -24800"]
    expect backdated.int_at("invoice.total_cents") == -24_800
    expect office.acme.get("/changes/3").int_at("invoice_id") == backdated.int_at("invoice.id")
  })
}

test "drafts and rejected changes aren't billed" {
  with_server(() => {
    office = open_office()
    contract = office.sign_and_bill(contract_from("2027-03-01"))
    _ = office.draft(contract, users_from("2027-06-01", 30))
    _ = office.decide(office.draft(contract, plan_from("2027-06-01", pro)), "reject")
    expect office.bill(contract).body == `{"invoice":null,"billed_change_ids":[]}`
  })
}

test "an earlier start is charged for its days, and can be undone" {
  with_server(() => {
    office = open_office()
    contract = office.sign_and_bill(contract_from("2027-03-01"))

    // 28 of the year before's 365 days are $28.08 of $366.
    expect invoiced(office.apply(contract, earlier_start("2027-02-01", 20)))
      == ["charge: 20 of 1, 2027-02-01 to 2027-02-28, 56160"]
    expect invoiced(office.apply(contract, earlier_start("2027-02-01", 0)))
      == ["credit 2: 20 of 1, 2027-02-01 to 2027-02-28, -56160"]
  })
}

test "of two changes for one day the later draft stands, whichever is approved last" {
  with_server(() => {
    office = open_office()
    contract = office.sign_and_bill(contract_from("2027-03-01"))
    mistake = office.draft(contract, users_from("2027-06-01", 300))
    _ = office.apply(contract, users_from("2027-06-01", 30))
    _ = office.decide(mistake, "approve")
    expect office.bill(contract).body == `{"invoice":null,"billed_change_ids":[1]}`
  })
}

fn four_changes() -> List<Text> {
  [
    users_from("2027-05-01", 30),
    plan_from("2027-08-01", pro),
    users_from("2027-11-01", 11),
    earlier_start("2027-02-01", 20),
  ]
}

// The earlier start, and then the user-days of each part of the term at its daily price.
const cost_of_four_changes = 56_160 + (61 * 20 + 92 * 30) * 100 + (92 * 30 + 121 * 11) * 200

test "the same changes cost the same in whatever order they're entered and billed" {
  with_server(() => {
    (office, four) = (open_office(), four_changes())
    for order in [[0, 1, 2, 3], [3, 2, 1, 0], [2, 0, 3, 1], [1, 2, 0, 3]] {
      contract = office.sign_and_bill(contract_from("2027-03-01"))
      for at in order { _ = office.apply(contract, four[at]) }
      expect office.total(contract) == cost_of_four_changes
    }
  })
}

test "changes that are approved and billed at the same time cost the same too" {
  with_server(() => {
    (office, four) = (open_office(), four_changes())
    contract = office.sign(contract_from("2027-03-01"))
    expect tasks.map(four, body => office.apply(contract, body).status()).all(each => each == 200)
    expect office.total(contract) == cost_of_four_changes
    expect office.finance.get("/changes?status=billed").int_at("items.size") == 4
  })
}

test "a change is billed once, even if replies are lost" {
  set_time_limit(120s)
  with_server(() => {
    office = open_office()
    contract = office.sign_and_bill(contract_from("2027-03-01"))
    _ = office.approve(contract, plan_from("2028-02-01", pro))
    _ = simulate(only: [:lost_reply], () => office.bill(contract))
    expect office.bill(contract).status() == 200
    expect office.total(contract) == 732_000 + 58_000

    // A try that's rolled back uses up an id, so the second invoice's needn't be 2.
    invoices = office.finance.get("/contracts/{contract}/invoices")
    expect invoices.int_at("items.size") == 2
    expect office.finance.get("/changes/1").int_at("invoice_id") == invoices.int_at("items.1.id")
  })
}

test "a request that's repeated with its idempotency key gets the first reply" {
  with_server(() => {
    office = open_office()
    contract = office.sign(contract_from("2027-03-01"))
    biller = office.billing.with_header("idempotency-key", "k")
    first = biller.post("/contracts/{contract}/bill", "")
    expect invoiced(first).size == 1
    expect biller.post("/contracts/{contract}/bill", "").body == first.body
  })
}

// ## Previews

test "a preview saves nothing, and has the lines that are then invoiced" {
  with_server(() => {
    office = open_office()
    contract = office.sign_and_bill(contract_from("2027-03-01"))
    for body in four_changes() {
      before = test_db.read_rows()
      preview = office.preview(contract, body)
      expect test_db.read_rows() == before

      draft = office.draft(contract, body)
      expect office.acme.get("/changes/{draft}/preview").body == preview.body
      _ = office.decide(draft, "approve")
      bill = office.bill(contract)
      expect lines_at(preview, "lines") == invoiced(bill)
      expect preview.int_at("change_cents") == bill.int_at("invoice.total_cents")
      expect preview.json_at("terms")
        == office.acme.get("/contracts/{contract}/history").json_at("terms")
      expect office.acme.get("/changes/{draft}/preview").status() == 409
    }
  })
}

test "a preview tells its own cost apart from what else is due" {
  with_server(() => {
    office = open_office()
    preview = office.preview(office.sign(contract_from("2027-03-01")), users_from("2028-02-01", 21))
    expect preview.int_at("change_cents") == 2_900 and preview.int_at("total_cents") == 734_900
    expect office.preview(1, change_from("2027-06-01")).status() == 400
  })
}

test "a preview shows a reduction to the minimum, and the rest waiting for the renewal" {
  with_server(() => {
    office = open_office()
    preview =
      office.preview(office.sign_and_bill(contract_from("2027-03-01")), users_from("2027-06-01", 9))
    expect preview.text_at("waits_until") == "2028-03-01"
    expect lines_at(preview, "lines") == ["credit 1: 10 of 1, 2027-06-01 to 2028-02-29, -274000"]
    expect preview.int_at("terms.0.cost_cents") == 458_000
    expect preview.int_at("terms.1.cost_cents") == 329_400
    expect preview.int_at("terms.1.minimum_users") == 9
    expect preview.json_at("terms.1.periods")
      == `[{"first_day":"2028-03-01","last_day":"2029-02-28","plan_id":1,"price_cents":36600,"users":9}]`
  })
}

test "a preview shows a change that takes effect after the next renewal" {
  with_server(() => {
    office = open_office()
    contract = office.sign_and_bill(contract_from("2027-03-01"))
    reduction = office.preview(contract, users_from("2028-06-01", 5))
    expect reduction.text_at("waits_until") == "2029-03-01"
    expect reduction.int_at("terms.size") == 3 and reduction.int_at("terms.2.cost_cents") == 183_000

    draft = office.draft(contract, plan_from("2199-03-01", pro))
    upgrade = office.acme.get("/changes/{draft}/preview")
    expect upgrade.int_at("terms.size") == 3 and upgrade.int_at("terms.2.cost_cents") == 1_464_000
  })
}

test "the preview of a draft that a later one has corrected costs nothing" {
  with_server(() => {
    office = open_office()
    contract = office.sign_and_bill(contract_from("2027-03-01"))
    mistake = office.draft(contract, users_from("2027-06-01", 300))
    _ = office.apply(contract, users_from("2027-06-01", 30))
    expect office.billing.get("/changes/{mistake}/preview").int_at("change_cents") == 0
  })
}

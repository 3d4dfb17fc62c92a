// Scenes that have no file in scenes/ yet.
import json
import tasks
import server/scenarios { anonymous }
import server/test_db
import ./scenes/bodies {
  basic, cancel_from, change_from, contract_from, earlier_start, plan_from, prices_from, pro, quote,
  users_from,
}
import ./scenes/steps {
  add_account, add_customer, add_people, add_plan, add_staff, admin, invoiced, lines_at,
  move_to_2028, open_office, open_office_in_january, priced, skip_days, with_token,
}

with main

test "only an admin hands out tokens, and a new token ends the last one" {
  with_server(() => {
    billing = add_staff("billing")
    expect anonymous().post("/accounts/2/token", "").status() == 401
    expect billing.post("/accounts/2/token", "").status() == 403
    expect admin().post("/accounts/2/token", "").status() == 201
    expect billing.post("/accounts/2/token", "").status() == 401
  })
}

test "whoever's token is replaced, just one of the old and the new then signs in" {
  with_server(() => {
    other_admin = add_staff("admin")
    office = add_people()
    everyone = [admin(), other_admin, office.manager, office.acme, office.billing, office.finance]
    at = each(0..everyone.size)  // They're in the order of their ids.
    reply = other_admin.post("/accounts/{at + 1}/token", "")
    if reply.status() == 201 {
      expect with_token("new", reply.text_at("token")).get("/plans").status() == 200
    }

    for index, client in everyone {
      is_replaced = index == at and reply.status() == 201
      expect client.get("/plans").status() == if is_replaced { 401 } else { 200 }
    }

    expect reply.status() == 201 or at == 0
  })
}

test "the first admin isn't given a token, since that couldn't end ADMIN_TOKEN" {
  with_server(() => {
    expect admin().post("/accounts/1/token", "").status() == 409
    expect admin().get("/plans").status() == 200
  })
}

test "an admin adds plans, each with its own name and a price in range" {
  with_server(() => {
    manager = add_staff("account_manager")
    expect add_plan("Basic", 36_600).status() == 201
    expect add_plan("Basic", 100).status() == 409
    expect add_plan("Refund", -1).status() == 400
    expect manager.post("/plans", `{"name":"Free","price_cents":0}`).status() == 403
    expect manager.get("/plans").json_at("items") == `[{"id":1,"name":"Basic","price_cents":36600}]`
  })
}

test "a customer's account belongs to one customer, and sees only that" {
  with_server(() => {
    manager = add_staff("account_manager")
    _ = add_customer(manager, "Acme")
    bo = add_account("bo", "customer", add_customer(manager, "Bolt"))
    expect bo.get("/customers").json_at("items") == `[{"id":2,"name":"Bolt"}]`
    expect manager.get("/customers").int_at("items.size") == 2
    expect bo.post("/customers", `{"name":"Mine"}`).status() == 403

    for body in [
      `{"name":"x","role":"customer"}`,
      `{"name":"x","role":"customer","customer_id":9}`,
      `{"name":"x","role":"billing","customer_id":1}`,
    ] {
      expect admin().post("/accounts", body).status() == 400
    }
  })
}

// ## Contracts

test "a customer sees its own contracts, and staff see them all" {
  with_server(() => {
    office = open_office()
    (own, other) = (
      office.sign(contract_from("2027-03-01")),
      office.sign(contract_from("2027-03-01", add_customer(office.manager, "Bolt"))),
    )
    expect office.acme.get("/contracts/{own}").int_at("minimum_users") == 10
    expect office.acme.get("/contracts/{other}").status() == 404
    expect office.acme.get("/contracts").int_at("items.size") == 1
    expect office.acme.get("/contracts?customer_id=2").int_at("items.size") == 0
    expect office.finance.get("/contracts").int_at("items.size") == 2
    expect office.finance.get("/contracts?customer_id=2").int_at("items.0.id") == other
  })
}

// ## Invoices

test "the first term is billed once, even before it begins" {
  with_server(() => {
    office = open_office()
    contract = office.sign(contract_from("2027-06-01"))
    first = office.bill(contract)
    expect invoiced(first) == ["charge: 20 of 1, 2027-06-01 to 2028-05-31, 732000"]
    expect office.acme.get("/invoices/1").json_at("lines") == first.json_at("invoice.lines")
    expect office.bill(contract).json_at("invoice") == "null"
    expect office.total(contract) == 732_000
    expect office.bill(99).status() == 404
  })
}

test "a renewal is billed from its first day" {
  with_server(() => {
    office = open_office()
    contract = office.sign(contract_from("2027-03-01"))
    _ = office.bill(contract)
    skip_days(365)
    expect office.bill(contract).json_at("invoice") == "null"
    skip_days(1)
    expect invoiced(office.bill(contract)) == ["charge: 20 of 1, 2028-03-01 to 2029-02-28, 732000"]
    expect office.acme.get("/contracts/{contract}").text_at("billed_until") == "2029-03-01"
  })
}

test "when several bill a contract at once, it's charged once" {
  with_server(() => {
    office = open_office()
    contract = office.sign(contract_from("2027-03-01"))
    expect tasks.map_index(4, _ => office.bill(contract).status()).all(status => status == 200)
    expect office.finance.get("/contracts/{contract}/invoices").int_at("items.size") == 1
    expect office.total(contract) == 732_000
  })
}

// ## Changes

test "an account manager drafts a change, and billing staff decide it once" {
  with_server(() => {
    office = open_office()
    (contract, body) = (office.sign(contract_from("2027-03-01")), users_from("2027-06-01", 25))
    for other in [office.acme, office.billing, office.finance, admin()] {
      expect other.post("/contracts/{contract}/changes", body).status() == 403
    }

    (first, second) = (office.draft(contract, body), office.draft(contract, body))
    for other in [office.acme, office.manager, office.finance, admin()] {
      expect other.post("/changes/{first}/approve", "").status() == 403
      expect other.post("/changes/{first}/reject", "").status() == 403
      expect other.post("/contracts/{contract}/bill", "").status() == 403
    }

    expect office.decide(first, "approve").text_at("status") == "approved"
    expect office.billing.get("/changes?status=draft").int_at("items.0.id") == second
    expect office.decide(second, "reject").text_at("status") == "rejected"
    expect office.decide(first, "reject").status() == 409
    expect office.decide(second, "approve").status() == 409
    expect office.decide(99, "approve").status() == 404
    expect office.acme.get("/changes/{first}").text_at("status") == "approved"
  })
}

test "when a draft is approved and rejected at once, only one of those stands" {
  with_server(() => {
    office = open_office()
    change = office.draft(office.sign(contract_from("2027-03-01")), users_from("2027-06-01", 25))
    replies = tasks.map_index(2, at => office.decide(change, ["approve", "reject"][at]))
    expect replies.map(reply => Int(reply.status())).sorted() == [200, 409]
    expect replies.any(reply => reply.body == office.acme.get("/changes/{change}").body)
  })
}

// ## Billing changes

test "each invoice has only the difference, and credits cite the lines that charged" {
  with_server(() => {
    office = open_office()
    contract = office.sign_and_bill(contract_from("2027-03-01"))
    expect invoiced(office.apply(contract, users_from("2028-01-01", 25)))
      == ["charge: 5 of 1, 2028-01-01 to 2028-02-29, 30000"]
    expect invoiced(office.apply(contract, plan_from("2028-02-01", pro))) == [
      "credit 1: 20 of 1, 2028-02-01 to 2028-02-29, -58000",
      "credit 2: 5 of 1, 2028-02-01 to 2028-02-29, -14500",
      "charge: 25 of 2, 2028-02-01 to 2028-02-29, 145000",
    ]

    skip_days(300)
    backdated = office.apply(contract, users_from("2027-12-01", 12))
    expect invoiced(backdated) == ["credit 1: 8 of 1, 2027-12-01 to 2027-12-31, -24800"]
    expect backdated.int_at("invoice.total_cents") == -24_800
    expect office.acme.get("/changes/3").int_at("invoice_id") == backdated.int_at("invoice.id")
  })
}

test "drafts and rejected changes aren't billed" {
  with_server(() => {
    office = open_office()
    contract = office.sign_and_bill(contract_from("2027-03-01"))
    _ = office.draft(contract, users_from("2027-06-01", 30))
    _ = office.decide(office.draft(contract, plan_from("2027-06-01", pro)), "reject")
    expect office.bill(contract).body == `{"invoice":null,"billed_change_ids":[]}`
  })
}

test "the part of a reduction that's below the minimum is billed with the renewal" {
  with_server(() => {
    office = open_office()
    contract = office.sign_and_bill(contract_from("2027-03-01"))
    reduction = office.apply(contract, users_from("2027-06-01", 9))
    expect invoiced(reduction) == ["credit 1: 10 of 1, 2027-06-01 to 2028-02-29, -274000"]
    expect reduction.json_at("billed_change_ids") == "[]"
    skip_days(366)
    renewal = office.bill(contract)
    expect invoiced(renewal) == ["charge: 9 of 1, 2028-03-01 to 2029-02-28, 329400"]
    expect renewal.json_at("billed_change_ids") == "[1]"
  })
}

test "an earlier start is charged for its days, and can be undone" {
  with_server(() => {
    office = open_office()
    contract = office.sign_and_bill(contract_from("2027-03-01"))

    // 28 of the year before's 365 days are $28.08 of $366.
    expect invoiced(office.apply(contract, earlier_start("2027-02-01", 20)))
      == ["charge: 20 of 1, 2027-02-01 to 2027-02-28, 56160"]
    expect invoiced(office.apply(contract, earlier_start("2027-02-01", 0)))
      == ["credit 2: 20 of 1, 2027-02-01 to 2027-02-28, -56160"]
  })
}

test "of two changes for one day the later draft stands, whichever is approved last" {
  with_server(() => {
    office = open_office()
    contract = office.sign_and_bill(contract_from("2027-03-01"))
    mistake = office.draft(contract, users_from("2027-06-01", 300))
    _ = office.apply(contract, users_from("2027-06-01", 30))
    _ = office.decide(mistake, "approve")
    expect office.bill(contract).body == `{"invoice":null,"billed_change_ids":[1]}`
  })
}

test "a correction below the minimum leaves the minimum, whatever it corrects" {
  with_server(() => {
    office = open_office()
    contract = office.sign_and_bill(contract_from("2027-03-01"))
    for users in [300, 5] { _ = office.apply(contract, users_from("2028-02-01", users)) }
    expect office.total(contract) == 732_000 - 10 * 2_900

    for users in [20, 5] { _ = office.apply(contract, users_from("2028-02-01", users)) }
    expect office.total(contract) == 732_000 - 10 * 2_900
    expect office.acme.get("/contracts/{contract}/history").int_at("terms.1.periods.0.users") == 5
  })
}

fn four_changes() -> List<Text> {
  [
    users_from("2027-05-01", 30),
    plan_from("2027-08-01", pro),
    users_from("2027-11-01", 11),
    earlier_start("2027-02-01", 20),
  ]
}

// The earlier start, and then the user-days of each part of the term at its daily price.
const cost_of_four_changes = 56_160 + (61 * 20 + 92 * 30) * 100 + (92 * 30 + 121 * 11) * 200

test "the same changes cost the same in whatever order they're entered and billed" {
  with_server(() => {
    (office, four) = (open_office(), four_changes())
    for order in [[0, 1, 2, 3], [3, 2, 1, 0], [2, 0, 3, 1], [1, 2, 0, 3]] {
      contract = office.sign_and_bill(contract_from("2027-03-01"))
      for at in order { _ = office.apply(contract, four[at]) }
      expect office.total(contract) == cost_of_four_changes
    }
  })
}

test "changes that are approved and billed at the same time cost the same too" {
  with_server(() => {
    (office, four) = (open_office(), four_changes())
    contract = office.sign(contract_from("2027-03-01"))
    expect tasks.map(four, body => office.apply(contract, body).status()).all(each => each == 200)
    expect office.total(contract) == cost_of_four_changes
    expect office.finance.get("/changes?status=billed").int_at("items.size") == 4
  })
}

test "a change is billed once, even if replies are lost" {
  set_time_limit(120s)
  with_server(() => {
    office = open_office()
    contract = office.sign_and_bill(contract_from("2027-03-01"))
    _ = office.approve(contract, plan_from("2028-02-01", pro))
    _ = simulate(only: [:lost_reply], () => office.bill(contract))
    expect office.bill(contract).status() == 200
    expect office.total(contract) == 732_000 + 58_000

    // A try that's rolled back uses up an id, so the second invoice's needn't be 2.
    invoices = office.finance.get("/contracts/{contract}/invoices")
    expect invoices.int_at("items.size") == 2
    expect office.finance.get("/changes/1").int_at("invoice_id") == invoices.int_at("items.1.id")
  })
}

test "a request that's repeated with its idempotency key gets the first reply" {
  with_server(() => {
    office = open_office()
    contract = office.sign(contract_from("2027-03-01"))
    biller = office.billing.with_header("idempotency-key", "k")
    first = biller.post("/contracts/{contract}/bill", "")
    expect invoiced(first).size == 1
    expect biller.post("/contracts/{contract}/bill", "").body == first.body
  })
}

// ## Previews

test "a preview saves nothing, and has the lines that are then invoiced" {
  with_server(() => {
    office = open_office()
    contract = office.sign_and_bill(contract_from("2027-03-01"))
    for body in four_changes() {
      before = test_db.read_rows()
      preview = office.preview(contract, body)
      expect test_db.read_rows() == before

      draft = office.draft(contract, body)
      expect office.acme.get("/changes/{draft}/preview").body == preview.body
      _ = office.decide(draft, "approve")
      bill = office.bill(contract)
      expect lines_at(preview, "lines") == invoiced(bill)
      expect preview.int_at("change_cents") == bill.int_at("invoice.total_cents")
      expect preview.json_at("terms")
        == office.acme.get("/contracts/{contract}/history").json_at("terms")
      expect office.acme.get("/changes/{draft}/preview").status() == 409
    }
  })
}

test "a preview tells its own cost apart from what else is due" {
  with_server(() => {
    office = open_office()
    preview = office.preview(office.sign(contract_from("2027-03-01")), users_from("2028-02-01", 21))
    expect preview.int_at("change_cents") == 2_900 and preview.int_at("total_cents") == 734_900
    expect office.preview(1, change_from("2027-06-01")).status() == 400
  })
}

test "a preview shows a reduction to the minimum, and the rest waiting for the renewal" {
  with_server(() => {
    office = open_office()
    preview =
      office.preview(office.sign_and_bill(contract_from("2027-03-01")), users_from("2027-06-01", 9))
    expect preview.text_at("waits_until") == "2028-03-01"
    expect lines_at(preview, "lines") == ["credit 1: 10 of 1, 2027-06-01 to 2028-02-29, -274000"]
    expect preview.int_at("terms.0.cost_cents") == 458_000
    expect preview.int_at("terms.1.cost_cents") == 329_400
    expect preview.int_at("terms.1.minimum_users") == 9
    expect preview.json_at("terms.1.periods")
      == `[{"first_day":"2028-03-01","last_day":"2029-02-28","plan_id":1,"price_cents":36600,"users":9}]`
  })
}

test "a preview shows a change that takes effect after the next renewal" {
  with_server(() => {
    office = open_office()
    contract = office.sign_and_bill(contract_from("2027-03-01"))
    reduction = office.preview(contract, users_from("2028-06-01", 5))
    expect reduction.text_at("waits_until") == "2029-03-01"
    expect reduction.int_at("terms.size") == 3 and reduction.int_at("terms.2.cost_cents") == 183_000

    draft = office.draft(contract, plan_from("2199-03-01", pro))
    upgrade = office.acme.get("/changes/{draft}/preview")
    expect upgrade.int_at("terms.size") == 3 and upgrade.int_at("terms.2.cost_cents") == 1_464_000
  })
}

test "the preview of a draft that a later one has corrected costs nothing" {
  with_server(() => {
    office = open_office()
    contract = office.sign_and_bill(contract_from("2027-03-01"))
    mistake = office.draft(contract, users_from("2027-06-01", 300))
    _ = office.apply(contract, users_from("2027-06-01", 30))
    expect office.billing.get("/changes/{mistake}/preview").int_at("change_cents") == 0
  })
}

// ## Below the minimum

test "a correction below the minimum is credited down to the minimum" {
  with_server(() => {
    office = open_office_in_january()
    contract = office.sign_and_bill(contract_from("2027-01-01"))
    expect invoiced(office.apply(contract, users_from("2027-06-01", 300)))
      == ["charge: 280 of 1, 2027-06-01 to 2027-12-31, 5992000"]

    correction = office.apply(contract, users_from("2027-06-01", 5))
    expect office.total(contract) == 516_000
    expect invoiced(correction) == [
      "credit 1: 20 of 1, 2027-06-01 to 2027-12-31, -428000",
      "credit 2: 270 of 1, 2027-06-01 to 2027-12-31, -5778000",
    ]

    expect office.unbilled() == `[{"id":2,"effective_on":"2027-06-01","waits_until":"2028-01-01"}]`
    expect office.status(1) == "billed" and office.status(2) == "approved"
  })
}

test "a reduction is credited down to the minimum, and stays listed until the rest is billed" {
  with_server(() => {
    office = open_office_in_january()
    (contract, body) =
      (office.sign_and_bill(contract_from("2027-01-01")), users_from("2027-02-01", 9))
    preview = office.preview(contract, body)
    expect preview.int_at("change_cents") == -334_000
    expect preview.text_at("waits_until") == "2028-01-01"

    change = office.approve(contract, body)
    expect office.report("unbilled-changes") == [(contract, -334_000)]
    expect invoiced(office.bill(contract))
      == ["credit 1: 10 of 1, 2027-02-01 to 2027-12-31, -334000"]
    expect office.acme.get("/contracts/{contract}/history").json_at("terms.0.periods.1")
      == `{"first_day":"2027-02-01","last_day":"2027-12-31","plan_id":1,"price_cents":36500,"users":10}`
    expect office.acme.get("/changes/{change}").int_at("users") == 9
    expect office.status(change) == "approved"
    expect office.report("unbilled-changes") == [(contract, 0)]
    expect office.bill(contract).body == `{"invoice":null,"billed_change_ids":[]}`

    move_to_2028()
    expect invoiced(office.bill(contract)) == ["charge: 9 of 1, 2028-01-01 to 2028-12-31, 328500"]
    expect office.acme.get("/contracts/{contract}/history").int_at("terms.1.minimum_users") == 9
    expect office.status(change) == "billed"
  })
}

test "the days before a reduction is dropped are at the minimum, whichever is billed first" {
  with_server(() => {
    office = open_office_in_january()
    contract = office.sign_and_bill(contract_from("2027-01-01"))
    (reduction, rise) = (users_from("2027-06-01", 5), users_from("2027-09-01", 30))
    if each(true, false) {
      expect invoiced(office.apply(contract, reduction))
        == ["credit 1: 10 of 1, 2027-06-01 to 2027-12-31, -214000"]
      expect invoiced(office.apply(contract, rise))
        == ["charge: 20 of 1, 2027-09-01 to 2027-12-31, 244000"]
    } else {
      expect invoiced(office.apply(contract, rise))
        == ["charge: 10 of 1, 2027-09-01 to 2027-12-31, 122000"]
      expect invoiced(office.apply(contract, reduction))
        == ["credit 1: 10 of 1, 2027-06-01 to 2027-08-31, -92000"]
    }

    expect office.total(contract) == 760_000
    expect office.status(1) == "billed" and office.status(2) == "billed"
  })
}

test "a switch of plan with no users is charged for the minimum on the new plan" {
  with_server(() => {
    office = open_office_in_january()
    contract = office.sign_and_bill(contract_from("2027-01-01"))
    switch = office.apply(contract, change_from("2027-12-01", plan_id: pro, users: 0))
    expect switch.int_at("invoice.total_cents") == 0 and office.status(1) == "approved"
    expect invoiced(switch) == [
      "credit 1: 20 of 1, 2027-12-01 to 2027-12-31, -62000",
      "charge: 10 of 2, 2027-12-01 to 2027-12-31, 62000",
    ]

    move_to_2028()
    expect office.bill(contract).body == `{"invoice":null,"billed_change_ids":[1]}`
    expect office.status(1) == "billed"
  })
}

test "a correction from the minimum to below it costs nothing until the renewal" {
  with_server(() => {
    office = open_office_in_january()
    contract = office.sign_and_bill(contract_from("2027-01-01"))
    expect invoiced(office.apply(contract, users_from("2027-06-01", 10)))
      == ["credit 1: 10 of 1, 2027-06-01 to 2027-12-31, -214000"]
    expect office.apply(contract, users_from("2027-06-01", 5)).body
      == `{"invoice":null,"billed_change_ids":[]}`
    expect office.unbilled() == `[{"id":2,"effective_on":"2027-06-01","waits_until":"2028-01-01"}]`

    move_to_2028()
    expect invoiced(office.bill(contract)) == ["charge: 5 of 1, 2028-01-01 to 2028-12-31, 182500"]
  })
}

test "a reduction that's backdated into an earlier term lowers this term's minimum" {
  with_server(() => {
    office = open_office_in_january()
    contract = office.sign_and_bill(contract_from("2026-01-01"))
    expect invoiced(office.apply(contract, users_from("2026-06-01", 5))) == [
      "credit 1: 10 of 1, 2026-06-01 to 2026-12-31, -214000",
      "credit 2: 15 of 1, 2027-01-01 to 2027-12-31, -547500",
    ]

    expect office.acme.get("/contracts/{contract}/history").int_at("terms.1.minimum_users") == 5

    _ = office.approve(contract, users_from("2027-02-01", 8))
    expect invoiced(office.apply(contract, users_from("2027-03-01", 2)))
      == ["charge: 3 of 1, 2027-02-01 to 2027-02-28, 8400"]
    expect office.unbilled() == `[{"id":3,"effective_on":"2027-03-01","waits_until":"2028-01-01"}]`
  })
}

test "an earlier start isn't raised to the minimum" {
  with_server(() => {
    office = open_office_in_january()
    body = earlier_start("2026-12-01", 3)
    expect invoiced(office.apply(office.sign_and_bill(contract_from("2027-01-01")), body))
      == ["charge: 3 of 1, 2026-12-01 to 2026-12-31, 9300"]
  })
}

// ## Agreed prices

test "a contract is charged the prices that it was signed with, and they rise at its renewal" {
  with_server(() => {
    office = open_office_in_january()
    price_list = office.acme.get("/plans").body
    contract = office.sign(contract_from("2027-01-01", prices: [
      quote(pro, 58_400),
      quote(basic, 29_200, 500),
    ]))
    expect office.acme.get("/contracts/{contract}").json_at("prices")
      == `[{"plan_id":1,"price_cents":29200,"rise_bp":500},{"plan_id":2,"price_cents":58400,"rise_bp":0}]`
    expect priced(office.bill(contract))
      == ["charge: 20 of 1, 2027-01-01 to 2027-12-31, 584000 at 29200"]

    upgrade = office.preview(contract, plan_from("2027-07-01", pro))
    expect upgrade.int_at("change_cents") == 294_400
    expect priced(upgrade, "lines") == [
      "credit 1: 20 of 1, 2027-07-01 to 2027-12-31, -294400 at 29200",
      "charge: 20 of 2, 2027-07-01 to 2027-12-31, 588800 at 58400",
    ]

    shown = office.acme.get("/contracts/{contract}/history")
    expect shown.int_at("terms.1.periods.0.price_cents") == 30_660
    expect shown.int_at("terms.1.cost_cents") == 613_200
    expect office.prices_on(contract, "2029-01-01") == [32_193, 58_400]

    second = office.sign_and_bill(contract_from("2027-01-01"))
    expect office.acme.get("/contracts/{second}").json_at("prices") == "[]"
    expect office.prices_on(second, "2029-01-01") == [36_500, 73_000]
    expect office.acme.get("/plans").body == price_list

    move_to_2028()
    expect office.report("unbilled-terms") == [(contract, 613_200), (second, 730_000)]
    expect priced(office.bill(contract))
      == ["charge: 20 of 1, 2028-01-01 to 2028-12-31, 613200 at 30660"]
  })
}

test "a change of prices is previewed, reported and kept like any other" {
  with_server(() => {
    office = open_office_in_january()
    contract = office.sign_and_bill(contract_from("2027-01-01"))
    body = prices_from("2027-07-01", [quote(pro, 100_000_000, 10_000), quote(basic, 0)])
    (preview, draft) = (office.preview(contract, body), office.draft(contract, body))
    expect office.acme.get("/changes/{draft}").json_at("prices")
      == json.encode([quote(basic, 0, 0), quote(pro, 100_000_000, 10_000)])
    expect office.acme.get("/changes/{draft}/preview").body == preview.body
    expect [0, 1].map(at => preview.json_at("terms.0.periods.{at}")) == [
      `{"first_day":"2027-01-01","last_day":"2027-06-30","plan_id":1,"price_cents":36500,"users":20}`,
      `{"first_day":"2027-07-01","last_day":"2027-12-31","plan_id":1,"price_cents":0,"users":20}`,
    ]

    _ = office.decide(draft, "approve")
    expect office.report("unbilled-changes") == [(contract, -368_000)]
    expect priced(office.bill(contract)) == priced(preview, "lines")
    expect office.report("unbilled-changes").is_empty()
  })
}

test "a new price and a reduction cost the same in either order" {
  with_server(() => {
    office = open_office_in_january()
    contract = office.sign_and_bill(contract_from("2027-01-01"))
    discount = prices_from("2027-07-01", [quote(basic, 29_200)])
    reduction = users_from("2027-06-01", 15)
    if each(true, false) {
      expect priced(office.apply(contract, discount)) == [
        "credit 1: 20 of 1, 2027-07-01 to 2027-12-31, -368000 at 36500",
        "charge: 20 of 1, 2027-07-01 to 2027-12-31, 294400 at 29200",
      ]
      expect priced(office.apply(contract, reduction)) == [
        "credit 1: 5 of 1, 2027-06-01 to 2027-06-30, -15000 at 36500",
        "credit 3: 5 of 1, 2027-07-01 to 2027-12-31, -73600 at 29200",
      ]
    } else {
      expect priced(office.apply(contract, reduction))
        == ["credit 1: 5 of 1, 2027-06-01 to 2027-12-31, -107000 at 36500"]
      expect priced(office.apply(contract, discount)) == [
        "credit 1: 15 of 1, 2027-07-01 to 2027-12-31, -276000 at 36500",
        "charge: 15 of 1, 2027-07-01 to 2027-12-31, 220800 at 29200",
      ]
    }

    expect office.total(contract) == 567_800
  })
}

test "a price never switches the plan, and a switch never ends a price" {
  with_server(() => {
    office = open_office_in_january()
    contract = office.sign_and_bill(contract_from("2027-01-01"))
    expect priced(office.apply(contract, prices_from("2027-09-01", [quote(basic, 29_200)]))) == [
      "credit 1: 20 of 1, 2027-09-01 to 2027-12-31, -244000 at 36500",
      "charge: 20 of 1, 2027-09-01 to 2027-12-31, 195200 at 29200",
    ]
    expect priced(office.apply(contract, plan_from("2027-03-01", pro))) == [
      "credit 1: 20 of 1, 2027-03-01 to 2027-08-31, -368000 at 36500",
      "charge: 20 of 2, 2027-03-01 to 2027-12-31, 1224000 at 73000",
      "credit 3: 20 of 1, 2027-09-01 to 2027-12-31, -195200 at 29200",
    ]
    expect priced(office.apply(contract, plan_from("2027-11-01", basic))) == [
      "credit 5: 20 of 2, 2027-11-01 to 2027-12-31, -244000 at 73000",
      "charge: 20 of 1, 2027-11-01 to 2027-12-31, 97600 at 29200",
    ]
  })
}

test "a backdated price reaches later terms with its rise, and one on a renewal day isn't raised" {
  with_server(() => {
    office = open_office_in_january()
    contract = office.sign(contract_from("2026-01-01", prices: [quote(basic, 29_200, 500)]))
    expect priced(office.bill(contract)) == [
      "charge: 20 of 1, 2026-01-01 to 2026-12-31, 584000 at 29200",
      "charge: 20 of 1, 2027-01-01 to 2027-12-31, 613200 at 30660",
    ]

    backdated = office.apply(contract, prices_from("2026-12-01", [quote(basic, 21_900, 1_000)]))
    expect backdated.int_at("invoice.total_cents") == -143_800
    expect priced(backdated) == [
      "credit 1: 20 of 1, 2026-12-01 to 2026-12-31, -49600 at 29200",
      "charge: 20 of 1, 2026-12-01 to 2026-12-31, 37200 at 21900",
      "credit 2: 20 of 1, 2027-01-01 to 2027-12-31, -613200 at 30660",
      "charge: 20 of 1, 2027-01-01 to 2027-12-31, 481800 at 24090",
    ]

    at_renewal = office.apply(contract, prices_from("2027-01-01", [quote(basic, 25_000, 1_000)]))
    expect priced(at_renewal) == [
      "credit 6: 20 of 1, 2027-01-01 to 2027-12-31, -481800 at 24090",
      "charge: 20 of 1, 2027-01-01 to 2027-12-31, 500000 at 25000",
    ]

    expect office.prices_on(contract, "2028-01-01") == [27_500, 73_000]
    expect office.status(1) == "billed" and office.status(2) == "billed"
  })
}

test "a new price covers the users who are held at the minimum" {
  with_server(() => {
    office = open_office_in_january()
    contract = office.sign_and_bill(contract_from("2027-01-01"))
    body = change_from("2027-12-01", users: 5, prices: [quote(basic, 43_800)])
    expect priced(office.apply(contract, body)) == [
      "credit 1: 20 of 1, 2027-12-01 to 2027-12-31, -62000 at 36500",
      "charge: 10 of 1, 2027-12-01 to 2027-12-31, 37200 at 43800",
    ]
    expect office.unbilled() == `[{"id":1,"effective_on":"2027-12-01","waits_until":"2028-01-01"}]`

    move_to_2028()
    expect priced(office.bill(contract))
      == ["charge: 5 of 1, 2028-01-01 to 2028-12-31, 219000 at 43800"]
    expect office.status(1) == "billed"
  })
}

test "an earlier start has the signed prices, or its own until the contract starts" {
  with_server(() => {
    office = open_office_in_january()
    contract = office.sign(contract_from("2027-01-01", prices: [quote(basic, 29_200, 500)]))
    _ = office.bill(contract)
    expect priced(office.apply(contract, earlier_start("2026-12-01", 3)))
      == ["charge: 3 of 1, 2026-12-01 to 2026-12-31, 7440 at 29200"]

    with_its_own = earlier_start("2026-12-01", 3, prices: [quote(basic, 14_600, 500)])
    expect priced(office.apply(contract, with_its_own)) == [
      "credit 2: 3 of 1, 2026-12-01 to 2026-12-31, -7440 at 29200",
      "charge: 3 of 1, 2026-12-01 to 2026-12-31, 3720 at 14600",
    ]

    expect ["2026-11-30", "2026-12-31", "2027-01-01"].map(on => office.prices_on(contract, on)[0])
      == [29_200, 14_600, 29_200]
  })
}

test "a correction replaces only the prices that it names, and an unused price isn't invoiced" {
  with_server(() => {
    office = open_office_in_january()
    contract = office.sign_and_bill(contract_from("2027-01-01"))
    _ = office.approve(contract, prices_from("2027-03-01", [
      quote(basic, 1_010, 500),
      quote(pro, 1_010, 500),
    ]))
    expect office.apply(contract, prices_from("2027-03-01", [quote(basic, 36_500)])).body
      == `{"invoice":null,"billed_change_ids":[1,2]}`
    for (on, cents) in [
      ("2027-02-28", 73_000),
      ("2027-03-01", 1_010),
      ("2028-01-01", 1_061),
      ("2029-01-01", 1_114),
    ] {
      expect office.prices_on(contract, on) == [36_500, cents]
    }

    _ = office.apply(contract, prices_from("2027-04-01", [quote(pro, 60_000_000, 10_000)]))
    for on in ["2028-01-01", "2199-12-31"] {
      expect office.prices_on(contract, on) == [36_500, 100_000_000]
    }
  })
}

test "the prices of a draft or a rejected change don't count" {
  with_server(() => {
    office = open_office_in_january()
    contract = office.sign_and_bill(contract_from("2027-01-01"))
    body = prices_from("2027-07-01", [quote(basic, 100)])
    _ = office.draft(contract, body)
    _ = office.decide(office.draft(contract, body), "reject")
    expect office.prices_on(contract, "2027-07-01") == [36_500, 73_000]
    expect office.bill(contract).body == `{"invoice":null,"billed_change_ids":[]}`
  })
}

test "a contract's prices come in pages, and are today's unless a good date is given" {
  with_server(() => {
    office = open_office_in_january()
    contract = office.sign(contract_from("2027-01-01"))
    _ = office.approve(contract, prices_from("2027-01-06", [quote(basic, 600)]))
    _ = office.approve(contract, prices_from("2027-01-07", [quote(basic, 700)]))

    first = office.acme.get("/contracts/{contract}/prices?limit=1")
    expect first.json_at("items") == `[{"plan_id":1,"list_cents":36500,"price_cents":600}]`
    expect first.text_at("next") == office.acme.get("/plans?limit=1").text_at("next")
    expect office.finance.get("/contracts/{contract}/prices?after={first.text_at("next")}")
        .json_at("items")
      == `[{"plan_id":2,"list_cents":73000,"price_cents":73000}]`

    for on in ["soon", "2027-02-29", "1999-12-31", "2200-01-01"] {
      expect office.acme.get("/contracts/{contract}/prices?on={on}").status() == 400
    }
  })
}

// ## Cancellations

test "a cancellation is previewed, drafted, reported and billed like any change" {
  with_server(() => {
    office = open_office_in_january()
    (contract, body) =
      (office.sign_and_bill(contract_from("2027-01-01", minimum: 0)), cancel_from("2027-07-01"))
    preview = office.preview(contract, body)
    expect preview.int_at("change_cents") == -368_000 and preview.json_at("waits_until") == "null"
    expect preview.text_at("ends_on") == "2027-07-01"

    draft = office.draft(contract, body)
    shown = office.acme.get("/changes/{draft}")
    expect ["cancel", "users", "plan_id", "prices"].map(field => shown.json_at(field))
      == ["true", "null", "null", "[]"]
    expect office.acme.get("/changes/{draft}/preview").body == preview.body
    expect office.ends_on(contract) == "null"

    _ = office.decide(draft, "approve")
    expect office.ends_on(contract) == "2027-07-01"
    expect office.report("unbilled-changes") == [(contract, -368_000)]
    expect invoiced(office.bill(contract))
      == ["credit 1: 20 of 1, 2027-07-01 to 2027-12-31, -368000"]
    expect office.status(draft) == "billed"

    after = office.acme.get("/contracts/{contract}/history")
    expect after.int_at("terms.0.cost_cents") == 362_000 and after.int_at("terms.1.cost_cents") == 0

    move_to_2028()
    expect office.report("unbilled-terms").is_empty()
    expect office.bill(contract).json_at("invoice") == "null"
  })
}

test "a cancellation credits each line for its days, at the price that it charged" {
  with_server(() => {
    office = open_office_in_january()
    contract =
      office.sign_and_bill(contract_from("2027-01-01", minimum: 0, prices: [quote(basic, 29_200)]))
    expect office.total(contract) == 584_000
    expect invoiced(office.apply(contract, users_from("2027-03-01", 25)))
      == ["charge: 5 of 1, 2027-03-01 to 2027-12-31, 122400"]
    expect priced(office.apply(contract, cancel_from("2027-12-01"))) == [
      "credit 1: 20 of 1, 2027-12-01 to 2027-12-31, -49600 at 29200",
      "credit 2: 5 of 1, 2027-12-01 to 2027-12-31, -12400 at 29200",
    ]
  })
}

test "a cancellation can be backdated past a renewal, and a later one adds nothing" {
  with_server(() => {
    office = open_office_in_january()
    contract = office.sign_and_bill(contract_from("2026-01-01", minimum: 0))
    expect invoiced(office.apply(contract, cancel_from("2026-12-01"))) == [
      "credit 1: 20 of 1, 2026-12-01 to 2026-12-31, -62000",
      "credit 2: 20 of 1, 2027-01-01 to 2027-12-31, -730000",
    ]
    expect office.apply(contract, cancel_from("2027-03-01")).json_at("invoice") == "null"
    expect office.ends_on(contract) == "2026-12-01"
  })
}

test "a switch of plan doesn't bring a customer back, but applies once later users do" {
  with_server(() => {
    office = open_office_in_january()
    contract = office.sign_and_bill(contract_from("2027-01-01", minimum: 0))
    _ = office.apply(contract, cancel_from("2027-07-01"))
    expect office.preview(contract, plan_from("2027-09-01", pro)).text_at("ends_on") == "2027-07-01"
    expect office.apply(contract, plan_from("2027-09-01", pro)).json_at("invoice") == "null"
    expect office.ends_on(contract) == "2027-07-01"

    expect office.preview(contract, users_from("2027-12-01", 5)).json_at("ends_on") == "null"
    expect priced(office.apply(contract, users_from("2027-12-01", 5)))
      == ["charge: 5 of 2, 2027-12-01 to 2027-12-31, 31000 at 73000"]
    expect office.ends_on(contract) == "null"

    move_to_2028()
    expect office.report("unbilled-terms") == [(contract, 365_000)]
  })
}

test "earlier users leave a cancellation standing, and users for its own day undo it" {
  with_server(() => {
    office = open_office_in_january()
    contract = office.sign_and_bill(contract_from("2027-01-01", minimum: 0))
    _ = office.apply(contract, cancel_from("2027-07-01"))
    expect invoiced(office.apply(contract, users_from("2027-06-01", 25)))
      == ["charge: 5 of 1, 2027-06-01 to 2027-06-30, 15000"]
    expect office.ends_on(contract) == "2027-07-01"
    expect invoiced(office.apply(contract, users_from("2027-07-01", 20)))
      == ["charge: 20 of 1, 2027-07-01 to 2027-12-31, 368000"]
    expect office.ends_on(contract) == "null"
  })
}

test "neither a rejected cancellation nor a change to 0 users ends a contract" {
  with_server(() => {
    office = open_office_in_january()
    contract = office.sign_and_bill(contract_from("2027-01-01", minimum: 0))
    _ = office.decide(office.draft(contract, cancel_from("2027-07-01")), "reject")
    expect office.ends_on(contract) == "null"
    _ = office.apply(contract, users_from("2027-07-01", 0))
    expect office.ends_on(contract) == "null"

    move_to_2028()
    expect office.report("unbilled-terms") == [(contract, 0)]
  })
}

test "a cancellation is credited down to the minimum, and ends the contract at its renewal" {
  with_server(() => {
    office = open_office_in_january()
    (contract, body) =
      (office.sign_and_bill(contract_from("2027-01-01")), cancel_from("2027-07-01"))
    preview = office.preview(contract, body)
    expect preview.int_at("change_cents") == -184_000
    expect preview.text_at("waits_until") == "2028-01-01"
    expect preview.text_at("ends_on") == "2028-01-01"

    expect invoiced(office.apply(contract, body))
      == ["credit 1: 10 of 1, 2027-07-01 to 2027-12-31, -184000"]
    expect office.ends_on(contract) == "2028-01-01" and office.status(1) == "approved"
    expect office.unbilled() == `[{"id":1,"effective_on":"2027-07-01","waits_until":"2028-01-01"}]`

    move_to_2028()
    expect office.report("unbilled-terms").is_empty()
    expect office.report("unbilled-changes") == [(contract, 0)]
    expect office.bill(contract).body == `{"invoice":null,"billed_change_ids":[1]}`
  })
}

// ## Approving a cancellation

test "a cancellation isn't approved until the users that are dated after it are cancelled too" {
  with_server(() => {
    office = open_office_in_january()
    contract = office.sign_and_bill(contract_from("2027-01-01", minimum: 0))
    rise = office.approve(contract, users_from("2027-10-01", 25))
    expect office.bill(contract).int_at("invoice.total_cents") == 46_000

    july = office.draft(contract, cancel_from("2027-07-01"))
    office.expect_not_to_cancel(july, rise, "2027-10-01")
    expect office.bill(contract).json_at("invoice") == "null"

    _ = office.approve(contract, cancel_from("2027-10-01"))
    expect office.decide(july, "approve").text_at("status") == "approved"
    expect invoiced(office.bill(contract)) == [
      "credit 1: 20 of 1, 2027-07-01 to 2027-12-31, -368000",
      "credit 2: 5 of 1, 2027-10-01 to 2027-12-31, -46000",
    ]
    expect office.ends_on(contract) == "2027-07-01"
    expect office.acme.get("/contracts/{contract}/history").int_at("terms.1.cost_cents") == 0
  })
}

test "a cancellation that a later draft has undone isn't approved, but a new one is" {
  with_server(() => {
    office = open_office_in_january()
    contract = office.sign_and_bill(contract_from("2027-01-01", minimum: 0))
    undone = office.draft(contract, cancel_from("2027-07-01"))
    rise = office.approve(contract, users_from("2027-07-01", 25))
    office.expect_not_to_cancel(undone, rise, "2027-07-01")
    expect office.acme.get("/changes/{undone}/preview").json_at("ends_on") == "null"
    expect office.decide(undone, "reject").text_at("status") == "rejected"
    expect office.decide(undone, "approve").text_at("code") == "already_decided"

    expect invoiced(office.apply(contract, cancel_from("2027-07-01")))
      == ["credit 1: 20 of 1, 2027-07-01 to 2027-12-31, -368000"]
  })
}

test "a later plan or a draft of users doesn't hold up a cancellation, but a change to 0 does" {
  with_server(() => {
    office = open_office_in_january()
    contract = office.sign_and_bill(contract_from("2027-01-01", minimum: 0))
    _ = office.approve(contract, plan_from("2027-09-01", pro))
    rise = office.draft(contract, users_from("2027-10-01", 25))
    expect invoiced(office.apply(contract, cancel_from("2027-07-01")))
      == ["credit 1: 20 of 1, 2027-07-01 to 2027-12-31, -368000"]

    _ = office.decide(rise, "approve")
    expect office.bill(contract).int_at("invoice.total_cents") == 460_000
    expect office.ends_on(contract) == "null"

    other = office.sign_and_bill(contract_from("2027-01-01", minimum: 0))
    to_none = office.approve(other, users_from("2027-10-01", 0))
    july = office.draft(other, cancel_from("2027-07-01"))
    office.expect_not_to_cancel(july, to_none, "2027-10-01")
  })
}

test "a cancellation is refused for the latest return, even if the customer leaves after that" {
  with_server(() => {
    office = open_office_in_january()
    contract = office.sign_and_bill(contract_from("2027-01-01", minimum: 0))
    _ = office.approve(contract, users_from("2027-10-01", 300))
    october = office.approve(contract, users_from("2027-10-01", 30))
    august = office.approve(contract, users_from("2027-08-01", 25))
    _ = office.approve(contract, cancel_from("2027-12-01"))

    july = office.draft(contract, cancel_from("2027-07-01"))
    office.expect_not_to_cancel(july, october, "2027-10-01")
    _ = office.approve(contract, cancel_from("2027-10-01"))
    office.expect_not_to_cancel(july, august, "2027-08-01")
  })
}

test "a cancellation and later users that are approved at once end up as if one came first" {
  with_server(() => {
    office = open_office_in_january()
    contract = office.sign_and_bill(contract_from("2027-01-01", minimum: 0))
    drafts = [cancel_from("2027-07-01"), users_from("2027-10-01", 25)].map(
      body => office.draft(contract, body)
    )
    statuses = tasks.map(drafts, draft => office.decide(draft, "approve").status())
    outcome =
      (statuses, office.status(drafts[0]), office.bill(contract).int_at("invoice.total_cents"))
    expect outcome == ([200, 200], "billed", -138_000) or outcome == ([409, 200], "draft", 46_000)
  })
}

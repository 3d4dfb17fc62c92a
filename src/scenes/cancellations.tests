// Cancelling a contract, and coming back.
import tasks
import ../main { with_server }
import ./bodies { basic, cancel_from, contract_from, plan_from, pro, quote, users_from }
import ./steps { invoiced, move_to_2028, open_office_in_january, priced }

with main

test "a cancellation is previewed, drafted, reported and billed like any change" {
  with_server(() => {
    office = open_office_in_january()
    (contract, body) =
      (office.sign_and_bill(contract_from("2027-01-01", minimum: 0)), cancel_from("2027-07-01"))
    preview = office.preview(contract, body)
    expect preview.int_at("change_cents") == -368_000 and preview.json_at("waits_until") == "null"
    expect preview.text_at("ends_on") == "2027-07-01"

    draft = office.draft(contract, body)
    shown = office.acme.get("/changes/{draft}")
    expect ["cancel", "users", "plan_id", "prices"].map(field => shown.json_at(field))
      == ["true", "null", "null", "[]"]
    expect office.acme.get("/changes/{draft}/preview").body == preview.body
    expect office.ends_on(contract) == "null"

    _ = office.decide(draft, "approve")
    expect office.ends_on(contract) == "2027-07-01"
    expect office.report("unbilled-changes") == [(contract, -368_000)]
    expect invoiced(office.bill(contract))
      == ["credit 1: 20 of 1, 2027-07-01 to 2027-12-31, -368000"]
    expect office.status(draft) == "billed"

    after = office.acme.get("/contracts/{contract}/history")
    expect after.int_at("terms.0.cost_cents") == 362_000 and after.int_at("terms.1.cost_cents") == 0

    move_to_2028()
    expect office.report("unbilled-terms").is_empty()
    expect office.bill(contract).json_at("invoice") == "null"
  })
}

test "a cancellation credits each line for its days, at the price that it charged" {
  with_server(() => {
    office = open_office_in_january()
    contract =
      office.sign_and_bill(contract_from("2027-01-01", minimum: 0, prices: [quote(basic, 29_200)]))
    expect office.total(contract) == 584_000
    expect invoiced(office.apply(contract, users_from("2027-03-01", 25)))
      == ["charge: 5 of 1, 2027-03-01 to 2027-12-31, 122400"]
    expect priced(office.apply(contract, cancel_from("2027-12-01"))) == [
      "credit 1: 20 of 1, 2027-12-01 to 2027-12-31, -49600 at 29200",
      "credit 2: 5 of 1, 2027-12-01 to 2027-12-31, -12400 at 29200",
    ]
  })
}

test "a cancellation can be backdated past a renewal, and a later one adds nothing" {
  with_server(() => {
    office = open_office_in_january()
    contract = office.sign_and_bill(contract_from("2026-01-01", minimum: 0))
    expect invoiced(office.apply(contract, cancel_from("2026-12-01"))) == [
      "credit 1: 20 of 1, 2026-12-01 to 2026-12-31, -62000",
      "credit 2: 20 of 1, 2027-01-01 to 2027-12-31, -730000",
    ]
    expect office.apply(contract, cancel_from("2027-03-01")).json_at("invoice") == "null"
    expect office.ends_on(contract) == "2026-12-01"
  })
}

test "a switch of plan doesn't bring a customer back, but applies once later users do" {
  with_server(() => {
    office = open_office_in_january()
    contract = office.sign_and_bill(contract_from("2027-01-01", minimum: 0))
    _ = office.apply(contract, cancel_from("2027-07-01"))
    expect office.preview(contract, plan_from("2027-09-01", pro)).text_at("ends_on") == "2027-07-01"
    expect office.apply(contract, plan_from("2027-09-01", pro)).json_at("invoice") == "null"
    expect office.ends_on(contract) == "2027-07-01"

    expect office.preview(contract, users_from("2027-12-01", 5)).json_at("ends_on") == "null"
    expect priced(office.apply(contract, users_from("2027-12-01", 5)))
      == ["charge: 5 of 2, 2027-12-01 to 2027-12-31, 31000 at 73000"]
    expect office.ends_on(contract) == "null"

    move_to_2028()
    expect office.report("unbilled-terms") == [(contract, 365_000)]
  })
}

test "earlier users leave a cancellation standing, and users for its own day undo it" {
  with_server(() => {
    office = open_office_in_january()
    contract = office.sign_and_bill(contract_from("2027-01-01", minimum: 0))
    _ = office.apply(contract, cancel_from("2027-07-01"))
    expect invoiced(office.apply(contract, users_from("2027-06-01", 25)))
      == ["charge: 5 of 1, 2027-06-01 to 2027-06-30, 15000"]
    expect office.ends_on(contract) == "2027-07-01"
    expect invoiced(office.apply(contract, users_from("2027-07-01", 20)))
      == ["charge: 20 of 1, 2027-07-01 to 2027-12-31, 368000"]
    expect office.ends_on(contract) == "null"
  })
}

test "neither a rejected cancellation nor a change to 0 users ends a contract" {
  with_server(() => {
    office = open_office_in_january()
    contract = office.sign_and_bill(contract_from("2027-01-01", minimum: 0))
    _ = office.decide(office.draft(contract, cancel_from("2027-07-01")), "reject")
    expect office.ends_on(contract) == "null"
    _ = office.apply(contract, users_from("2027-07-01", 0))
    expect office.ends_on(contract) == "null"

    move_to_2028()
    expect office.report("unbilled-terms") == [(contract, 0)]
  })
}

test "a cancellation is credited down to the minimum, and ends the contract at its renewal" {
  with_server(() => {
    office = open_office_in_january()
    (contract, body) =
      (office.sign_and_bill(contract_from("2027-01-01")), cancel_from("2027-07-01"))
    preview = office.preview(contract, body)
    expect preview.int_at("change_cents") == -184_000
    expect preview.text_at("waits_until") == "2028-01-01"
    expect preview.text_at("ends_on") == "2028-01-01"

    expect invoiced(office.apply(contract, body))
      == ["credit 1: 10 of 1, 2027-07-01 to 2027-12-31, -184000"]
    expect office.ends_on(contract) == "2028-01-01" and office.status(1) == "approved"
    expect office.unbilled() == `[{"id":1,"effective_on":"2027-07-01","waits_until":"2028-01-01"}]`

    move_to_2028()
    expect office.report("unbilled-terms").is_empty()
    expect office.report("unbilled-changes") == [(contract, 0)]
    expect office.bill(contract).body == `{"invoice":null,"billed_change_ids":[1]}`
  })
}

test "a customer who comes back after a renewal with no users has no minimum" {
  with_server(() => {
    office = open_office_in_january()
    contract = office.sign_and_bill(contract_from("2026-01-01"))
    expect invoiced(office.apply(contract, cancel_from("2026-07-01"))) == [
      "credit 1: 10 of 1, 2026-07-01 to 2026-12-31, -184000",
      "credit 2: 20 of 1, 2027-01-01 to 2027-12-31, -730000",
    ]
    expect office.ends_on(contract) == "2027-01-01"

    _ = office.approve(contract, users_from("2027-03-01", 12))
    to_two = office.approve(contract, users_from("2027-06-01", 2))
    expect invoiced(office.bill(contract)) == [
      "charge: 12 of 1, 2027-03-01 to 2027-05-31, 110400",
      "charge: 2 of 1, 2027-06-01 to 2027-12-31, 42800",
    ]
    expect office.ends_on(contract) == "null"
    expect office.acme.get("/contracts/{contract}/history").int_at("terms.1.minimum_users") == 0
    expect office.status(to_two) == "billed" and office.report("unbilled-changes").is_empty()
  })
}

// ## Approving a cancellation

test "a cancellation isn't approved until the users that are dated after it are cancelled too" {
  with_server(() => {
    office = open_office_in_january()
    contract = office.sign_and_bill(contract_from("2027-01-01", minimum: 0))
    rise = office.approve(contract, users_from("2027-10-01", 25))
    expect office.bill(contract).int_at("invoice.total_cents") == 46_000

    july = office.draft(contract, cancel_from("2027-07-01"))
    office.expect_not_to_cancel(july, rise, "2027-10-01")
    expect office.bill(contract).json_at("invoice") == "null"

    _ = office.approve(contract, cancel_from("2027-10-01"))
    expect office.decide(july, "approve").text_at("status") == "approved"
    expect invoiced(office.bill(contract)) == [
      "credit 1: 20 of 1, 2027-07-01 to 2027-12-31, -368000",
      "credit 2: 5 of 1, 2027-10-01 to 2027-12-31, -46000",
    ]
    expect office.ends_on(contract) == "2027-07-01"
    expect office.acme.get("/contracts/{contract}/history").int_at("terms.1.cost_cents") == 0
  })
}

test "a cancellation that a later draft has undone isn't approved, but a new one is" {
  with_server(() => {
    office = open_office_in_january()
    contract = office.sign_and_bill(contract_from("2027-01-01", minimum: 0))
    undone = office.draft(contract, cancel_from("2027-07-01"))
    rise = office.approve(contract, users_from("2027-07-01", 25))
    office.expect_not_to_cancel(undone, rise, "2027-07-01")
    expect office.acme.get("/changes/{undone}/preview").json_at("ends_on") == "null"
    expect office.decide(undone, "reject").text_at("status") == "rejected"
    expect office.decide(undone, "approve").text_at("code") == "already_decided"

    expect invoiced(office.apply(contract, cancel_from("2027-07-01")))
      == ["credit 1: 20 of 1, 2027-07-01 to 2027-12-31, -368000"]
  })
}

test "a later plan or a draft of users doesn't hold up a cancellation, but a change to 0 does" {
  with_server(() => {
    office = open_office_in_january()
    contract = office.sign_and_bill(contract_from("2027-01-01", minimum: 0))
    _ = office.approve(contract, plan_from("2027-09-01", pro))
    rise = office.draft(contract, users_from("2027-10-01", 25))
    expect invoiced(office.apply(contract, cancel_from("2027-07-01")))
      == ["credit 1: 20 of 1, 2027-07-01 to 2027-12-31, -368000"]

    _ = office.decide(rise, "approve")
    expect office.bill(contract).int_at("invoice.total_cents") == 460_000
    expect office.ends_on(contract) == "null"

    other = office.sign_and_bill(contract_from("2027-01-01", minimum: 0))
    to_none = office.approve(other, users_from("2027-10-01", 0))
    july = office.draft(other, cancel_from("2027-07-01"))
    office.expect_not_to_cancel(july, to_none, "2027-10-01")
  })
}

test "a cancellation is refused for the latest comeback, even if the customer leaves after that" {
  with_server(() => {
    office = open_office_in_january()
    contract = office.sign_and_bill(contract_from("2027-01-01", minimum: 0))
    _ = office.approve(contract, users_from("2027-10-01", 300))
    october = office.approve(contract, users_from("2027-10-01", 30))
    august = office.approve(contract, users_from("2027-08-01", 25))
    _ = office.approve(contract, cancel_from("2027-12-01"))

    july = office.draft(contract, cancel_from("2027-07-01"))
    office.expect_not_to_cancel(july, october, "2027-10-01")
    _ = office.approve(contract, cancel_from("2027-10-01"))
    office.expect_not_to_cancel(july, august, "2027-08-01")
  })
}

test "if the same users were approved twice, a refused cancellation names the later draft" {
  with_server(() => {
    office = open_office_in_january()
    contract = office.sign_and_bill(contract_from("2027-01-01", minimum: 0))
    rises = [25, 30, 25].map(users => office.approve(contract, users_from("2027-10-01", users)))
    july = office.draft(contract, cancel_from("2027-07-01"))
    office.expect_not_to_cancel(july, rises[2], "2027-10-01")
  })
}

test "a cancellation and later users that are approved at once end up as if one came first" {
  with_server(() => {
    office = open_office_in_january()
    contract = office.sign_and_bill(contract_from("2027-01-01", minimum: 0))
    drafts = [cancel_from("2027-07-01"), users_from("2027-10-01", 25)].map(
      body => office.draft(contract, body)
    )
    statuses = tasks.map(drafts, draft => office.decide(draft, "approve").status())
    outcome =
      (statuses, office.status(drafts[0]), office.bill(contract).int_at("invoice.total_cents"))
    expect outcome == ([200, 200], "billed", -138_000) or outcome == ([409, 200], "draft", 46_000)
  })
}

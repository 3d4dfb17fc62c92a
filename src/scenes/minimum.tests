// Reductions below a term's minimum.
import ../main { with_server }
import ./bodies { change_from, contract_from, earlier_start, plan_from, pro, users_from }
import ./steps { add_plan, invoiced, move_to_2028, open_office, open_office_in_january, skip_days }

with main

test "the part of a reduction that's below the minimum is billed with the renewal" {
  with_server(() => {
    office = open_office()
    contract = office.sign_and_bill(contract_from("2027-03-01"))
    reduction = office.apply(contract, users_from("2027-06-01", 9))
    expect invoiced(reduction) == ["credit 1: 10 of 1, 2027-06-01 to 2028-02-29, -274000"]
    expect reduction.json_at("billed_change_ids") == "[]"
    skip_days(366)
    renewal = office.bill(contract)
    expect invoiced(renewal) == ["charge: 9 of 1, 2028-03-01 to 2029-02-28, 329400"]
    expect renewal.json_at("billed_change_ids") == "[1]"
  })
}

test "a correction below the minimum leaves the minimum, whatever it corrects" {
  with_server(() => {
    office = open_office()
    contract = office.sign_and_bill(contract_from("2027-03-01"))
    for users in [300, 5] { _ = office.apply(contract, users_from("2028-02-01", users)) }
    expect office.total(contract) == 732_000 - 10 * 2_900

    for users in [20, 5] { _ = office.apply(contract, users_from("2028-02-01", users)) }
    expect office.total(contract) == 732_000 - 10 * 2_900
    expect office.acme.get("/contracts/{contract}/history").int_at("terms.1.periods.0.users") == 5
  })
}

test "a correction below the minimum is credited down to the minimum" {
  with_server(() => {
    office = open_office_in_january()
    contract = office.sign_and_bill(contract_from("2027-01-01"))
    expect invoiced(office.apply(contract, users_from("2027-06-01", 300)))
      == ["charge: 280 of 1, 2027-06-01 to 2027-12-31, 5992000"]

    correction = office.apply(contract, users_from("2027-06-01", 5))
    expect office.total(contract) == 516_000
    expect invoiced(correction) == [
      "credit 1: 20 of 1, 2027-06-01 to 2027-12-31, -428000",
      "credit 2: 270 of 1, 2027-06-01 to 2027-12-31, -5778000",
    ]

    expect office.unbilled() == `[{"id":2,"effective_on":"2027-06-01","waits_until":"2028-01-01"}]`
    expect office.status(1) == "billed" and office.status(2) == "approved"
  })
}

test "a reduction is credited down to the minimum, and stays listed until the rest is billed" {
  with_server(() => {
    office = open_office_in_january()
    (contract, body) =
      (office.sign_and_bill(contract_from("2027-01-01")), users_from("2027-02-01", 9))
    preview = office.preview(contract, body)
    expect preview.int_at("change_cents") == -334_000
    expect preview.text_at("waits_until") == "2028-01-01"

    change = office.approve(contract, body)
    expect office.report("unbilled-changes") == [(contract, -334_000)]
    expect invoiced(office.bill(contract))
      == ["credit 1: 10 of 1, 2027-02-01 to 2027-12-31, -334000"]
    expect office.acme.get("/contracts/{contract}/history").json_at("terms.0.periods.1")
      == `{"first_day":"2027-02-01","last_day":"2027-12-31","plan_id":1,"price_cents":36500,"users":10}`
    expect office.acme.get("/changes/{change}").int_at("users") == 9
    expect office.status(change) == "approved"
    expect office.report("unbilled-changes") == [(contract, 0)]
    expect office.bill(contract).body == `{"invoice":null,"billed_change_ids":[]}`

    move_to_2028()
    expect invoiced(office.bill(contract)) == ["charge: 9 of 1, 2028-01-01 to 2028-12-31, 328500"]
    expect office.acme.get("/contracts/{contract}/history").int_at("terms.1.minimum_users") == 9
    expect office.status(change) == "billed"
  })
}

test "the days before a reduction is dropped are at the minimum, whichever is billed first" {
  with_server(() => {
    office = open_office_in_january()
    contract = office.sign_and_bill(contract_from("2027-01-01"))
    (reduction, rise) = (users_from("2027-06-01", 5), users_from("2027-09-01", 30))
    if each(true, false) {
      expect invoiced(office.apply(contract, reduction))
        == ["credit 1: 10 of 1, 2027-06-01 to 2027-12-31, -214000"]
      expect invoiced(office.apply(contract, rise))
        == ["charge: 20 of 1, 2027-09-01 to 2027-12-31, 244000"]
    } else {
      expect invoiced(office.apply(contract, rise))
        == ["charge: 10 of 1, 2027-09-01 to 2027-12-31, 122000"]
      expect invoiced(office.apply(contract, reduction))
        == ["credit 1: 10 of 1, 2027-06-01 to 2027-08-31, -92000"]
    }

    expect office.total(contract) == 760_000
    expect office.status(1) == "billed" and office.status(2) == "billed"
  })
}

test "a switch of plan with no users is charged for the minimum on the new plan" {
  with_server(() => {
    office = open_office_in_january()
    contract = office.sign_and_bill(contract_from("2027-01-01"))
    switch = office.apply(contract, change_from("2027-12-01", plan_id: pro, users: 0))
    expect switch.int_at("invoice.total_cents") == 0 and office.status(1) == "approved"
    expect invoiced(switch) == [
      "credit 1: 20 of 1, 2027-12-01 to 2027-12-31, -62000",
      "charge: 10 of 2, 2027-12-01 to 2027-12-31, 62000",
    ]

    move_to_2028()
    expect office.bill(contract).body == `{"invoice":null,"billed_change_ids":[1]}`
    expect office.status(1) == "billed"
  })
}

test "a correction from the minimum to below it costs nothing until the renewal" {
  with_server(() => {
    office = open_office_in_january()
    contract = office.sign_and_bill(contract_from("2027-01-01"))
    expect invoiced(office.apply(contract, users_from("2027-06-01", 10)))
      == ["credit 1: 10 of 1, 2027-06-01 to 2027-12-31, -214000"]
    expect office.apply(contract, users_from("2027-06-01", 5)).body
      == `{"invoice":null,"billed_change_ids":[]}`
    expect office.unbilled() == `[{"id":2,"effective_on":"2027-06-01","waits_until":"2028-01-01"}]`

    move_to_2028()
    expect invoiced(office.bill(contract)) == ["charge: 5 of 1, 2028-01-01 to 2028-12-31, 182500"]
  })
}

test "a reduction that's backdated into an earlier term lowers this term's minimum" {
  with_server(() => {
    office = open_office_in_january()
    contract = office.sign_and_bill(contract_from("2026-01-01"))
    expect invoiced(office.apply(contract, users_from("2026-06-01", 5))) == [
      "credit 1: 10 of 1, 2026-06-01 to 2026-12-31, -214000",
      "credit 2: 15 of 1, 2027-01-01 to 2027-12-31, -547500",
    ]

    expect office.acme.get("/contracts/{contract}/history").int_at("terms.1.minimum_users") == 5

    _ = office.approve(contract, users_from("2027-02-01", 8))
    expect invoiced(office.apply(contract, users_from("2027-03-01", 2)))
      == ["charge: 3 of 1, 2027-02-01 to 2027-02-28, 8400"]
    expect office.unbilled() == `[{"id":3,"effective_on":"2027-03-01","waits_until":"2028-01-01"}]`
  })
}

test "an earlier start isn't raised to the minimum" {
  with_server(() => {
    office = open_office_in_january()
    body = earlier_start("2026-12-01", 3)
    expect invoiced(office.apply(office.sign_and_bill(contract_from("2027-01-01")), body))
      == ["charge: 3 of 1, 2026-12-01 to 2026-12-31, 9300"]
  })
}

test "a switch to a free plan credits the whole year, whatever the minimum" {
  with_server(() => {
    office = open_office_in_january()
    free = add_plan("Free", 0).int_at("id")
    contract = office.sign_and_bill(contract_from("2027-01-01", minimum: 20))
    expect invoiced(office.apply(contract, plan_from("2027-01-01", free))) == [
      "credit 1: 20 of 1, 2027-01-01 to 2027-12-31, -730000",
      "charge: 20 of {free}, 2027-01-01 to 2027-12-31, 0",
    ]
    expect office.status(1) == "billed"
  })
}

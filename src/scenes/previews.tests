// Previews of a proposed change, and of a draft.
import server/test_db
import ../main { with_server }
import ./bodies { change_from, contract_from, four_changes, plan_from, pro, quote, users_from }
import ./steps { invoiced, lines_at, open_office, open_office_in_january }

with main

test "a preview saves nothing, and has the lines that are then invoiced" {
  with_server(() => {
    office = open_office()
    contract = office.sign_and_bill(contract_from("2027-03-01"))
    for body in four_changes() {
      before = test_db.read_rows()
      preview = office.preview(contract, body)
      expect test_db.read_rows() == before

      draft = office.draft(contract, body)
      expect office.acme.get("/changes/{draft}/preview").body == preview.body
      _ = office.decide(draft, "approve")
      bill = office.bill(contract)
      expect lines_at(preview, "lines") == invoiced(bill)
      expect preview.int_at("change_cents") == bill.int_at("invoice.total_cents")
      expect preview.json_at("terms")
        == office.acme.get("/contracts/{contract}/history").json_at("terms")
      expect office.acme.get("/changes/{draft}/preview").status() == 409
    }
  })
}

test "a preview tells its own cost apart from what else is due" {
  with_server(() => {
    office = open_office()
    preview = office.preview(office.sign(contract_from("2027-03-01")), users_from("2028-02-01", 21))
    expect preview.int_at("change_cents") == 2_900 and preview.int_at("total_cents") == 734_900
    expect office.preview(1, change_from("2027-06-01")).status() == 400
  })
}

test "a preview shows a reduction to the minimum, and the rest waiting for the renewal" {
  with_server(() => {
    office = open_office()
    preview =
      office.preview(office.sign_and_bill(contract_from("2027-03-01")), users_from("2027-06-01", 9))
    expect preview.text_at("waits_until") == "2028-03-01"
    expect lines_at(preview, "lines") == ["credit 1: 10 of 1, 2027-06-01 to 2028-02-29, -274000"]
    expect preview.int_at("terms.0.cost_cents") == 458_000
    expect preview.int_at("terms.1.cost_cents") == 329_400
    expect preview.int_at("terms.1.minimum_users") == 9
    expect preview.json_at("terms.1.periods")
      == `[{"first_day":"2028-03-01","last_day":"2029-02-28","plan_id":1,"price_cents":36600,"users":9}]`
  })
}

test "a preview shows a change that takes effect after the next renewal" {
  with_server(() => {
    office = open_office()
    contract = office.sign_and_bill(contract_from("2027-03-01"))
    reduction = office.preview(contract, users_from("2028-06-01", 5))
    expect reduction.text_at("waits_until") == "2029-03-01"
    expect reduction.int_at("terms.size") == 3 and reduction.int_at("terms.2.cost_cents") == 183_000

    draft = office.draft(contract, plan_from("2199-03-01", pro))
    upgrade = office.acme.get("/changes/{draft}/preview")
    expect upgrade.int_at("terms.size") == 3 and upgrade.int_at("terms.2.cost_cents") == 1_464_000
  })
}

test "the preview of a draft that a later one has corrected costs nothing" {
  with_server(() => {
    office = open_office()
    contract = office.sign_and_bill(contract_from("2027-03-01"))
    mistake = office.draft(contract, users_from("2027-06-01", 300))
    _ = office.apply(contract, users_from("2027-06-01", 30))
    expect office.billing.get("/changes/{mistake}/preview").int_at("change_cents") == 0
  })
}

test "a draft's preview has its plan, its users and its agreed price, and billing then matches it" {
  with_server(() => {
    office = open_office_in_january()
    contract = office.sign_and_bill(contract_from("2027-01-01"))
    draft = office.draft(contract, change_from("2027-10-01", plan_id: pro, users: 4, prices: [
      quote(pro, 58_400, 500),
    ]))
    preview = office.acme.get("/changes/{draft}/preview")
    expect lines_at(preview, "lines") == [
      "credit 1: 20 of 1, 2027-10-01 to 2027-12-31, -184000",
      "charge: 10 of 2, 2027-10-01 to 2027-12-31, 147200",
    ]
    expect preview.int_at("change_cents") == -36_800
    expect preview.text_at("waits_until") == "2028-01-01"
    expect preview.int_at("terms.1.cost_cents") == 245_280

    _ = office.decide(draft, "approve")
    expect invoiced(office.bill(contract)) == lines_at(preview, "lines")
    expect office.status(draft) == "approved"
  })
}

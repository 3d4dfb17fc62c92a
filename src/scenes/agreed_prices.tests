// Prices that are agreed for one contract.
import json
import ../main { with_server }
import ./bodies {
  basic, change_from, contract_from, earlier_start, plan_from, prices_from, pro, quote, users_from,
}
import ./steps { move_to_2028, open_office_in_january, priced }

with main

test "a contract is charged the prices that it was signed with, and they rise at its renewal" {
  with_server(() => {
    office = open_office_in_january()
    price_list = office.acme.get("/plans").body
    contract = office.sign(contract_from("2027-01-01", prices: [
      quote(pro, 58_400),
      quote(basic, 29_200, 500),
    ]))
    expect office.acme.get("/contracts/{contract}").json_at("prices")
      == `[{"plan_id":1,"price_cents":29200,"rise_bp":500},{"plan_id":2,"price_cents":58400,"rise_bp":0}]`
    expect priced(office.bill(contract))
      == ["charge: 20 of 1, 2027-01-01 to 2027-12-31, 584000 at 29200"]

    upgrade = office.preview(contract, plan_from("2027-07-01", pro))
    expect upgrade.int_at("change_cents") == 294_400
    expect priced(upgrade, "lines") == [
      "credit 1: 20 of 1, 2027-07-01 to 2027-12-31, -294400 at 29200",
      "charge: 20 of 2, 2027-07-01 to 2027-12-31, 588800 at 58400",
    ]

    shown = office.acme.get("/contracts/{contract}/history")
    expect shown.int_at("terms.1.periods.0.price_cents") == 30_660
    expect shown.int_at("terms.1.cost_cents") == 613_200
    expect office.prices_on(contract, "2029-01-01") == [32_193, 58_400]

    second = office.sign_and_bill(contract_from("2027-01-01"))
    expect office.acme.get("/contracts/{second}").json_at("prices") == "[]"
    expect office.prices_on(second, "2029-01-01") == [36_500, 73_000]
    expect office.acme.get("/plans").body == price_list

    move_to_2028()
    expect office.report("unbilled-terms") == [(contract, 613_200), (second, 730_000)]
    expect priced(office.bill(contract))
      == ["charge: 20 of 1, 2028-01-01 to 2028-12-31, 613200 at 30660"]
  })
}

test "a change of prices is previewed, reported and kept like any other" {
  with_server(() => {
    office = open_office_in_january()
    contract = office.sign_and_bill(contract_from("2027-01-01"))
    body = prices_from("2027-07-01", [quote(pro, 100_000_000, 10_000), quote(basic, 0)])
    (preview, draft) = (office.preview(contract, body), office.draft(contract, body))
    expect office.acme.get("/changes/{draft}").json_at("prices")
      == json.encode([quote(basic, 0, 0), quote(pro, 100_000_000, 10_000)])
    expect office.acme.get("/changes/{draft}/preview").body == preview.body
    expect [0, 1].map(at => preview.json_at("terms.0.periods.{at}")) == [
      `{"first_day":"2027-01-01","last_day":"2027-06-30","plan_id":1,"price_cents":36500,"users":20}`,
      `{"first_day":"2027-07-01","last_day":"2027-12-31","plan_id":1,"price_cents":0,"users":20}`,
    ]

    _ = office.decide(draft, "approve")
    expect office.report("unbilled-changes") == [(contract, -368_000)]
    expect priced(office.bill(contract)) == priced(preview, "lines")
    expect office.report("unbilled-changes").is_empty()
  })
}

test "a new price and a reduction cost the same in either order" {
  with_server(() => {
    office = open_office_in_january()
    contract = office.sign_and_bill(contract_from("2027-01-01"))
    discount = prices_from("2027-07-01", [quote(basic, 29_200)])
    reduction = users_from("2027-06-01", 15)
    if each(true, false) {
      expect priced(office.apply(contract, discount)) == [
        "credit 1: 20 of 1, 2027-07-01 to 2027-12-31, -368000 at 36500",
        "charge: 20 of 1, 2027-07-01 to 2027-12-31, 294400 at 29200",
      ]
      expect priced(office.apply(contract, reduction)) == [
        "credit 1: 5 of 1, 2027-06-01 to 2027-06-30, -15000 at 36500",
        "credit 3: 5 of 1, 2027-07-01 to 2027-12-31, -73600 at 29200",
      ]
    } else {
      expect priced(office.apply(contract, reduction))
        == ["credit 1: 5 of 1, 2027-06-01 to 2027-12-31, -107000 at 36500"]
      expect priced(office.apply(contract, discount)) == [
        "credit 1: 15 of 1, 2027-07-01 to 2027-12-31, -276000 at 36500",
        "charge: 15 of 1, 2027-07-01 to 2027-12-31, 220800 at 29200",
      ]
    }

    expect office.total(contract) == 567_800
  })
}

test "a price never switches the plan, and a switch never ends a price" {
  with_server(() => {
    office = open_office_in_january()
    contract = office.sign_and_bill(contract_from("2027-01-01"))
    expect priced(office.apply(contract, prices_from("2027-09-01", [quote(basic, 29_200)]))) == [
      "credit 1: 20 of 1, 2027-09-01 to 2027-12-31, -244000 at 36500",
      "charge: 20 of 1, 2027-09-01 to 2027-12-31, 195200 at 29200",
    ]
    expect priced(office.apply(contract, plan_from("2027-03-01", pro))) == [
      "credit 1: 20 of 1, 2027-03-01 to 2027-08-31, -368000 at 36500",
      "charge: 20 of 2, 2027-03-01 to 2027-12-31, 1224000 at 73000",
      "credit 3: 20 of 1, 2027-09-01 to 2027-12-31, -195200 at 29200",
    ]
    expect priced(office.apply(contract, plan_from("2027-11-01", basic))) == [
      "credit 5: 20 of 2, 2027-11-01 to 2027-12-31, -244000 at 73000",
      "charge: 20 of 1, 2027-11-01 to 2027-12-31, 97600 at 29200",
    ]
  })
}

test "a backdated price reaches later terms with its rise, and one on a renewal day isn't raised" {
  with_server(() => {
    office = open_office_in_january()
    contract = office.sign(contract_from("2026-01-01", prices: [quote(basic, 29_200, 500)]))
    expect priced(office.bill(contract)) == [
      "charge: 20 of 1, 2026-01-01 to 2026-12-31, 584000 at 29200",
      "charge: 20 of 1, 2027-01-01 to 2027-12-31, 613200 at 30660",
    ]

    backdated = office.apply(contract, prices_from("2026-12-01", [quote(basic, 21_900, 1_000)]))
    expect backdated.int_at("invoice.total_cents") == -143_800
    expect priced(backdated) == [
      "credit 1: 20 of 1, 2026-12-01 to 2026-12-31, -49600 at 29200",
      "charge: 20 of 1, 2026-12-01 to 2026-12-31, 37200 at 21900",
      "credit 2: 20 of 1, 2027-01-01 to 2027-12-31, -613200 at 30660",
      "charge: 20 of 1, 2027-01-01 to 2027-12-31, 481800 at 24090",
    ]

    at_renewal = office.apply(contract, prices_from("2027-01-01", [quote(basic, 25_000, 1_000)]))
    expect priced(at_renewal) == [
      "credit 6: 20 of 1, 2027-01-01 to 2027-12-31, -481800 at 24090",
      "charge: 20 of 1, 2027-01-01 to 2027-12-31, 500000 at 25000",
    ]

    expect office.prices_on(contract, "2028-01-01") == [27_500, 73_000]
    expect office.status(1) == "billed" and office.status(2) == "billed"
  })
}

test "a new price covers the users who are held at the minimum" {
  with_server(() => {
    office = open_office_in_january()
    contract = office.sign_and_bill(contract_from("2027-01-01"))
    body = change_from("2027-12-01", users: 5, prices: [quote(basic, 43_800)])
    expect priced(office.apply(contract, body)) == [
      "credit 1: 20 of 1, 2027-12-01 to 2027-12-31, -62000 at 36500",
      "charge: 10 of 1, 2027-12-01 to 2027-12-31, 37200 at 43800",
    ]
    expect office.unbilled() == `[{"id":1,"effective_on":"2027-12-01","waits_until":"2028-01-01"}]`

    move_to_2028()
    expect priced(office.bill(contract))
      == ["charge: 5 of 1, 2028-01-01 to 2028-12-31, 219000 at 43800"]
    expect office.status(1) == "billed"
  })
}

test "an earlier start has the signed prices, or its own until the contract starts" {
  with_server(() => {
    office = open_office_in_january()
    contract = office.sign(contract_from("2027-01-01", prices: [quote(basic, 29_200, 500)]))
    _ = office.bill(contract)
    expect priced(office.apply(contract, earlier_start("2026-12-01", 3)))
      == ["charge: 3 of 1, 2026-12-01 to 2026-12-31, 7440 at 29200"]

    with_its_own = earlier_start("2026-12-01", 3, prices: [quote(basic, 14_600, 500)])
    expect priced(office.apply(contract, with_its_own)) == [
      "credit 2: 3 of 1, 2026-12-01 to 2026-12-31, -7440 at 29200",
      "charge: 3 of 1, 2026-12-01 to 2026-12-31, 3720 at 14600",
    ]

    expect ["2026-11-30", "2026-12-31", "2027-01-01"].map(on => office.prices_on(contract, on)[0])
      == [29_200, 14_600, 29_200]
  })
}

test "a correction replaces only the prices that it names, and an unused price isn't invoiced" {
  with_server(() => {
    office = open_office_in_january()
    contract = office.sign_and_bill(contract_from("2027-01-01"))
    _ = office.approve(contract, prices_from("2027-03-01", [
      quote(basic, 1_010, 500),
      quote(pro, 1_010, 500),
    ]))
    expect office.apply(contract, prices_from("2027-03-01", [quote(basic, 36_500)])).body
      == `{"invoice":null,"billed_change_ids":[1,2]}`
    for (on, cents) in [
      ("2027-02-28", 73_000),
      ("2027-03-01", 1_010),
      ("2028-01-01", 1_061),
      ("2029-01-01", 1_114),
    ] {
      expect office.prices_on(contract, on) == [36_500, cents]
    }

    _ = office.apply(contract, prices_from("2027-04-01", [quote(pro, 60_000_000, 10_000)]))
    for on in ["2028-01-01", "2199-12-31"] {
      expect office.prices_on(contract, on) == [36_500, 100_000_000]
    }
  })
}

test "the prices of a draft or a rejected change don't count" {
  with_server(() => {
    office = open_office_in_january()
    contract = office.sign_and_bill(contract_from("2027-01-01"))
    body = prices_from("2027-07-01", [quote(basic, 100)])
    _ = office.draft(contract, body)
    _ = office.decide(office.draft(contract, body), "reject")
    expect office.prices_on(contract, "2027-07-01") == [36_500, 73_000]
    expect office.bill(contract).body == `{"invoice":null,"billed_change_ids":[]}`
  })
}

test "a contract's prices come in pages, and are today's unless a good date is given" {
  with_server(() => {
    office = open_office_in_january()
    contract = office.sign(contract_from("2027-01-01"))
    _ = office.approve(contract, prices_from("2027-01-06", [quote(basic, 600)]))
    _ = office.approve(contract, prices_from("2027-01-07", [quote(basic, 700)]))

    first = office.acme.get("/contracts/{contract}/prices?limit=1")
    expect first.json_at("items") == `[{"plan_id":1,"list_cents":36500,"price_cents":600}]`
    expect first.text_at("next") == office.acme.get("/plans?limit=1").text_at("next")
    expect office.finance.get("/contracts/{contract}/prices?after={first.text_at("next")}")
        .json_at("items")
      == `[{"plan_id":2,"list_cents":73000,"price_cents":73000}]`

    for on in ["soon", "2027-02-29", "1999-12-31", "2200-01-01"] {
      expect office.acme.get("/contracts/{contract}/prices?on={on}").status() == 400
    }
  })
}

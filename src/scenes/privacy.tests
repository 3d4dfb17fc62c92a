// Customers are kept apart. The searches here find each route by themselves.
import server/access_test { Customer }
import server/request_search
import server/scenarios { anonymous }
import server/test_db
import server/two_worlds
import ../main { with_server }
import ./bodies {
  Quote, basic, cancel_from, change_from, contract_from, earlier_start, plan_from, pro, quote,
  users_from,
}
import ./steps {
  Office, add_account, add_customer, add_people, add_plan, add_plans, add_staff, admin, open_office,
}

with main

test "another customer's records look as if they didn't exist" {
  with_server(() => {
    office = open_office()
    _ = office.draft(
      office.sign_and_bill(contract_from("2027-03-01")),
      users_from("2027-06-01", 25),
    )
    bolt = add_account("bolt", "customer", add_customer(office.manager, "Bolt"))
    for path in [
      "/contracts/1", "/contracts/1/history", "/contracts/1/invoices", "/invoices/1", "/changes/1",
      "/changes/1/preview", "/contracts/1/prices",
    ] {
      expect office.acme.get(path).status() == 200 and bolt.get(path).status() == 404
      expect bolt.get(path).body == bolt.get(path.replace("1", "9")).body
    }

    expect bolt.post("/contracts/1/preview", users_from("2027-06-01", 25)).status() == 404
    expect bolt.get("/changes?contract_id=1").json_at("items") == "[]"
  })
}

test "a refused preview doesn't give away another customer's contract or change" {
  with_server(() => {
    office = open_office()
    _ = office.approve(
      office.sign_and_bill(contract_from("2027-03-01")),
      users_from("2027-06-01", 25),
    )
    bolt = add_account("bolt", "customer", add_customer(office.manager, "Bolt"))
    expect office.acme.get("/changes/1/preview").status() == 409
    expect bolt.get("/changes/1/preview").body == bolt.get("/changes/9/preview").body

    for body in [users_from("2027-02-28", 25), plan_from("2027-06-01", 9)] {
      expect office.preview(1, body).status() == 400
      expect bolt.post("/contracts/1/preview", body).status() == 404
      expect bolt.post("/contracts/1/preview", body).body
        == bolt.post("/contracts/9/preview", body).body
    }
  })
}

fn with_plans(scene: fn()) {
  with_server(() => {
    add_plans()
    scene()
  })
}

fn set_up_customer(name: Str) -> Customer {
  manager = add_staff("account_manager")
  customer_id = add_customer(manager, name)
  acme = add_account(name, "customer", customer_id)
  office = Office { manager, billing: add_staff("billing"), finance: add_staff("finance"), acme }

  discounts: List<Quote> = [
    quote(basic, 81_000_000 + name.size, 500),
    quote(pro, 91_000_000 + name.size),
  ]
  contract = office.sign_and_bill(contract_from("2027-03-01", customer_id, prices: discounts))
  _ = office.apply(contract, plan_from("2027-08-01", pro))

  // A preview has no text, so it's the numbers that show whose it is.
  _ = office.apply(contract, users_from("2027-10-01", 700_000 + name.size))
  _ = office.decide(office.draft(contract, users_from("2027-06-01", 5)), "reject")
  _ = acme.get("/changes/{office.draft(contract, earlier_start("2027-02-01", 20))}/preview")
  _ = office.preview(contract, users_from("2027-06-01", 25))
  _ = office.preview(contract, earlier_start("2027-02-01", 20))
  in_term =
    change_from("2027-09-01", users: 25, prices: discounts, cancel: false, earlier_start: false)
  _ = office.preview(contract, in_term)
  _ = office.draft(contract, in_term)
  _ = office.preview(contract, cancel_from("2027-12-01"))
  _ = office.draft(contract, cancel_from("2027-12-01"))

  // Every customer is sent the same `next`, a place in the list of plans, so it's nobody's secret.
  _ = acme.get("/contracts/{contract}/prices?limit=1")
  Customer {
    people: [acme],
    staff: [office.manager, office.billing, office.finance, admin()],
    staff_only: [
      "/accounts/*",
      "/reports/*",
      "POST /plans",
      "POST /customers",
      "POST /contracts",
      "POST /contracts/:id/changes",
      "POST /contracts/:id/bill",
      "POST /changes/:id/approve",
      "POST /changes/:id/reject",
    ],
    never_changes: [
      ([acme, office.finance, office.manager, admin()], "select * from invoice_line"),
      (
        [acme, office.finance, office.manager, admin()],
        "select * from contract_change where status <> 'draft'",
      ),
      ([acme, office.finance, office.billing, admin()], "select id from contract_change"),
    ],
  }
}

// This finds each route by itself, including any that's added later.
test "each route keeps customers apart" {
  set_time_limit(5m)
  access_test.run(
    with_plans,
    set_up_customer,
    [:shared("GET /plans"), :shared_input("POST /contracts/:id/preview", "plan_id")],
    read_rows: test_db.rows,
  )
}

// Acme's records are made last, since the ids of any that came after them would differ. Previews
// are tried with every mix of the scene's dates and numbers, so it has as few of those as it can.
test "nothing that a customer is sent depends on another's contracts, prices, changes or invoices" {
  set_time_limit(5m)
  two_worlds.run(with_server, worlds => {
    _ = add_plan("Free", 0)
    office = add_people()
    bolt = add_account("bolt", "customer", add_customer(office.manager, "Bolt"))
    change = users_from("2027-03-01", 10)
    _ = office.draft(office.sign(contract_from("2027-03-01", customer_id: 2)), change)

    _ = worlds.secretly(owner: office.acme, outsiders: [bolt, anonymous()], () => {
      contract = office.sign(contract_from("2027-03-01", prices: [quote(basic, 20)]))
      _ = office.apply(contract, change_from("2027-03-01", users: 10, prices: [quote(basic, 10)]))
      office.manager.post("/contracts/{contract}/changes", change)
    })
  })
}

test "no sequence of requests breaks a rule or gets a 500" (seed: request_search.Seed) {
  set_time_limit(5m)
  request_search.run(with_plans, seed, set_up_customer)
}

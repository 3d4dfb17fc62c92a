// Requests that get 400, and some like them that don't.
import json
import time
import server/scenarios { Reply, anonymous, day, move_clock, served_routes }
import server/test_db
import ../billing
import ../main { with_server }
import ../model
import ./bodies {
  Quote, basic, cancel_from, change_from, contract_from, prices_from, pro, quote, users_from,
  with_field,
}
import ./steps { Office, add_staff, admin, open_office, open_office_in_january }

with main

// Returns the field that a reply of 400 names.
fn refused_field(reply: Reply) -> Text {
  expect reply.status() == 400
  reply.text_at("field")
}

// ## Names

test "a name has 1 to 100 characters, however many bytes those take" {
  with_server(() => {
    manager = add_staff("account_manager")
    for (length, status) in [(100, 201), (101, 400), (0, 400)] {
      body = json.object().text("name", "é".repeat(length)).finish()
      expect manager.post("/customers", body).status() == status
    }
  })
}

// ## Contracts and changes

test "a contract that makes no sense is refused" {
  with_server(() => {
    office = open_office()
    for body in [
      contract_from("2027-03-01", customer_id: 9),
      contract_from("2027-03-01", plan_id: 9),
      contract_from("2027-03-01", users: 9),
      contract_from("2027-03-01", users: 1_000_001),
      contract_from("2027-03-01", minimum: -1),
      contract_from("2027-02-29"),
      contract_from("9999-03-01"),
    ] {
      expect office.manager.post("/contracts", body).status() == 400
    }
  })
}

test "a change that makes no sense is refused" {
  with_server(() => {
    office = open_office()
    contract = office.sign(contract_from("2027-03-01"))
    for body in [
      change_from("2027-06-01"),
      change_from("2027-06-01", plan_id: 9),
      change_from("2027-06-01", users: -1),
      change_from("2200-01-01", users: 25),
      change_from("2027-02-28", users: 25),
      change_from("2027-03-01", users: 25, earlier_start: true),
      change_from("2027-02-28", plan_id: pro, earlier_start: true),
    ] {
      expect office.manager.post("/contracts/{contract}/changes", body).status() == 400
    }

    expect office.manager.post("/contracts/9/changes", users_from("2027-06-01", 25)).status() == 404
  })
}

test "a cancellation that sets anything else, or is dated before the start, is refused" {
  with_server(() => {
    office = open_office_in_january()
    (contract, good) =
      (office.sign_and_bill(contract_from("2027-01-01", minimum: 0)), cancel_from("2027-07-01"))
    for body in [
      change_from("2027-07-01", users: 0, cancel: true),
      change_from("2027-07-01", plan_id: basic, cancel: true),
      change_from("2027-07-01", cancel: true, earlier_start: true),
      change_from("2027-07-01", prices: [quote(basic, 100)], cancel: true),
      change_from("2026-12-01", cancel: true),
      change_from("2026-12-01", cancel: true, earlier_start: true),
      change_from("2026-12-01", users: 0, cancel: true, earlier_start: true),
      change_from("2027-07-01", cancel: false),
    ] {
      expect office.manager.post("/contracts/{contract}/changes", body).status() == 400
      expect office.preview(contract, body).status() == 400
    }

    expect office.manager.get("/changes").json_at("items") == "[]"
    expect office.preview(contract, change_from("2027-07-01", prices: [], cancel: true)).body
      == office.preview(contract, good).body

    plain = office.draft(contract, change_from("2027-07-01", users: 5, cancel: false))
    expect office.acme.get("/changes/{plain}").json_at("cancel") == "false"
  })
}

// ## Agreed prices

fn bad_prices() -> List<List<Quote>> {
  [
    [quote(basic, 100), quote(pro, 100), quote(basic, 100)],
    [quote(basic, 100), quote(9, 100)],
    [quote(basic, none)],
    [quote(basic, -1)],
    [quote(basic, 100_000_001)],
    [quote(basic, 100, -1)],
    [quote(basic, 100, 10_001)],
  ]
}

test "a contract with prices that make no sense is refused" {
  with_server(() => {
    office = open_office_in_january()
    for prices in bad_prices() {
      body = contract_from("2027-03-01", prices: prices)
      expect office.manager.post("/contracts", body).status() == 400
    }

    expect office.manager.get("/contracts").json_at("items") == "[]"
  })
}

test "a change or a preview with prices that make no sense is refused" {
  with_server(() => {
    office = open_office_in_january()
    contract = office.sign(contract_from("2027-01-01"))
    for body in bad_prices().map(prices => prices_from("2027-07-01", prices)) + [
      prices_from("2027-07-01", []),
      change_from("2026-12-01", prices: [quote(basic, 100)], earlier_start: true),
    ] {
      expect office.manager.post("/contracts/{contract}/changes", body).status() == 400
      expect office.preview(contract, body).status() == 400
    }

    expect office.manager.get("/changes").json_at("items") == "[]"
  })
}

test "an empty list of prices counts as none, and so does a null" {
  with_server(() => {
    office = open_office_in_january()
    for nothing in [json.Tree.list([]), :null] {
      for (path, body) in [
        ("/contracts", contract_from("2027-03-01")),
        ("/contracts/1/changes", users_from("2027-07-01", 25)),
      ] {
        expect office.manager.post(path, with_field(body, "prices", nothing)).json_at("prices")
          == "[]"
      }
    }
  })
}

// ## How far ahead a contract may start

test "a new contract starts within 730 days, though its start may be long past and its changes far off" {
  with_server(() => {
    office = open_office_in_january()
    move_clock(day)  // to 2027-01-07
    for starts_on in ["2072-01-01", "2029-01-07"] {
      reply = office.manager.post("/contracts", contract_from(starts_on))
      expect refused_field(reply) == "starts_on"
    }

    expect office.manager.get("/contracts").json_at("items") == "[]"
    last = office.sign(contract_from("2029-01-06"))
    expect office.bill(last).int_at("invoice.total_cents") == 730_000
    expect office.manager.post("/contracts", contract_from("2000-01-01")).status() == 201
    expect office.status(office.approve(last, users_from("2199-12-31", 25))) == "approved"
  })
}

type DaysPassed = Int where 0 <= it <= 1_500
type DaysAhead = Int where -9_000 <= it <= 60_000

test "on any day, a start is refused just if it's too far off, and nothing is invoiced that early" (
  passed: DaysPassed,
  ahead: DaysAhead,
) {
  with_server(() => {
    office = open_office()
    move_clock(day * passed)
    today = model.days_after(model.date("2027-03-01"), passed)
    for days in [ahead, 730, 731] {
      body = contract_from("{model.days_after(today, days)}")
      expect office.manager.post("/contracts", body).status() == if days <= 730 { 201 } else { 400 }
    }

    for (contract, _) in office.report("unbilled-terms") {
      lines = json.decode<List<billing.Line>>(office.bill(contract).json_at("invoice.lines"))
      expect lines.all(line => time.days_between(today, line.first_day) <= 730)
    }
  })
}

// ## Input that a route doesn't take

test "billing refuses a dry run, and issues no invoice" {
  with_server(() => {
    office = open_office_in_january()
    path = "/contracts/{office.sign(contract_from("2027-01-01"))}/bill"
    expect refused_field(office.billing.post(path, `{"dry_run": true}`)) == "dry_run"
    expect office.billing.post(path, "not json").status() == 400
    expect refused_field(office.billing.post("{path}?dry_run=1", "")) == "dry_run"
    expect office.finance.get("/contracts/1/invoices").json_at("items") == "[]"
    expect office.billing.post(path, `{}`).int_at("invoice.total_cents") == 730_000
  })
}

test "a token and a role are checked before a parameter, and a record after it" {
  with_server(() => {
    office = open_office()
    for (client, status) in [(anonymous(), 401), (office.finance, 403), (office.billing, 400)] {
      expect client.post("/contracts/999/bill?dry_run=1", "").status() == status
    }

    expect office.bill(999).status() == 404
  })
}

test "a GET's body is ignored" {
  with_server(() => {
    expect admin().call("GET", "/plans", "not json").status() == 200
  })
}

test "a decision, a draft or a token that comes with something else is refused" {
  with_server(() => {
    office = open_office_in_january()
    (contract, body) = (office.sign(contract_from("2027-03-01")), users_from("2027-06-01", 30))
    expect office.manager.post("/contracts/{contract}/changes?dry_run=1", body).status() == 400
    expect office.manager.get("/changes").json_at("items") == "[]"

    draft = office.draft(contract, body)
    for verb in ["approve", "reject"] {
      expect office.billing.post("/changes/{draft}/{verb}", `{"users": 25}`).status() == 400
      expect office.status(draft) == "draft"
    }

    expect admin().post("/accounts/2/token", `{"days": 30}`).status() == 400
    expect office.manager.get("/plans").status() == 200
  })
}

test "a read refuses a parameter that it would ignore" {
  with_server(() => {
    office = open_office_in_january()
    _ = office.sign(contract_from("2027-03-01"))
    for (path, field) in [
      ("/changes?contract=1", "contract"),
      ("/reports/unbilled-terms?customer_id=9", "customer_id"),
      ("/contracts/1/prices?date=2028-01-01", "date"),
      ("/contracts/1/history?limit=5", "limit"),
      ("/contracts/1?id=2", "id"),
      ("/changes?limit=5&Status=draft", "Status"),
      ("/changes?dry%5Frun", "dry_run"),
    ] {
      expect refused_field(office.finance.get(path)) == field
    }

    for path in [
      "/changes?contract_id=1&status=draft&limit=5",
      "/contracts/1/prices?on=2028-01-01&limit=5",
      "/healthz?x=1",
      "/changes?contract%5Fid=1&",
      "/contracts/1?",
    ] {
      expect office.finance.get(path).status() == 200
    }
  })
}

// This is from README.md. A route that's added later takes none, unless it's listed here.
table parameters_of(route: Str) -> Str {
  "GET /changes"              => "after limit contract_id status"
  "GET /contracts"            => "after limit customer_id"
  "GET /contracts/:id/prices" => "after limit on"
  "GET /plans" or "GET /customers" or "GET /contracts/:id/invoices" => "after limit"
  "GET /reports/unbilled-changes" or "GET /reports/unbilled-terms" => "after limit"
  else                        => ""
}

// A body that the route accepts, which is empty if it takes none.
fn body_for(route: Str) -> Text {
  match route {
    "POST /accounts" => `{"name":"Di","role":"finance"}`
    "POST /plans" => `{"name":"Max","price_cents":1}`
    "POST /customers" => `{"name":"Bolt"}`
    "POST /contracts" => contract_from("2027-03-01", prices: [quote(basic, 100)])
    "POST /contracts/:id/changes" | "POST /contracts/:id/preview" =>
      prices_from("2027-06-01", [quote(basic, 100)])
    else => ""
  }
}

// Gives each kind of record the id 2, with a contract to bill and a draft to decide.
fn open_office_with_second_records() -> Office {
  office = open_office()
  for _ in 0..2 {
    _ = office.draft(
      office.sign_and_bill(contract_from("2027-03-01")),
      users_from("2027-06-01", 25),
    )
  }

  _ = office.approve(2, users_from("2027-07-01", 30))
  office
}

// Sends a request as the first member of staff who isn't refused for their role.
fn Office.send(self, route: Str, query: Str, body: Str) -> Reply {
  (method, pattern) = route.cut(' ')
  path = (pattern else panic("a route has a path")).replace(":id", "2")
  expect anonymous().call(method, path + query, body).status() == 401
  for client in [@billing, @manager] {
    reply = client.call(method, path + query, body)
    if reply.status() != 403 { return reply }
  }

  admin().call(method, path + query, body)
}

// These are found in the server, so they include any that's added later.
fn all_routes() -> List<Text> {
  routes = served_routes().filter(route => route.1 != "/healthz")
  expect routes.size >= 22
  routes.map(((method, pattern)) => "{method} {pattern}")
}

test "each route refuses just the query parameters that it doesn't take, and then changes nothing" {
  with_server(() => {
    office = open_office_with_second_records()
    before = test_db.read_rows()
    for route in all_routes() {
      for (name, value) in [
        ("after", ""),
        ("limit", "1"),
        ("contract_id", "1"),
        ("customer_id", "1"),
        ("status", "draft"),
        ("on", "2028-01-01"),
        ("id", "2"),
        ("unheard_of", ""),
      ] {
        reply = office.send(route, "?{name}={value}", body_for(route))
        if parameters_of(route).words().has(name) {
          expect reply.status() == 200
        } else {
          expect refused_field(reply) == name
        }
      }

      expect test_db.read_rows() == before
    }
  })
}

test "each POST refuses a field or a body that it doesn't take, and then changes nothing" {
  with_server(() => {
    office = open_office_with_second_records()
    before = test_db.read_rows()
    for route in all_routes().filter(route => route.starts_with("POST")) {
      good = body_for(route)
      outside = with_field(if good.is_empty() { `{}` } else { good }, "extra", :null)
      expect refused_field(office.send(route, "", outside)) == "extra"
      if good.contains("prices") {
        inside = with_field(good, "prices.0.extra", :bool(true))
        expect refused_field(office.send(route, "", inside)) == "prices[0].extra"
      }

      for body in ["not json", " ", "null", "[]", "0", `""`, `{}{}`, "extra=1"] {
        expect office.send(route, "", body).status() == 400
      }

      expect test_db.read_rows() == before
    }
  })
}

test "a POST that takes no body accepts an empty one, or an empty object" {
  with_server(() => {
    office = open_office_with_second_records()
    route = each(all_routes().filter(each => each.starts_with("POST") and body_for(each) == ""))
    expect office.send(route, "", each("", `{}`, "\{ }\n")).status() is 200 | 201
  })
}

// The people in a scene, what they do, and how a scene reads what they're sent.
import json { Json }
import time { Date }
import server/scenarios { Reply, TestClient, as_user, day, kill, move_clock, start, wait }
import ../billing
import ../main { admin_token }

// ## People

pub fn with_token(name: Str, token: Str) -> TestClient {
  as_user(name).with_header("authorization", "Bearer {token}")
}

pub fn admin() -> TestClient { with_token("admin", admin_token) }

pub fn add_account(name: Str, role: Str, customer_id: Int? = none) -> TestClient {
  body = json.object().text("name", name).text("role", role).put("customer_id", customer_id)
  id = admin().post("/accounts", body.finish()).int_at("id")
  with_token(name, admin().post("/accounts/{id}/token", "").text_at("token"))
}

pub fn add_staff(role: Str) -> TestClient { add_account(role, role) }

pub fn add_customer(manager: TestClient, name: Str) -> Int {
  manager.post("/customers", json.object().text("name", name).finish()).int_at("id")
}

pub data Office { manager: TestClient, billing: TestClient, finance: TestClient, acme: TestClient }

pub fn add_people() -> Office {
  manager = add_staff("account_manager")
  acme = add_account("acme", "customer", add_customer(manager, "Acme"))
  Office { manager, billing: add_staff("billing"), finance: add_staff("finance"), acme }
}

// ## Plans and dates

pub fn add_plan(name: Str, price_cents: Int) -> Reply {
  admin().post("/plans", json.object().text("name", name).int("price_cents", price_cents).finish())
}

pub fn add_plans() {
  _ = add_plan("Basic", 36_600)
  _ = add_plan("Pro", 73_200)
}

// The scene begins on 2027-03-01, and a term that starts then has 366 days. So Basic costs a dollar
// a day for each user, and Pro costs two.
pub fn open_office() -> Office {
  add_plans()
  add_people()
}

// The scene begins on 2027-01-06. In the calendar years 2026 and 2027, Basic again costs a dollar a
// day for each user, and Pro costs two.
pub fn open_office_in_january() -> Office {
  move_clock(day * -54)
  _ = add_plan("Basic", 36_500)
  _ = add_plan("Pro", 73_000)
  add_people()
}

// Moves a scene that began in January to 2028-01-01.
pub fn move_to_2028() { move_clock(day * 360) }

// Time passes quickest while the server is off.
pub fn skip_days(days: Int) {
  kill()
  wait(day * days)
  start([])
}

// ## What people do

pub fn Office.sign(self, body: Str) -> Int { @manager.post("/contracts", body).int_at("id") }

pub fn Office.bill(self, contract: Int) -> Reply { @billing.post("/contracts/{contract}/bill", "") }

pub fn Office.sign_and_bill(self, body: Str) -> Int {
  contract = @sign(body)
  _ = @bill(contract)
  contract
}

pub fn Office.draft(self, contract: Int, body: Str) -> Int {
  @manager.post("/contracts/{contract}/changes", body).int_at("id")
}

pub fn Office.decide(self, change: Int, verb: Str) -> Reply {
  @billing.post("/changes/{change}/{verb}", "")
}

pub fn Office.approve(self, contract: Int, body: Str) -> Int {
  @decide(@draft(contract, body), "approve").int_at("id")
}

pub fn Office.apply(self, contract: Int, body: Str) -> Reply {
  _ = @approve(contract, body)
  @bill(contract)
}

pub fn Office.preview(self, contract: Int, body: Str) -> Reply {
  @acme.post("/contracts/{contract}/preview", body)
}

// The approval has to be refused because of the change `undone_by`, which is dated `on`.
pub fn Office.expect_not_to_cancel(self, draft: Int, undone_by: Int, on: Str) {
  reply = @decide(draft, "approve")
  expect reply.status() == 409 and reply.text_at("code") == "would_not_cancel"
  expect reply.text_at("error")
    == "change {undone_by} sets the users from {on}, so cancel from that day first"
  expect @status(draft) == "draft"
}

// ## What they're shown

pub fn Office.status(self, change: Int) -> Text { @acme.get("/changes/{change}").text_at("status") }

pub fn Office.total(self, contract: Int) -> Int {
  invoices = @finance.get("/contracts/{contract}/invoices")
  var total = 0
  for at in 0..invoices.int_at("items.size") { total += invoices.int_at("items.{at}.total_cents") }
  total
}

pub fn Office.ends_on(self, contract: Int) -> Text {
  @acme.get("/contracts/{contract}/history").json_at("ends_on").trim_chars(`"`)
}

// The contract's price for each plan, as its customer is told.
pub fn Office.prices_on(self, contract: Int, on: Str) -> List<Int> {
  reply = @acme.get("/contracts/{contract}/prices?on={on}")
  List.filled_by(reply.int_at("items.size"), at => reply.int_at("items.{at}.price_cents"))
}

// Each entry as its contract and what's due.
pub fn Office.report(self, name: Str) -> List<(Int, Int)> {
  reply = @finance.get("/reports/{name}")
  List.filled_by(reply.int_at("items.size"), at => {
    (reply.int_at("items.{at}.contract_id"), reply.int_at("items.{at}.due_cents"))
  })
}

// The changes of the first contract on finance's list.
pub fn Office.unbilled(self) -> Text {
  @finance.get("/reports/unbilled-changes").json_at("items.0.changes")
}

// Each line of a reply, in words.
pub fn lines_at(reply: Reply, path: Str) -> List<Text> {
  json.decode<List<billing.Line>>(reply.json_at(path)).map(line => {
    kind = if line.cites_line_id is some(id) { "credit {id}" } else { "charge" }
    "{kind}: {line.users} of {line.plan_id}, {line.first_day} to {line.last_day}, {line.amount_cents}"
  })
}

pub fn invoiced(reply: Reply) -> List<Text> { lines_at(reply, "invoice.lines") }

// Each line of a reply in words, with its price.
pub fn priced(reply: Reply, path: Str = "invoice.lines") -> List<Text> {
  lines = lines_at(reply, path)
  List.filled_by(lines.size, at => "{lines[at]} at {reply.int_at("{path}.{at}.price_cents")}")
}

pub data ShownPeriod { first_day: Date, last_day: Date, plan_id: Int, price_cents: Int, users: Int }
pub ShownPeriod is Json

pub data ShownTerm {
  starts_on: Date,
  renews_on: Date,
  minimum_users: Int,
  cost_cents: Int,
  periods: List<ShownPeriod>,
}

pub ShownTerm is Json

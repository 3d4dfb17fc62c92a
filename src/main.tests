// These tests run the real server beside an empty database, on a simulated network and clock.
import json
import keys { FakeKeys }
import server/db { Schema }
import server/scenarios { Reply, TestClient, anonymous, as_user }
import server/test_db

with scenarios

const admin_token: Str = "the admin's token for tests"

// The test database accepts any client, so its password is empty.
with Keys, KeyChecks =
  FakeKeys.with_keys([("DATABASE_URL", "".bytes), ("ADMIN_TOKEN", admin_token.bytes)])

fn with_server(scene: fn()) { test_db.run(main, database.Migrations.steps, scene) }

fn with_token(name: Str, token: Str) -> TestClient {
  as_user(name).with_header("authorization", "Bearer {token}")
}

fn admin() -> TestClient { with_token("admin", admin_token) }

fn add_account(name: Str, role: Str, customer_id: Int? = none) -> TestClient {
  body = json.object().text("name", name).text("role", role).put("customer_id", customer_id)
  id = admin().post("/accounts", body.finish()).int_at("id")
  with_token(name, admin().post("/accounts/{id}/token", "").text_at("token"))
}

fn add_staff(role: Str) -> TestClient { add_account(role, role) }

fn add_plan(name: Str, price_cents: Int) -> Reply {
  admin().post("/plans", json.object().text("name", name).int("price_cents", price_cents).finish())
}

fn add_customer(manager: TestClient, name: Str) -> Int {
  manager.post("/customers", json.object().text("name", name).finish()).int_at("id")
}

test "only an admin hands out tokens, and a new token ends the last one" {
  with_server(() => {
    billing = add_staff("billing")
    expect anonymous().post("/accounts/2/token", "").status() == 401
    expect billing.post("/accounts/2/token", "").status() == 403
    expect admin().post("/accounts/2/token", "").status() == 201
    expect billing.post("/accounts/2/token", "").status() == 401
  })
}

test "an admin adds plans, each with its own name and a price in range" {
  with_server(() => {
    manager = add_staff("account_manager")
    expect add_plan("Basic", 36_600).status() == 201
    expect add_plan("Basic", 100).status() == 409
    expect add_plan("Refund", -1).status() == 400
    expect manager.post("/plans", `{"name":"Free","price_cents":0}`).status() == 403
    expect manager.get("/plans").json_at("items") == `[{"id":1,"name":"Basic","price_cents":36600}]`
  })
}

test "a customer's account belongs to one customer, and sees only that" {
  with_server(() => {
    manager = add_staff("account_manager")
    _ = add_customer(manager, "Acme")
    bo = add_account("bo", "customer", add_customer(manager, "Bolt"))
    expect bo.get("/customers").json_at("items") == `[{"id":2,"name":"Bolt"}]`
    expect manager.get("/customers").int_at("items.size") == 2
    expect bo.post("/customers", `{"name":"Mine"}`).status() == 403

    for body in [
      `{"name":"x","role":"customer"}`,
      `{"name":"x","role":"customer","customer_id":9}`,
      `{"name":"x","role":"billing","customer_id":1}`,
    ] {
      expect admin().post("/accounts", body).status() == 400
    }
  })
}

// ## Contracts
// A scene begins on 2027-03-01, and a term that starts then has 366 days. So Basic costs a dollar a
// day for each user, and Pro costs two.

const basic = 1
const pro = 2

data Office { manager: TestClient, billing: TestClient, finance: TestClient, acme: TestClient }

fn open_office() -> Office {
  _ = add_plan("Basic", 36_600)
  _ = add_plan("Pro", 73_200)
  manager = add_staff("account_manager")
  acme = add_account("acme", "customer", add_customer(manager, "Acme"))
  Office { manager, billing: add_staff("billing"), finance: add_staff("finance"), acme }
}

fn contract_body(customer_id: Int = 1, starts_on: Str = "2027-03-01") -> Text {
  json.object()
    .int("customer_id", customer_id)
    .text("starts_on", starts_on)
    .int("plan_id", basic)
    .int("users", 20)
    .int("minimum_users", 10)
    .finish()
}

// Signs a contract for 20 users of Basic, with a minimum of 10.
fn Office.sign(self, customer_id: Int = 1, starts_on: Str = "2027-03-01") -> Int {
  @manager.post("/contracts", contract_body(customer_id, starts_on)).int_at("id")
}

test "a customer sees its own contracts, and staff see them all" {
  with_server(() => {
    office = open_office()
    (own, other) = (office.sign(), office.sign(add_customer(office.manager, "Bolt")))
    expect office.acme.get("/contracts/{own}").int_at("minimum_users") == 10
    expect office.acme.get("/contracts/{other}").status() == 404
    expect office.acme.get("/contracts").int_at("items.size") == 1
    expect office.acme.get("/contracts?customer_id=2").int_at("items.size") == 0
    expect office.finance.get("/contracts").int_at("items.size") == 2
    expect office.finance.get("/contracts?customer_id=2").int_at("items.0.id") == other
  })
}

test "a contract that makes no sense is refused" {
  with_server(() => {
    office = open_office()
    for (good, bad) in [
      (`"customer_id":1`, `"customer_id":9`),
      (`"plan_id":1`, `"plan_id":9`),
      (`"users":20`, `"users":9`),
      (`"users":20`, `"users":1000001`),
      (`"minimum_users":10`, `"minimum_users":-1`),
      ("2027-03-01", "2027-02-29"),
      ("2027-03-01", "9999-03-01"),
    ] {
      expect office.manager.post("/contracts", contract_body().replace(good, bad)).status() == 400
    }
  })
}

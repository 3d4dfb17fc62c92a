// These tests run the real server beside an empty database, on a simulated network and clock.
import json
import keys { FakeKeys }
import server/db { Schema }
import server/scenarios { Reply, TestClient, anonymous, as_user }
import server/test_db

with scenarios

const admin_token: Str = "the admin's token for tests"

// The test database accepts any client, so its password is empty.
with Keys, KeyChecks =
  FakeKeys.with_keys([("DATABASE_URL", "".bytes), ("ADMIN_TOKEN", admin_token.bytes)])

fn with_server(scene: fn()) { test_db.run(main, database.Migrations.steps, scene) }

fn with_token(name: Str, token: Str) -> TestClient {
  as_user(name).with_header("authorization", "Bearer {token}")
}

fn admin() -> TestClient { with_token("admin", admin_token) }

fn add_account(name: Str, role: Str, customer_id: Int? = none) -> TestClient {
  body = json.object().text("name", name).text("role", role).put("customer_id", customer_id)
  id = admin().post("/accounts", body.finish()).int_at("id")
  with_token(name, admin().post("/accounts/{id}/token", "").text_at("token"))
}

fn add_staff(role: Str) -> TestClient { add_account(role, role) }

fn add_plan(name: Str, price_cents: Int) -> Reply {
  admin().post("/plans", json.object().text("name", name).int("price_cents", price_cents).finish())
}

fn add_customer(manager: TestClient, name: Str) -> Int {
  manager.post("/customers", json.object().text("name", name).finish()).int_at("id")
}

test "only an admin hands out tokens, and a new token ends the last one" {
  with_server(() => {
    billing = add_staff("billing")
    expect anonymous().post("/accounts/2/token", "").status() == 401
    expect billing.post("/accounts/2/token", "").status() == 403
    expect admin().post("/accounts/2/token", "").status() == 201
    expect billing.post("/accounts/2/token", "").status() == 401
  })
}

test "an admin adds plans, each with its own name and a price in range" {
  with_server(() => {
    manager = add_staff("account_manager")
    expect add_plan("Basic", 36_600).status() == 201
    expect add_plan("Basic", 100).status() == 409
    expect add_plan("Refund", -1).status() == 400
    expect manager.post("/plans", `{"name":"Free","price_cents":0}`).status() == 403
    expect manager.get("/plans").json_at("items") == `[{"id":1,"name":"Basic","price_cents":36600}]`
  })
}

test "a customer's account belongs to one customer, and sees only that" {
  with_server(() => {
    manager = add_staff("account_manager")
    _ = add_customer(manager, "Acme")
    bo = add_account("bo", "customer", add_customer(manager, "Bolt"))
    expect bo.get("/customers").json_at("items") == `[{"id":2,"name":"Bolt"}]`
    expect manager.get("/customers").int_at("items.size") == 2
    expect bo.post("/customers", `{"name":"Mine"}`).status() == 403

    for body in [
      `{"name":"x","role":"customer"}`,
      `{"name":"x","role":"customer","customer_id":9}`,
      `{"name":"x","role":"billing","customer_id":1}`,
    ] {
      expect admin().post("/accounts", body).status() == 400
    }
  })
}

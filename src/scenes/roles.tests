// Accounts and their tokens, and who may do what.
import tasks
import server/scenarios { anonymous }
import ../main { with_server }
import ./bodies { contract_from, users_from }
import ./steps {
  add_account, add_customer, add_people, add_plan, add_staff, admin, open_office, with_token,
}

with main

test "only an admin hands out tokens, and a new token ends the last one" {
  with_server(() => {
    billing = add_staff("billing")
    expect anonymous().post("/accounts/2/token", "").status() == 401
    expect billing.post("/accounts/2/token", "").status() == 403
    expect admin().post("/accounts/2/token", "").status() == 201
    expect billing.post("/accounts/2/token", "").status() == 401
  })
}

test "whoever's token is replaced, just one of the old and the new then signs in" {
  with_server(() => {
    other_admin = add_staff("admin")
    office = add_people()
    everyone = [admin(), other_admin, office.manager, office.acme, office.billing, office.finance]
    at = each(0..everyone.size)  // They're in the order of their ids.
    reply = other_admin.post("/accounts/{at + 1}/token", "")
    if reply.status() == 201 {
      expect with_token("new", reply.text_at("token")).get("/plans").status() == 200
    }

    for index, client in everyone {
      is_replaced = index == at and reply.status() == 201
      expect client.get("/plans").status() == if is_replaced { 401 } else { 200 }
    }

    expect reply.status() == 201 or at == 0
  })
}

test "a request for a token makes a new one, even with the same idempotency key" {
  with_server(() => {
    _ = add_staff("billing")
    keyed = admin().with_header("idempotency-key", "k")
    first = keyed.post("/accounts/2/token", "").text_at("token")
    second = keyed.post("/accounts/2/token", "").text_at("token")
    expect with_token("first", first).get("/plans").status() == 401
    expect with_token("second", second).get("/plans").status() == 200
  })
}

test "the first admin isn't given a token, since that couldn't end ADMIN_TOKEN" {
  with_server(() => {
    expect admin().post("/accounts/1/token", "").status() == 409
    expect admin().get("/plans").status() == 200
  })
}

test "an admin adds plans, each with its own name and a price in range" {
  with_server(() => {
    manager = add_staff("account_manager")
    expect add_plan("Basic", 36_600).status() == 201
    expect add_plan("Basic", 100).status() == 409
    expect add_plan("Refund", -1).status() == 400
    expect manager.post("/plans", `{"name":"Free","price_cents":0}`).status() == 403
    expect manager.get("/plans").json_at("items") == `[{"id":1,"name":"Basic","price_cents":36600}]`
  })
}

test "a customer's account belongs to one customer, and sees only that" {
  with_server(() => {
    manager = add_staff("account_manager")
    _ = add_customer(manager, "Acme")
    bo = add_account("bo", "customer", add_customer(manager, "Bolt"))
    expect bo.get("/customers").json_at("items") == `[{"id":2,"name":"Bolt"}]`
    expect manager.get("/customers").int_at("items.size") == 2
    expect bo.post("/customers", `{"name":"Mine"}`).status() == 403

    for body in [
      `{"name":"x","role":"customer"}`,
      `{"name":"x","role":"customer","customer_id":9}`,
      `{"name":"x","role":"billing","customer_id":1}`,
    ] {
      expect admin().post("/accounts", body).status() == 400
    }
  })
}

test "a customer sees its own contracts, and staff see them all" {
  with_server(() => {
    office = open_office()
    (own, other) = (
      office.sign(contract_from("2027-03-01")),
      office.sign(contract_from("2027-03-01", add_customer(office.manager, "Bolt"))),
    )
    expect office.acme.get("/contracts/{own}").int_at("minimum_users") == 10
    expect office.acme.get("/contracts/{other}").status() == 404
    expect office.acme.get("/contracts").int_at("items.size") == 1
    expect office.acme.get("/contracts?customer_id=2").int_at("items.size") == 0
    expect office.finance.get("/contracts").int_at("items.size") == 2
    expect office.finance.get("/contracts?customer_id=2").int_at("items.0.id") == other
  })
}

test "an account manager drafts a change, and billing staff decide it once" {
  with_server(() => {
    office = open_office()
    (contract, body) = (office.sign(contract_from("2027-03-01")), users_from("2027-06-01", 25))
    for other in [office.acme, office.billing, office.finance, admin()] {
      expect other.post("/contracts/{contract}/changes", body).status() == 403
    }

    (first, second) = (office.draft(contract, body), office.draft(contract, body))
    for other in [office.acme, office.manager, office.finance, admin()] {
      expect other.post("/changes/{first}/approve", "").status() == 403
      expect other.post("/changes/{first}/reject", "").status() == 403
      expect other.post("/contracts/{contract}/bill", "").status() == 403
    }

    expect office.decide(first, "approve").text_at("status") == "approved"
    expect office.billing.get("/changes?status=draft").int_at("items.0.id") == second
    expect office.decide(second, "reject").text_at("status") == "rejected"
    expect office.decide(first, "reject").status() == 409
    expect office.decide(second, "approve").status() == 409
    expect office.decide(99, "approve").status() == 404
    expect office.acme.get("/changes/{first}").text_at("status") == "approved"
  })
}

test "when a draft is approved and rejected at once, only one of those stands" {
  with_server(() => {
    office = open_office()
    change = office.draft(office.sign(contract_from("2027-03-01")), users_from("2027-06-01", 25))
    replies = tasks.map_index(2, at => office.decide(change, ["approve", "reject"][at]))
    expect replies.map(reply => Int(reply.status())).sorted() == [200, 409]
    expect replies.any(reply => reply.body == office.acme.get("/changes/{change}").body)
  })
}

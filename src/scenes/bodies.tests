// The bodies that scenes send. They have no limits, so that a scene can send what's refused. A
// field that's none is left out.
import json { Json }

// The ids of the plans, in the order that an office adds them.
pub const basic = 1
pub const pro = 2

pub data Quote { plan_id: Int, price_cents: Int?, rise_bp: Int? }
pub Quote is Json

pub fn quote(plan_id: Int, price_cents: Int?, rise_bp: Int? = none) -> Quote {
  Quote { plan_id, price_cents, rise_bp }
}

data ContractBody is Json {
  customer_id: Int,
  starts_on: Text,
  plan_id: Int,
  users: Int,
  minimum_users: Int,
  prices: List<Quote>?,
}

pub fn contract_from(
  starts_on: Str,
  customer_id: Int = 1,
  plan_id: Int = basic,
  users: Int = 20,
  minimum: Int = 10,
  prices: List<Quote>? = none,
) -> Text {
  json.encode(ContractBody {
    customer_id,
    starts_on,
    plan_id,
    users,
    minimum_users: minimum,
    prices,
  })
}

data ChangeBody is Json {
  effective_on: Text,
  plan_id: Int?,
  users: Int?,
  prices: List<Quote>?,
  cancel: Bool?,
  earlier_start: Bool?,
}

pub fn change_from(
  on: Str,
  plan_id: Int? = none,
  users: Int? = none,
  prices: List<Quote>? = none,
  cancel: Bool? = none,
  earlier_start: Bool? = none,
) -> Text {
  json.encode(ChangeBody { effective_on: on, plan_id, users, prices, cancel, earlier_start })
}

pub fn users_from(on: Str, users: Int) -> Text { change_from(on, users: users) }
pub fn plan_from(on: Str, plan_id: Int) -> Text { change_from(on, plan_id: plan_id) }
pub fn prices_from(on: Str, prices: List<Quote>) -> Text { change_from(on, prices: prices) }
pub fn cancel_from(on: Str) -> Text { change_from(on, cancel: true) }

pub fn earlier_start(
  on: Str,
  users: Int,
  plan_id: Int? = none,
  prices: List<Quote>? = none,
) -> Text {
  change_from(on, plan_id, users, prices, earlier_start: true)
}

// A rise, a switch, a reduction and an earlier start, for a contract that starts on 2027-03-01.
pub fn four_changes() -> List<Text> {
  [
    users_from("2027-05-01", 30),
    plan_from("2027-08-01", pro),
    users_from("2027-11-01", 11),
    earlier_start("2027-02-01", 20),
  ]
}

// Adds a field that the functions above can't write. `path` is as in "prices.0.extra".
pub fn with_field(body: Str, path: Str, value: json.Tree) -> Text {
  var tree = json.Tree.read_json(body) else panic("a body is JSON")
  if not tree.put_at(path.split('.').list(), value) { panic("the path is in the body") }
  tree.json()
}

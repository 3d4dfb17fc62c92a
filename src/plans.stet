// The price list. A plan's price is for one user for a year, and never changes.
import error
import json { Json }
import sql { Row }
import server/db { Page, Tx }
import server/http { Created, SignedIn, Staff }
import server/row_ids { Id }
import server/verbs { Verbs }
import ./access { Plans }
import ./accounts { Name }
import ./inputs { NoQuery, Only, Paging }
import ./prices { Agreed, AgreedList, ListedPlan }
import ./proration { Price }

pub fn add_routes(edit router: http.Router<Text>) {
  router.change("POST /plans", add_plan)
  router.read("GET /plans", list_plans)
}

data NewPlan is Json { name: Name, price_cents: Price }
data Listing is Json, Row { id: Id<Plans>, name: Text, price_cents: Price }

fn add_plan(admin: Staff<Text>, edit tx: Tx, new: NewPlan, _: NoQuery) -> Created<Listing> {
  added = tx.execute_one<Listing>("""
    insert into {access.plans_for_admin(admin)} (name, price_cents)
    values ({new.name}, {new.price_cents})
    on conflict (name) do nothing returning *
    """)
  Created(added else fail error.conflict("a plan has that name", code: "name_taken"))
}

fn list_plans(_: SignedIn<Text>, paging: Paging, _: Only<Paging>) -> Page<Listing> {
  db.page<Listing>(access.plans(), "id", paging.page())
}

pub fn page(edit tx: Tx, wanted: db.PageRequest) -> Page<ListedPlan> {
  rows: sql.Rows<ListedPlan> = "select id, price_cents as list_price from {access.plans()}"
  tx.page<ListedPlan>(rows, "id", wanted)
}

pub type PlansById = Map<Int, ListedPlan>

// Loads the plans that some stored rows name. A row that has no plan gives none for its id.
pub fn stored(edit tx: Tx, ids: [Int?]) -> PlansById {
  named = Set.of(ids.filter_map(id => id))
  if named.is_empty() { return Map() }
  found = tx.all<ListedPlan>(
    "select id, price_cents as list_price from {access.plans()} where id = any({named})"
  )
  Map.of(found, plan => (plan.id, plan))
}

// Finds the plan that a request's `plan_id` names, or fails with 400.
pub fn requested(edit tx: Tx, id: Int) -> ListedPlan {
  plan =
    tx.one<ListedPlan>("select id, price_cents as list_price from {access.plans()} where id = {id}")
  error.check_field("plan_id", plan, "isn't a plan")
}

pub fn requested_if_any(edit tx: Tx, id: Int?) -> ListedPlan? { requested(edit tx, try id) }

// Returns a request's `prices` in order of plan, or fails with 400.
pub fn requested_prices(edit tx: Tx, given: [Agreed]) -> AgreedList {
  if given.is_empty() { return [] }
  agreed = AgreedList.of(given.sorted_by(each => each.plan_id))
    else fail error.bad_request("prices names a plan twice")
  ids = agreed.map(each => each.plan_id)
  known = tx.all<Int>("select id from {access.plans()} where id = any({ids})")
  if known.size < ids.size {
    fail error.bad_request("prices has a plan_id that isn't a plan")
  }

  agreed
}

// A customer's subscription, as it was signed. It renews each year, and only changes alter it.
import error
import json { Json }
import sql { Row }
import time { Date, epoch_day }
import server/db { Page, Tx }
import server/http { Created }
import server/row
import server/verbs { Verbs }
import ./access { AccountManager, Viewer }
import ./history { Change, History }
import ./inputs { NoQuery, Only, Paging }
import ./plans { PlansById }
import ./prices { Agreed, AgreedList }
import ./proration { Users }
import ./terms { Day, Term }

pub fn add_routes(edit router: http.Router<Text>) {
  router.change("POST /contracts", add_contract)
  router.query("GET /contracts", list_contracts)
  router.query("GET /contracts/:id", show_contract)
}

pub data Contract {
  id: Int,
  customer_id: Int,
  starts_on: Date,
  plan_id: Int,
  users: Users,
  minimum_users: Users,
  prices: json.AsText<AgreedList>,
  billed_until: Date?,  // The first renewal that hasn't been billed, or none if nothing has.
}

pub Contract is Json { writes_null = true }
pub Contract is Row

data NewContract is Json {
  customer_id: Int,
  starts_on: Day,
  plan_id: Int,
  users: Users,
  minimum_users: Users,
  prices: List<Agreed>? = none,
}

// A new contract needs no approval and its first term can be billed at once, so a mistyped year
// would be invoiced for good.
const max_days_to_start = 730

fn add_contract(
  manager: AccountManager,
  edit tx: Tx,
  new: NewContract,
  _: NoQuery,
) -> Created<Contract> {
  if time.days_between(today(), new.starts_on) > max_days_to_start {
    fail error.with_field(
      error.bad_request("is more than {max_days_to_start} days after today"),
      "starts_on",
    )
  }

  if new.users < new.minimum_users { fail error.bad_request("users is below minimum_users") }
  plan = plans.requested(edit tx, new.plan_id)
  agreed = json.AsText(plans.requested_prices(edit tx, new.prices else []))
  customer = tx.one<Int>("select id from {manager.customers()} where id = {new.customer_id}")
  customer_id = error.check_field("customer_id", customer, "isn't a customer")

  Created(row.required(tx.execute_one<Contract>("""
    insert into {manager.contracts()} (customer_id, starts_on, plan_id, users, minimum_users, prices)
    values ({customer_id}, {new.starts_on}, {plan.id}, {new.users}, {new.minimum_users}, {agreed})
    returning *
    """)))
}

data Filter is http.Query { customer_id: Int? = none }

fn list_contracts(
  viewer: Viewer,
  edit tx: Tx,
  filter: Filter,
  paging: Paging,
  _: Only<Filter, Paging>,
) -> Page<Contract> {
  var rows = viewer.contracts()
  if filter.customer_id is some(id) { rows = rows.where("customer_id = {id}") }
  tx.page<Contract>(rows, "id", paging.page())
}

fn show_contract(viewer: Viewer, edit tx: Tx, id: Int, _: NoQuery) -> Contract {
  find(viewer, edit tx, id)
}

// Another customer's contract gets 404, as if it didn't exist.
pub fn find(viewer: Viewer, edit tx: Tx, id: Int) -> Contract {
  error.found(tx.find<Contract>(viewer.contracts(), id))
}

pub fn Contract.history(self, stored: PlansById, take changes: List<Change>) -> History {
  History {
    starts_on: @starts_on,
    signed_plan: stored[@plan_id],
    signed_users: @users,
    signed_prices: @prices.value,
    minimum: @minimum_users,
    changes,
  }
}

pub fn Contract.last_billed_term(self) -> Term? {
  Term.containing(@starts_on, terms.day_before(try @billed_until))
}

// An invoice covers each term that has begun, and the first even if it hasn't. It also covers any
// that's been billed already, in case this server's clock is behind another's.
pub fn Contract.last_billable_term(self, today: Date) -> Term {
  claim result.is_of(@starts_on)
  claim @starts_on < result.renews_on and today < result.renews_on
  claim if @billed_until is some(renewal) { renewal <= result.renews_on }

  // It never bills a renewal early.
  claim result.starts_on <= today
    or result.starts_on <= @starts_on
    or @billed_until is some(renewal) and result.starts_on < renewal

  last_billed = if @billed_until is some(renewal) { terms.day_before(renewal) } else { @starts_on }
  Term.containing(@starts_on, max(max(today, @starts_on), last_billed))
}

pub fn today() -> Date { time.date(Clock.now()) }

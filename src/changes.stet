// Account managers draft changes to a contract, and billing staff approve or reject them.
import error
import format { Flat }
import json { Json }
import sql { Row }
import time { Date }
import server/db { Page, Tx }
import server/http { Created }
import server/row
import server/verbs { Verbs }
import ./access { AccountManager, Biller, Viewer }
import ./contracts { Contract }
import ./history { Change, History }
import ./inputs { NoBody, NoQuery, Only, Paging }
import ./plans { PlansById }
import ./prices { Agreed, AgreedList }
import ./proration { Users }
import ./terms { Day }

pub fn add_routes(edit router: http.Router<Text>) {
  router.change("POST /contracts/:id/changes", draft)
  router.change("POST /changes/:id/reject", reject)
  router.query("GET /changes", list_changes)
  router.query("GET /changes/:id", show_change)
}

// It's added by itself, so that main can give it more time than the others.
pub fn add_approval_route(edit router: http.Router<Text>) {
  router.change("POST /changes/:id/approve", approve)
}

pub type Status = draft | rejected | approved | billed
pub Status is Json
pub Status is Row

// What a change asks for, as it's stored and shown.
pub data Content {
  effective_on: Date,
  plan_id: Int?,
  users: Users?,
  prices: json.AsText<AgreedList>,
  cancel: Bool,
}

pub Content is Json { writes_null = true }
pub Content is Row

pub fn Content.change(self, stored: PlansById) -> Change {
  if @cancel { return Change.cancellation(@effective_on) }
  plan = @plan_id.map(id => stored[id])
  Change { on: @effective_on, plan, users: @users, prices: @prices.value }
}

pub data SavedChange {
  id: Int,
  contract_id: Int,
  content: Flat<Content>,
  status: Status,
  drafted_by: Int,
  decided_by: Int?,
  decided_at: Moment?,
  invoice_id: Int?,  // Even a billed change has none if there was no difference to invoice.
}

pub SavedChange is Json { writes_null = true }
pub SavedChange is Row

// A date before the contract's start needs `earlier_start`, so that a mistyped year isn't billed.
pub data Proposal is Json {
  effective_on: Day,
  plan_id: Int? = none,
  users: Users? = none,
  prices: List<Agreed>? = none,
  cancel: Bool = false,
  earlier_start: Bool = false,
}

// Returns the change that's proposed, or fails with 400.
pub fn Proposal.checked(self, edit tx: Tx, contract: Contract) -> Change {
  if @cancel and @effective_on < contract.starts_on {
    fail error.bad_request("a cancellation can't be dated before the contract starts")
  }

  if @earlier_start != (@effective_on < contract.starts_on) {
    fail error.bad_request(
      "set earlier_start if and only if the date is before the contract starts"
    )
  }

  if @users is none and @earlier_start { fail error.bad_request("an earlier start needs users") }
  agreed = plans.requested_prices(edit tx, @prices else [])
  sets_nothing = @users is none and @plan_id is none and agreed.is_empty()
  if @cancel {
    if not sets_nothing {
      fail error.bad_request("a cancellation has no plan_id, users or prices")
    }

    return Change.cancellation(@effective_on)
  }

  if sets_nothing { fail error.bad_request("give a plan_id, users or prices") }

  Change {
    on: @effective_on,
    plan: plans.requested_if_any(edit tx, @plan_id),
    users: @users,
    prices: agreed,
  }
}

fn draft(
  manager: AccountManager,
  edit tx: Tx,
  id: Int,
  new: Proposal,
  _: NoQuery,
) -> Created<SavedChange> {
  change = new.checked(edit tx, contracts.find(manager.viewer(), edit tx, id))

  // A history counts a cancellation as 0 users, but it's stored and shown with null.
  users: Users? = if change.is_cancellation { none } else { change.users }
  Created(row.required(tx.execute_one<SavedChange>("""
    insert into {manager.drafts()} (
      contract_id, effective_on, plan_id, users, prices, cancel, status, drafted_by)
    values (
      {id}, {change.on}, {change.plan?.id}, {users}, {json.AsText(change.prices)},
      {change.is_cancellation}, {Status.draft}, {manager.id})
    returning *
    """)))
}

fn approve(biller: Biller, edit tx: Tx, id: Int, _: NoQuery, _: NoBody) -> SavedChange {
  // A cancellation is only approved if it stands.
  claim if succeeds and result.content.value.cancel {
    last History.find_comeback(_, on) returned none and on == result.content.value.effective_on
  }

  change = decide(biller, edit tx, id, :approved)
  if change.content.value.cancel { refuse_unless_it_stands(biller.viewer(), edit tx, change) }
  change
}

// It's already among the approved changes here, and failing takes that back.
fn refuse_unless_it_stands(viewer: Viewer, edit tx: Tx, cancellation: SavedChange) {
  all = approved(viewer, edit tx, contracts.find(viewer, edit tx, cancellation.contract_id))
  comeback = all.history.find_comeback(cancellation.content.value.effective_on) else return
  (id, on) = (all.id_of(comeback), spelled(comeback.on))
  fail error.conflict(
    "change {id} sets the users from {on}, so cancel from that day first",
    code: "would_not_cancel",
  )
}

// An error's message takes numbers, but not a Date or other text.
fn spelled(date: Date) -> error.Sentence {
  "{date.year}-{date.month / 10}{date.month % 10}-{date.day / 10}{date.day % 10}"
}

fn reject(biller: Biller, edit tx: Tx, id: Int, _: NoQuery, _: NoBody) -> SavedChange {
  decide(biller, edit tx, id, :rejected)
}

fn decide(biller: Biller, edit tx: Tx, id: Int, decision: Status) -> SavedChange {
  change = error.found(tx.find_for_update<SavedChange>(biller.changes(), id))
  if change.status != :draft { fail already_decided() }
  row.required(tx.execute_one<SavedChange>("""
    update {biller.changes()} set status = {decision}, decided_by = {biller.id}, decided_at = now()
    where id = {id} returning *
    """))
}

pub fn already_decided() -> error.Error {
  error.conflict("the change has already been decided", code: "already_decided")
}

data Filter is http.Query { contract_id: Int? = none, status: Status? = none }

fn list_changes(
  viewer: Viewer,
  edit tx: Tx,
  filter: Filter,
  paging: Paging,
  _: Only<Filter, Paging>,
) -> Page<SavedChange> {
  var rows = viewer.changes()
  if filter.contract_id is some(id) { rows = rows.where("contract_id = {id}") }
  if filter.status is some(status) { rows = rows.where("status = {status}") }
  tx.page<SavedChange>(rows, "id", paging.page())
}

fn show_change(viewer: Viewer, edit tx: Tx, id: Int, _: NoQuery) -> SavedChange {
  find(viewer, edit tx, id)
}

pub fn find(viewer: Viewer, edit tx: Tx, id: Int) -> SavedChange {
  error.found(tx.find<SavedChange>(viewer.changes(), id))
}

// ## The changes that count

// Its status is `approved` or `billed`.
pub data ApprovedChange { id: Int, status: Status, change: Change }

// A contract's approved changes, in the order that they were drafted, and the history that they
// make.
pub data Approved { changes: List<ApprovedChange>, history: History }

// If the same change was approved more than once, it's the last draft that stands.
fn Approved.id_of(self, change: Change) -> Int {
  @changes.last_where(each => each.change == change)?.id else panic("it's one of the changes")
}

// The history if one more change were approved. It comes last, unless it's already been drafted.
pub fn Approved.history_with(self, take change: Change, draft_id: Int?) -> History {
  var all = @changes.map(each => each.change)
  drafted_before = if draft_id is some(id) {
    @changes.count(each => each.id < id)
  } else {
    all.size
  }

  all.insert(drafted_before, change)
  History { ..@history, changes: all }
}

// A history can have thousands of changes, so it doesn't read their other columns.
data ApprovedRow is Row { id: Int, status: Status, content: Content }

pub fn approved(viewer: Viewer, edit tx: Tx, contract: Contract) -> Approved {
  rows = tx.all<ApprovedRow>("""
    select id, status, effective_on, plan_id, users, prices, cancel from {viewer.changes()}
    where contract_id = {contract.id} and status in ('approved', 'billed') order by id
    """)
  stored = plans.stored(edit tx, rows.map(each => each.content.plan_id) + [some(contract.plan_id)])
  all = rows.map(each => ApprovedChange {
    id: each.id,
    status: each.status,
    change: each.content.change(stored),
  })

  history = contract.history(stored, all.map(each => each.change))
  Approved { changes: all, history }
}

// What a contract costs, and what it would cost with one more change. Nothing here is saved.
import json { Json }
import time { Date }
import server/db { Db, Page, Tx }
import server/http
import server/verbs { Verbs }
import ./access { Viewer }
import ./billing { Line }
import ./books
import ./changes { Proposal }
import ./contracts { Contract }
import ./history { Change, History }
import ./inputs { NoQuery, Only, Paging }
import ./plans
import ./proration { Price, Users }
import ./terms { Day, Term }

pub fn add_routes(edit router: http.Router<Text>) {
  claim never uses Db.write

  router.query("GET /contracts/:id/history", show_history)
  router.query("GET /contracts/:id/prices", list_prices)
  router.query("POST /contracts/:id/preview", preview_proposal)
  router.query("GET /changes/:id/preview", preview_draft)
}

data Period is Json {
  first_day: Date,
  last_day: Date,
  plan_id: Int,
  price_cents: Price,
  users: Users,
}

data TermView is Json {
  starts_on: Date,
  renews_on: Date,
  minimum_users: Users,
  cost_cents: Int,
  periods: List<Period>,
}

data HistoryView { ends_on: Date?, terms: List<TermView> }
HistoryView is Json { writes_null = true }

fn show_history(viewer: Viewer, edit tx: Tx, id: Int, _: NoQuery) -> HistoryView {
  contract = contracts.find(viewer, edit tx, id)
  history = changes.approved(viewer, edit tx, contract).history
  last = contract.last_billable_term(contracts.today())
  HistoryView { ends_on: history.ends_on(), terms: terms_of(history, last, []) }
}

// This goes one term past `last`, to show what happens at the next renewal, and adds the terms of
// `days`, which are in order. It skips the years between, since any customer may ask about 2199.
fn terms_of(history: History, last: Term, days: [Date]) -> List<TermView> {
  var shown = history.terms_through(history.term_on(last.renews_on))
  for day in days {
    invariant every term in shown { term.is_of(history.starts_on) }

    shown.push_unique(history.term_on(day))
  }

  shown.map(term => {
    spans = proration.spans_of(history.daily(term), term.length())
    TermView {
      starts_on: term.starts_on,
      renews_on: term.renews_on,
      minimum_users: history.minimum_in(term),
      cost_cents: spans.sum(span => span.cents(term.length())),
      periods: spans.map(span => Period {
        first_day: term.date_at(span.from),
        last_day: term.date_at(span.until - 1),
        plan_id: span.seats.plan.id,
        price_cents: span.seats.plan.price,
        users: span.seats.users,
      }),
    }
  })
}

data When is http.Query { on: Day? = none }
data PlanPrice is Json { plan_id: Int, list_cents: Price, price_cents: Price }

fn list_prices(
  viewer: Viewer,
  edit tx: Tx,
  id: Int,
  when: When,
  paging: Paging,
  _: Only<When, Paging>,
) -> Page<PlanPrice> {
  contract = contracts.find(viewer, edit tx, id)
  history = changes.approved(viewer, edit tx, contract).history
  day: Date = when.on else contracts.today()
  term = history.term_on(day)
  page = plans.page(edit tx, paging.page())
  items = page.items.map(plan => PlanPrice {
    plan_id: plan.id,
    list_cents: plan.list_price,
    price_cents: history.price_on(plan, term, day),
  })

  Page { items, next: page.next }
}

// The lines are the invoice that billing would issue today, so they include anything else that's
// due. `change_cents` is the part of their total that this change makes.
data Preview {
  change_cents: Int,
  waits_until: Date?,
  ends_on: Date?,
  total_cents: Int,
  lines: List<Line>,
  terms: List<TermView>,
}

Preview is Json { writes_null = true }

fn preview_proposal(
  viewer: Viewer,
  edit tx: Tx,
  id: Int,
  proposal: Proposal,
  _: NoQuery,
) -> Preview {
  contract = contracts.find(viewer, edit tx, id)
  change = proposal.checked(edit tx, contract)
  preview(viewer, edit tx, contract, change, draft_id: none)
}

fn preview_draft(viewer: Viewer, edit tx: Tx, id: Int, _: NoQuery) -> Preview {
  draft = changes.find(viewer, edit tx, id)
  if draft.status != :draft { fail changes.already_decided() }
  contract = contracts.find(viewer, edit tx, draft.contract_id)
  content = draft.content.value
  change = content.change(plans.stored(edit tx, [content.plan_id]))
  preview(viewer, edit tx, contract, change, draft_id: id)
}

fn preview(
  viewer: Viewer,
  edit tx: Tx,
  contract: Contract,
  change: Change,
  draft_id: Int?,
) -> Preview {
  current = books.load(viewer, edit tx, contract)
  after = current.approved.history_with(change, draft_id)
  lines = current.due_with(after)
  total_cents = billing.total(lines)
  waits_until = after.waits_until(change)
  Preview {
    change_cents: total_cents - billing.total(current.due()),
    waits_until,
    ends_on: after.ends_on(),
    total_cents,
    lines,
    terms: terms_of(after, current.last, [change.on, waits_until else change.on]),
  }
}

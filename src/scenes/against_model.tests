// Sends generated steps through the routes, and compares each reply with the plain model.
import json
import time { Date }
import server/scenarios { Reply, TestClient, day, move_clock }
import server/test_db
import ../billing
import ../changes
import ../finance_list { Pending }
import ../history { Change }
import ../main { with_server }
import ../model { Place, Request, Signed, TermIndex }
import ./steps { Office, ShownTerm, add_people, add_plan }

with main

type Which = Int where 0 <= it <= 1

// A change is chosen by its place among the contract's, newest first. The clock may go back, as
// another server's can be behind.
type Action =
  | draft(Request)
  | draft_and_approve(Request)
  | approve(u8)
  | reject(u8)
  | preview(Request)
  | bill
  | set_clock(TermIndex, Place)

type Actions = List<(Which, Action)> where it.size <= 24

data KnownChange { id: Int, change: Change, status: changes.Status }

// What the test expects the server to know of a contract, and the lines that it's been sent.
data Known {
  id: Int,
  signed: Signed,
  changes: List<KnownChange> = [],
  billed_term: Int? = none,
  issued: List<billing.Issued> = [],
}

fn Known.lines(self) -> List<billing.Line> { @issued.map(each => each.line) }

fn Known.agreed(self) -> List<Change> {
  @changes.filter(each => each.status is :approved | :billed).map(each => each.change)
}

fn Known.last_term(self, today: Date) -> Int { max(@signed.term_on(today), @billed_term else 0) }

fn Known.billed_until(self) -> Date? { @billed_term.map(term => @signed.term_start(term + 1)) }

fn Known.is_billed_to_its_end(self) -> Bool {
  @billed_until() is some(until) and @signed.ends_on(@agreed()) is some(end) and until >= end
}

fn Known.due(self, changes: [Change], today: Date) -> Int {
  @signed.owed(changes, @last_term(today)).cents - @lines().sum(line => line.amount_cents)
}

fn Known.waits_until(self, changes: [Change], change: Change) -> Date? {
  users = try change.users
  term = @signed.term_on(change.on)
  (owed, renewal) = (@signed.owed(changes, term + 1), @signed.term_start(term + 1))
  if users < owed.minimums[term] and users == owed.users_on(renewal) { renewal } else { none }
}

fn Office.sign_as(self, signed: Signed, customer_id: Int) -> Known {
  body = json.object()
    .int("customer_id", customer_id)
    .text("starts_on", "{signed.term_start(0)}")
    .int("plan_id", model.plans[signed.plan].id)
    .int("users", signed.users)
    .int("minimum_users", signed.minimum())
    .put("prices", model.agreed(signed.offers))
  Known { id: @sign(body.finish()), signed }
}

// Sends a change to one of a contract's routes. It returns none if the change is rightly refused.
fn Known.propose(self, client: TestClient, route: Str, request: Request) -> Reply? {
  change = @signed.change(request)
  body = json.object()
    .text("effective_on", "{change.on}")
    .put("plan_id", change.plan?.id)
    .put("users", request.users)
    .put("prices", change.prices)
    .put("cancel", request.cancels())
    .put("earlier_start", request.term < 0)
  reply = client.post("/contracts/{@id}/{route}", body.finish())
  is_refused = request.users is none
    and (request.plan is none and change.prices.is_empty() and not request.cancels()
      or request.term < 0)
  expect (reply.status() == 400) == is_refused
  if is_refused { none } else { reply }
}

// Returns whether a draft was made.
fn Known.draft(edit self, office: Office, request: Request) -> Bool {
  reply = @propose(office.manager, "changes", request) else return false
  change = @signed.change(request)
  @changes.push(KnownChange { id: reply.int_at("id"), change, status: :draft })
  true
}

// The latest-dated approved change of users that nothing has corrected, and that would undo this
// draft or bring the customer back, if it's a cancellation.
fn Known.would_undo(self, draft: KnownChange) -> KnownChange? {
  if not draft.change.is_cancellation { return none }
  of_users = @changes.filter(each => {
    each.change.users is not none and (each.status is :approved | :billed or each.id == draft.id)
  })

  undoing = of_users.filter(each => {
    is_corrected = of_users.any(other => other.change.on == each.change.on and other.id > each.id)
    not each.change.is_cancellation and not is_corrected and each.change.on >= draft.change.on
  })

  undoing.sorted_by(each => each.change.on).pop()
}

fn Known.decide(edit self, office: Office, choice: u8, decision: changes.Status) {
  if @changes.is_empty() { return }
  at = @changes.size - 1 - choice % @changes.size
  chosen = @changes[at]
  if chosen.status == :draft and decision == :approved and @would_undo(chosen) is some(other) {
    return office.expect_not_to_cancel(chosen.id, other.id, "{other.change.on}")
  }

  reply = office.decide(chosen.id, if decision == :approved { "approve" } else { "reject" })
  expect reply.status() == if chosen.status == :draft { 200 } else { 409 }
  if chosen.status != :draft { return }
  @changes[at].status = decision

  // Whatever the rule for refusing is, a customer whose cancellation has just been approved is gone
  // by the next renewal.
  if decision == :approved and chosen.change.is_cancellation {
    renewal = @signed.term_start(@signed.term_on(chosen.change.on) + 1)
    expect Date.read(office.ends_on(@id)) is some(ends_on) and ends_on <= renewal
  }
}

// The reply has to show the history of these changes through the term `next`, and in those of
// `also`.
fn Known.expect_terms(self, reply: Reply, changes: [Change], next: Int, also: [Int]) {
  expect reply.json_at("ends_on") == json.encode(@signed.ends_on(changes))

  var indexes = List<Int>()
  for index in min(changes.map(change => @signed.term_on(change.on)).min() else 0, 0)..=next {
    indexes.push(index)
  }

  for index in also { indexes.push_unique(index) }
  terms = json.decode<List<ShownTerm>>(reply.json_at("terms"))
  expect terms.map(term => (term.starts_on, term.renews_on))
    == indexes.map(index => (@signed.term_start(index), @signed.term_start(index + 1)))

  for at, term in terms {
    (before, owed) = (@signed.owed(changes, indexes[at] - 1), @signed.owed(changes, indexes[at]))
    var seats = before.seats
    for period in term.periods {
      for date in period.first_day.through(period.last_day) {
        seats.get_or_insert((date, period.plan_id, period.price_cents), 0) += period.users
      }
    }

    expect seats == owed.seats and before.cents + term.cost_cents == owed.cents
    expect term.minimum_users == owed.minimums[indexes[at]]
  }
}

fn Known.preview(self, office: Office, request: Request, today: Date) {
  before = test_db.read_rows()
  reply = @propose(office.finance, "preview", request) else return
  expect test_db.read_rows() == before

  change = @signed.change(request)
  after = @agreed() + [change]
  lines = json.decode<List<billing.Line>>(reply.json_at("lines"))
  expect model.seats_invoiced(@lines() + lines) == @signed.owed(after, @last_term(today)).seats
  expect model.credits_go_to_the_first_lines(@issued, lines)
  expect reply.int_at("total_cents") == @due(after, today)
  expect reply.int_at("change_cents") == @due(after, today) - @due(@agreed(), today)
  expect reply.json_at("waits_until") == json.encode(@waits_until(after, change))

  // It shows the next renewal, and the change itself however late that takes effect.
  takes_effect = @signed.term_on(@waits_until(after, change) else change.on)
  @expect_terms(reply, after, @last_term(today) + 1, [request.term, takes_effect])
}

fn Known.bill(edit self, office: Office, today: Date) {
  (agreed, last) = (@agreed(), @last_term(today))
  owed = @signed.owed(agreed, last)
  reply = office.bill(@id)
  expect (reply.json_at("invoice") == "null") == (model.seats_invoiced(@lines()) == owed.seats)
  if reply.json_at("invoice") != "null" {
    lines = json.decode<List<billing.Line>>(reply.json_at("invoice.lines"))
    expect model.credits_go_to_the_first_lines(@issued, lines)
    for at, line in lines {
      @issued.push(billing.Issued { id: reply.int_at("invoice.lines.{at}.id"), line })
    }
  }

  expect model.seats_invoiced(@lines()) == owed.seats and office.total(@id) == owed.cents
  shown = office.finance.get("/contracts/{@id}/history")
  @expect_terms(shown, agreed, last + 1, [])

  // Whatever the rule for `ends_on` is, nothing is left invoiced from the day that it shows.
  if json.decode<Date?>(shown.json_at("ends_on")) is some(ends_on) {
    expect model.seats_invoiced(@lines()).all((key, _) => key.0 < ends_on)
  }

  billed_ids = @changes
    .filter(each => {
      takes_effect = @waits_until(agreed, each.change) else each.change.on
      each.status == :approved and @signed.term_on(takes_effect) <= last
    })
    .map(each => each.id)
  expect reply.json_at("billed_change_ids") == json.encode(billed_ids)
  for edit each in @changes {
    if billed_ids.has(each.id) { each.status = :billed }
  }

  @billed_term = last
}

data Listed is json.Json { id: Int, status: changes.Status }
data Reported is json.Json { contract_id: Int, due_cents: Int, changes: List<Pending> }

fn Known.is_listed(self, known: KnownChange) -> Bool {
  if known.status != :billed { return known.status == :approved }
  renewal = @waits_until(@agreed(), known.change) else return false
  @billed_until() is some(until) and renewal >= until
}

fn Known.entry(self, today: Date) -> Reported {
  Reported {
    contract_id: @id,
    due_cents: @due(@agreed(), today),
    changes: @changes.filter(each => @is_listed(each)).map(each => Pending {
      id: each.id,
      effective_on: each.change.on,
      waits_until: @waits_until(@agreed(), each.change),
    }),
  }
}

fn Office.expect_to_agree(self, all: [Known], today: Date) {
  listed =
    all.flat_map(known => known.changes).map(each => Listed { id: each.id, status: each.status })
  expect json.decode<List<Listed>>(@finance.get("/changes").json_at("items"))
    == listed.sorted_by(each => each.id)

  var changed = List<Reported>(), renewed = List<Reported>()
  for known in all {
    entry = known.entry(today)
    is_new_term = known.billed_term != known.last_term(today)
    is_renewal_listed = is_new_term and not known.is_billed_to_its_end()
    if not entry.changes.is_empty() { changed.push(entry) }
    if is_renewal_listed { renewed.push(entry) }

    // Whatever the reports' rules are, nothing may be owed on a contract that's in neither.
    owed = known.signed.owed(known.agreed(), known.last_term(today)).seats
    if entry.changes.is_empty() and not is_renewal_listed {
      expect model.seats_invoiced(known.lines()) == owed
    }

    // Nor may one that's off the renewals have users in a term that hasn't been billed.
    if not is_renewal_listed {
      expect known.billed_until() is some(until) and owed.all((key, _) => key.0 < until)
    }

    // Nor may one that's off finance's list fall below its minimum at the next renewal.
    if entry.changes.is_empty() and known.billed_term is some(term) {
      minimums = known.signed.owed(known.agreed(), term + 1).minimums
      expect minimums[term + 1] == minimums[term]
    }
  }

  for (name, entries) in [("unbilled-changes", changed), ("unbilled-terms", renewed)] {
    expect json.decode<List<Reported>>(@finance.get("/reports/{name}").json_at("items")) == entries
  }
}

fn expect_model_to_agree(signed: [Signed], actions: [(Which, Action)]) {
  with_server(() => {
    for plan in model.plans { _ = add_plan("Plan {plan.id}", plan.list_price) }
    office = add_people()
    var all = signed.map(each => office.sign_as(each, 1))
    var today = model.date("2027-03-01")
    for (which, action) in actions {
      edit known = all[which]
      match action {
        :draft(request) => _ = known.draft(office, request)
        :draft_and_approve(request) => if known.draft(office, request) {
          known.decide(office, 0, :approved)
        }
        :approve(choice) => known.decide(office, choice, :approved)
        :reject(choice) => known.decide(office, choice, :rejected)
        :preview(request) => known.preview(office, request, today)
        :bill => known.bill(office, today)
        :set_clock(term, place) => {
          next = known.signed.day(term, place)
          move_clock(day * time.days_between(today, next))
          today = next
        }
      }

      office.expect_to_agree(all, today)
    }
  })
}

test "the server's invoices, previews and reports agree with the model" (
  first: Signed,
  second: Signed,
  actions: Actions,
) {
  set_time_limit(5m)
  expect_model_to_agree([first, second], actions + [(0, :bill), (1, :bill)])
}

// A change of users in one of the first two terms. It's a cancellation if it has none.
type EarlyTerm = Int where 0 <= it <= 1
data Resize { term: EarlyTerm, place: Place, users: model.FewUsers? }

// The test above seldom changes a contract's users again and again around its minimum.
test "the reports agree with the model as billed reductions are dropped and come to wait" (
  calendar: model.CalendarIndex,
  resizes: [Resize; 8],
) {
  set_time_limit(5m)
  offers: model.Offers = [none; 3]
  var actions: List<(Which, Action)> = [(0, :set_clock(1, :middle))]
  for Resize { term, place, users } in resizes {
    request = Request { term, place, plan: none, users, offers, may_cancel: true }
    actions += [(0, :draft_and_approve(request)), (0, :bill)]
  }

  expect_model_to_agree(
    [Signed { calendar, plan: 0, users: 9, spare: 2, offers }],
    actions + [(0, :set_clock(2, :first)), (0, :bill)],
  )
}

import random
import sim
import tasks
import ./history { Change }
import ./model { Request, Signed, date, plans, seats_invoiced }

// 6 users with a minimum of 4. The first term has a leap day.
fn signed() -> History {
  History { starts_on: date("2027-03-01"), signed_plan: plans[0], signed_users: 6, minimum: 4 }
}

fn bill(history: History, edit issued: List<Issued>, last_term: Int) -> List<Line> {
  lines = lines_due(history, issued, Term.of(history.starts_on, last_term))
  expect model.credits_go_to_the_first_lines(issued, lines)
  for line in lines { issued.push(Issued { id: issued.size + 1, line }) }
  lines
}

test "a change that's backdated past a renewal is credited against each term's line" {
  var history = signed(), issued = List<Issued>()
  expect bill(history, edit issued, 1).map(line => line.amount_cents) == [59_994, 59_994]

  // February is 29 of 366 days, which is $7.92 of $99.99.
  history.changes.push(Change { on: date("2028-02-01"), users: 5 })
  lines = bill(history, edit issued, 1)
  expect lines.map(line => "{line.cites_line_id else 0} {line.first_day} {line.last_day}")
    == ["1 2028-02-01 2028-02-29", "2 2028-03-01 2029-02-28"]
  expect lines.map(line => line.amount_cents) == [-792, -9_999]
}

test "the line that first charged for a day is credited, even if a newer one begins earlier" {
  var history = signed(), issued = List<Issued>()
  history.changes.push(Change { on: date("2027-02-01"), users: 3 })
  _ = bill(history, edit issued, 0)
  history.changes.push(Change { on: date("2027-02-01"), users: 5 })
  history.changes.push(Change { on: date("2027-01-01"), users: 2 })
  expect bill(history, edit issued, 0).map(line => "{line.users} from {line.first_day}")
    == ["2 from 2027-01-01"]

  history.changes.push(Change { on: date("2027-02-20"), users: 4 })
  expect bill(history, edit issued, 0).map(line => line.cites_line_id else 0) == [1]
}

// A year's charge, and a credit against it.
fn two_lines() -> (History, List<Issued>) {
  var history = signed(), issued = List<Issued>()
  _ = bill(history, edit issued, 0)
  history.changes.push(Change { on: date("2028-02-01"), users: 5 })
  _ = bill(history, edit issued, 0)
  (history, issued)
}

type Damage =
  | amount
  | sign
  | repeated
  | past_renewal
  | in_another_term
  | cites_nothing
  | credited_too_often

fn damage(edit issued: List<Issued>, how: Damage) {
  match how {
    :amount => issued[0].line.amount_cents += 1
    :sign => issued[1].line.amount_cents *= -1
    :repeated => issued.push(issued[0])
    :past_renewal => issued[1].line.last_day = date("2028-03-01")
    :in_another_term => issued[1].line.first_day = date("2027-02-28")
    :cites_nothing => issued[1].line.cites_line_id = 9
    :credited_too_often => for id in 3..9 { issued.push(Issued { id, line: issued[1].line }) }
  }
}

test "stored lines that make no sense stop the billing" {
  sim.allow_panics(1)
  (history, sound) = two_lines()
  var issued = copy sound
  damage(edit issued, each(Damage.all))
  last = Term.of(history.starts_on, 0)
  expect lines_due(history, sound, last).is_empty()
  expect tasks.isolated(() => lines_due(history, issued, last)) fails tasks.StopReport { .. }
}

// ## Against a plain model

type Step = approve(Request) | invoice | renew

// Takes the steps, and then bills through the fourth term.
fn run(contract: Signed, steps: [Step]) -> (History, List<Issued>) {
  var history = History {
    starts_on: contract.term_start(0),
    signed_plan: plans[contract.plan],
    signed_users: contract.users,
    signed_prices: model.agreed(contract.offers),
    minimum: contract.minimum(),
  }

  var issued = List<Issued>(), term = 0
  for step in steps {
    match step {
      :approve(request) => history.changes.push(contract.change(request))
      :invoice => _ = bill(history, edit issued, term)
      :renew => term = min(term + 1, 3)
    }
  }

  _ = bill(history, edit issued, 3)
  (history, issued)
}

fn total_issued(issued: [Issued]) -> Int { issued.sum(each => each.line.amount_cents) }

test "the invoices add up to the model's days, however they were billed" (
  contract: Signed,
  steps: List<Step>,
) {
  set_time_limit(120s)
  (history, issued) = run(contract, steps)
  owed = contract.owed(history.changes, 3)
  expect seats_invoiced(issued.map(each => each.line)) == owed.seats
  expect total_issued(issued) == owed.cents
  expect history.ends_on() == contract.ends_on(history.changes)
  expect lines_due(history, issued, Term.of(history.starts_on, 3)).is_empty()

  for Issued { id, line } in issued {
    credits = issued.filter(each => each.line.cites_line_id == id)
    expect line.cites_line_id is not none or line.amount_cents + total_issued(credits) >= 0
    expect credits.is_empty() or line.cites_line_id is none
    expect credits.all(each => each.line.price_cents == line.price_cents)
  }
}

test "the same changes cost the same in any order" (
  contract: Signed,
  requests: List<Request>,
  seed: u64,
) {
  set_time_limit(120s)

  // Of two changes for one day the later stands, so swapping those would be another history.
  var distinct = Map.of(requests, request => ((request.term, request.place), request)).values()
  in_order = run(contract, distinct.map(request => Step.approve(request))).1

  var rng = random.new(seed)
  rng.shuffle(edit distinct)
  shuffled =
    run(contract, distinct.flat_map(request => [Step.renew, :approve(request), :invoice])).1
  expect total_issued(shuffled) == total_issued(in_order)
}

test "asking for fewer users in a change never costs more" (
  contract: Signed,
  before: List<Step>,
  request: Request,
  after: List<Step>,
  one: model.FewUsers,
  other: model.FewUsers,
) {
  set_time_limit(120s)
  totals = [min(one, other), max(one, other)].map(users => {
    total_issued(run(contract, before + [Step.approve(Request { ..request, users })] + after).1)
  })

  expect totals[0] <= totals[1]
}

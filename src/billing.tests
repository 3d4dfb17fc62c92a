import random
import sim
import tasks
import ./history { Change }

fn date(text: Str) -> Date { Date.read(text) else panic("that's a date") }

// None of these divides evenly into days, and the last is less than a cent a day.
const plans: List<Plan> = [
  Plan { id: 1, price: 9_999 },
  Plan { id: 2, price: 25_001 },
  Plan { id: 3, price: 101 },
]

// 6 users with a minimum of 4. The first term has a leap day.
fn signed() -> History {
  History { starts_on: date("2027-03-01"), signed: Seats { plan: plans[0], users: 6 }, minimum: 4 }
}

fn bill(history: History, edit issued: List<Issued>, last_term: Int) -> List<Line> {
  lines = lines_due(history, issued, Term.of(history.starts_on, last_term))
  for line in lines { issued.push(Issued { id: issued.size + 1, line }) }
  lines
}

test "a change that's backdated past a renewal is credited against each term's line" {
  var history = signed(), issued = List<Issued>()
  expect bill(history, edit issued, 1).map(line => line.amount_cents) == [59_994, 59_994]

  // February is 29 of 366 days, which is $7.92 of $99.99.
  history.changes.push(Change { on: date("2028-02-01"), users: 5 })
  lines = bill(history, edit issued, 1)
  expect lines.map(line => "{line.cites_line_id else 0} {line.first_day} {line.last_day}")
    == ["1 2028-02-01 2028-02-29", "2 2028-03-01 2029-02-28"]
  expect lines.map(line => line.amount_cents) == [-792, -9_999]
}

// A year's charge, and a credit against it.
fn two_lines() -> (History, List<Issued>) {
  var history = signed(), issued = List<Issued>()
  _ = bill(history, edit issued, 0)
  history.changes.push(Change { on: date("2028-02-01"), users: 5 })
  _ = bill(history, edit issued, 0)
  (history, issued)
}

type Damage =
  | amount
  | sign
  | repeated
  | past_renewal
  | in_another_term
  | cites_nothing
  | credited_too_often

fn damage(edit issued: List<Issued>, how: Damage) {
  match how {
    :amount => issued[0].line.amount_cents += 1
    :sign => issued[1].line.amount_cents *= -1
    :repeated => issued.push(issued[0])
    :past_renewal => issued[1].line.last_day = date("2028-03-01")
    :in_another_term => issued[1].line.first_day = date("2027-02-28")
    :cites_nothing => issued[1].line.cites_line_id = 9
    :credited_too_often => for id in 3..9 { issued.push(Issued { id, line: issued[1].line }) }
  }
}

test "stored lines that make no sense stop the billing" {
  sim.allow_panics(1)
  (history, sound) = two_lines()
  var issued = copy sound
  damage(edit issued, each(Damage.all))
  last = Term.of(history.starts_on, 0)
  expect lines_due(history, sound, last).is_empty()
  expect tasks.isolated(() => lines_due(history, issued, last)) fails tasks.StopReport { .. }
}

// ## Against a plain model

// Few dates, so that changes collide, and most of them at the edge of a term.
const days: List<Text> = [
  "2027-01-15", "2027-02-28", "2027-03-01", "2027-03-02", "2027-07-19", "2027-11-05", "2028-02-29",
  "2028-03-01", "2028-08-10", "2029-02-28", "2029-03-01", "2029-05-05",
]

type DayIndex = Int where 0 <= it < 12
type PlanIndex = Int where 0 <= it < 3
type FewUsers = Int where 0 <= it <= 9

data Request { day: DayIndex, plan: PlanIndex?, users: FewUsers? }
type Step = approve(Request) | invoice | renew

fn Request.change(self) -> Change {
  Change {
    on: date(days[@day]),
    plan: @plan.map(at => plans[at]),
    users: @users.map(n => Users(n)),
  }
}

const term_starts: List<Text> = [
  "2026-03-01", "2027-03-01", "2028-03-01", "2029-03-01", "2030-03-01",
]

// Lives through the contract a day at a time, as someone with a calendar would. It returns the
// users for each day and plan, and what they cost.
fn model(changes: [Change]) -> (Map<(Date, Int), Int>, Int) {
  var seats = Map<(Date, Int), Int>(), cents = 0
  var plan = plans[0], users = 0, asked = 0, minimum = 0
  for year in 0..4 {
    calendar = date(term_starts[year]).through(date(term_starts[year + 1]))
    length = calendar.size - 1
    if year == 1 {
      plan = plans[0]
      users = 6
      asked = 6
      minimum = 4
    }

    for passed, day in calendar[..length] {
      for change in changes {
        if change.on != day { continue }
        plan = change.plan else plan
        asked = change.users else asked
        if asked >= minimum { users = asked }
      }

      if year > 1 and passed == 0 {
        users = asked
        minimum = min(minimum, asked)
      }

      if users > 0 { seats[(day, plan.id)] = users }
      cents += users
        * (rounded(plan.price, passed + 1, length) - rounded(plan.price, passed, length))
    }
  }

  (seats, cents)
}

fn rounded(price: Int, passed: Int, length: Int) -> Int {
  price.mul_div(passed, length, :half_up) else panic("that's small")
}

fn seats_invoiced(issued: [Issued]) -> Map<(Date, Int), Int> {
  var seats = Map<(Date, Int), Int>()
  for Issued { line, .. } in issued {
    for day in line.first_day.through(line.last_day) {
      seats.get_or_insert((day, line.plan_id), 0) += if line.cites_line_id is none {
        line.users
      } else {
        -line.users
      }
    }
  }

  seats.retain((_, users) => users != 0)
  seats
}

// Takes the steps, and then bills all three terms.
fn run(steps: [Step]) -> (History, List<Issued>) {
  var history = signed(), issued = List<Issued>(), term = 0
  for step in steps {
    match step {
      :approve(request) => history.changes.push(request.change())
      :invoice => _ = bill(history, edit issued, term)
      :renew => term = min(term + 1, 2)
    }
  }

  _ = bill(history, edit issued, 2)
  (history, issued)
}

fn total_issued(issued: [Issued]) -> Int { issued.sum(each => each.line.amount_cents) }

test "the invoices add up to the model's days, however they were billed" (steps: List<Step>) {
  set_time_limit(120s)
  (history, issued) = run(steps)
  (seats, cents) = model(history.changes)
  expect seats_invoiced(issued) == seats
  expect total_issued(issued) == cents
  expect lines_due(history, issued, Term.of(history.starts_on, 2)).is_empty()

  for Issued { id, line } in issued {
    credits = issued.filter(each => each.line.cites_line_id == id)
    expect line.cites_line_id is not none or line.amount_cents + total_issued(credits) >= 0
    expect credits.is_empty() or line.cites_line_id is none
  }
}

test "the same changes cost the same in any order" (requests: List<Request>, seed: u64) {
  set_time_limit(120s)

  // Of two changes for one day the later stands, so swapping those would be another history.
  var distinct = Map.of(requests, request => (request.day, request)).values()
  in_order = run(distinct.map(request => Step.approve(request))).1

  var rng = random.new(seed)
  rng.shuffle(edit distinct)
  shuffled = run(distinct.flat_map(request => [Step.renew, :approve(request), :invoice])).1
  expect total_issued(shuffled) == total_issued(in_order)
}

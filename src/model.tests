// A plain model of a contract, for generated tests. It's written from NOTES.md and README.md, and
// calls none of the program's own code.
import time { Date }
import ./billing { Issued, Line }
import ./history { Change }
import ./prices { Agreed, ListedPlan, Rise }
import ./proration { Price, Users }

pub fn date(text: Str) -> Date { Date.read(text) else panic("that's a date") }

pub fn days_after(day: Date, days: Int) -> Date { day.plus_days(days) else panic("that's near") }

// None of these divides evenly into days, and the last is less than a cent a day.
pub const plans: List<ListedPlan> = [
  ListedPlan { id: 1, list_price: 9_999 },
  ListedPlan { id: 2, list_price: 25_001 },
  ListedPlan { id: 3, list_price: 101 },
]

// The first day of each term, from two before the contract's start.
const calendars: List<Text> = [
  "2025-03-01 2026-03-01 2027-03-01 2028-03-01 2029-03-01 2030-03-01 2031-03-01 2032-03-01 2033-03-01",
  "2026-02-28 2027-02-28 2028-02-29 2029-02-28 2030-02-28 2031-02-28 2032-02-29 2033-02-28 2034-02-28",
  "2025-01-01 2026-01-01 2027-01-01 2028-01-01 2029-01-01 2030-01-01 2031-01-01 2032-01-01 2033-01-01",
  "2023-12-31 2024-12-31 2025-12-31 2026-12-31 2027-12-31 2028-12-31 2029-12-31 2030-12-31 2031-12-31 2032-12-31",
]

pub type CalendarIndex = Int where 0 <= it < 4
pub type PlanIndex = Int where 0 <= it < 3
pub type FewUsers = Int where 0 <= it <= 9

// Nothing, a plan's list price, one that rises by half a cent, and one that soon reaches the limit.
const offered_prices: List<Price> = [0, 9_999, 1_010, 60_000_000]
const offered_rises: List<Rise> = [0, 1, 500, 10_000]

pub type OfferIndex = Int where 0 <= it < 4
pub data Offer { price: OfferIndex, rise: OfferIndex }

// One for each plan.
pub type Offers = [Offer?; 3]

pub fn agreed(offers: Offers) -> List<Agreed> {
  var all = List<Agreed>()
  for at, slot in offers {
    offer = slot else continue
    all.push(Agreed {
      plan_id: plans[at].id,
      price_cents: offered_prices[offer.price],
      rise_bp: offered_rises[offer.rise],
    })
  }

  all
}

// A contract. Its minimum is `users` less `spare`, or else 0.
pub data Signed {
  calendar: CalendarIndex,
  plan: PlanIndex,
  users: FewUsers,
  spare: FewUsers,
  offers: Offers,
}

pub fn Signed.minimum(self) -> Users { max(@users - @spare, 0) }

pub fn Signed.term_start(self, term: Int) -> Date {
  date(calendars[@calendar].words().list()[term + 2])
}

pub fn Signed.term_on(self, day: Date) -> Int {
  calendars[@calendar].words().list().count(start => date(start) <= day) - 3
}

// Few dates, so that changes collide, and most of them at the edge of a term.
pub type TermIndex = Int where -2 <= it <= 2
pub type Place = first | last | middle | second | late

pub data Request {
  term: TermIndex,
  place: Place,
  plan: PlanIndex?,
  users: FewUsers?,
  offers: Offers,
  may_cancel: Bool,
}

// A cancellation leaves out the plan and the offers.
pub fn Request.cancels(self) -> Bool { @may_cancel and @users is none }

pub fn Signed.day(self, term: TermIndex, place: Place) -> Date {
  match place {
    :first => @term_start(term)
    :second => days_after(@term_start(term), 1)
    :middle => days_after(@term_start(term), 140)
    :late => days_after(@term_start(term), 249)
    :last => days_after(@term_start(term + 1), -1)
  }
}

pub fn Signed.change(self, request: Request) -> Change {
  on = @day(request.term, request.place)
  if request.cancels() { return Change { on, users: 0, is_cancellation: true } }
  Change {
    on,
    plan: request.plan.map(at => plans[at]),
    users: request.users.map(n => Users(n)),
    prices: agreed(request.offers),
  }
}

// The users for each day, plan and price.
pub type SeatsByDay = Map<(Date, Int, Int), Int>

// `minimums` has each term's, by its index.
pub data Owed { seats: SeatsByDay, cents: Int, minimums: Map<Int, Int>, ended_on: Date? = none }

pub fn Owed.users_on(self, day: Date) -> Int {
  @seats.map((key, users) => if key.0 == day { users } else { 0 }).sum()
}

// Lives through the contract a day at a time, as someone with a calendar would.
pub fn Signed.owed(self, changes: [Change], last_term: Int) -> Owed {
  var owed = Owed { seats: Map(), cents: 0, minimums: Map() }
  var plan = plans[@plan], asked = 0, minimum = 0, in_force = @signed_prices()
  var has_cancelled = false
  for term in -2..=last_term {
    calendar = @term_start(term).through(@term_start(term + 1))
    length = calendar.size - 1
    if term == 0 {
      plan = plans[@plan]
      asked = @users
      minimum = @minimum()
      in_force = @signed_prices()
    }

    if term > 0 {
      for edit each in in_force {
        each.price_cents =
          min(rounded(each.price_cents, 10_000 + each.rise_bp, 10_000), 100_000_000)
      }
    }

    for passed, day in calendar[..length] {
      for change in changes {
        if change.on != day { continue }
        plan = change.plan else plan
        asked = change.users else asked
        if term >= 0 and change.users is not none { has_cancelled = change.is_cancellation }
        for each in change.prices { in_force[each.plan_id - 1] = each }
      }

      if term > 0 and passed == 0 { minimum = min(minimum, asked) }
      users = if asked < minimum { minimum } else { asked }
      owed.ended_on = if has_cancelled and users == 0 { owed.ended_on else day } else { none }
      if users == 0 { continue }
      price: Int = in_force[plan.id - 1].price_cents
      owed.seats[(day, plan.id, price)] = users
      owed.cents += users * (rounded(price, passed + 1, length) - rounded(price, passed, length))
    }

    owed.minimums[term] = minimum
  }

  owed
}

// By the fourth term, every change that a Request can make has taken effect.
pub fn Signed.ends_on(self, changes: [Change]) -> Date? { @owed(changes, 3).ended_on }

// Every plan's price, in order.
fn Signed.signed_prices(self) -> List<Agreed> {
  var all = plans.map(plan => Agreed { plan_id: plan.id, price_cents: plan.list_price, rise_bp: 0 })
  for each in agreed(@offers) { all[each.plan_id - 1] = each }
  all
}

fn rounded(price: Int, parts: Int, whole: Int) -> Int {
  price.mul_div(parts, whole, :half_up) else panic("that's small")
}

pub fn seats_invoiced(lines: [Line]) -> SeatsByDay {
  var seats = Map<(Date, Int, Int), Int>()
  for line in lines {
    users = if line.cites_line_id is none { line.users } else { -line.users }
    for day in line.first_day.through(line.last_day) {
      seats.get_or_insert((day, line.plan_id, line.price_cents), 0) += users
    }
  }

  seats.retain((_, users) => users != 0)
  seats
}

// Whether, once `added` is issued, no line has been credited for more users than it charged on any
// day, and no new credit has passed over an older line that still charges for one of its days.
pub fn credits_go_to_the_first_lines(issued: [Issued], added: [Line]) -> Bool {
  all = issued.map(each => each.line) + added
  var still_charged = Set<(Date, Int, Int)>()
  for charge in issued.filter(each => each.line.cites_line_id is none).sorted_by(each => each.id) {
    credited = seats_invoiced(added.filter(line => line.cites_line_id == charge.id))
    left = seats_invoiced([charge.line] + all.filter(line => line.cites_line_id == charge.id))
    if credited.any((day, _) => still_charged.has(day)) or left.any((_, users) => users < 0) {
      return false
    }

    still_charged.extend(left.keys())
  }

  true
}

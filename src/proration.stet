// What some users cost for part of a year.
//
// Rounding each invoice line by itself would make a total depend on where the lines were cut, and
// so on the order of the changes. Instead each day of a term has its own price in whole cents, and
// a line costs exactly the sum of its days.

pub const max_price = 100_000_000

// Cents for one user for a year. These limits keep a line's amount exact in any JSON reader.
pub type Price = Int where 0 <= it <= max_price
pub type Users = Int where 0 <= it <= 1_000_000

pub type TermLength = Int where 365 <= it <= 366

// A number of days since a term began.
pub type Offset = Int where 0 <= it <= 366

// A plan at the price that a contract is charged for it, which needn't be its list price.
pub data Plan { id: Int, price: Price }
pub data Seats { plan: Plan, users: Users }

// The same seats for some of a term's days, which don't include `until`.
pub data Span { seats: Seats, from: Offset, until: Offset } where from < until

// What one user has cost once `days` of the term have passed, to the nearest cent.
fn accrued(price: Price, days: Offset, length: TermLength) -> Int {
  (price * days + length / 2) / length
}

pub fn Span.cents_per_user(self, length: TermLength) -> Int {
  claim result >= 0

  // It's less than a cent from the exact share of the year, and a whole year has the plan's price.
  claim (result * length - @seats.plan.price * (@until - @from)).abs() < length
  claim if @from == 0 and @until == length { result == @seats.plan.price }

  accrued(@seats.plan.price, @until, length) - accrued(@seats.plan.price, @from, length)
}

pub fn Span.cents(self, length: TermLength) -> Int {
  claim result == span_cost(self, length) and result >= 0

  @seats.users * @cents_per_user(length)
}

// Joins each run of days that have the same seats into a span, and leaves out days with no users.
pub fn spans_of(daily: [Seats], length: TermLength) -> List<Span> {
  require daily.size == length
  claim result.sum(span => span_cost(span, length)) == cost(daily, length)
  claim every span in result { span.seats.users > 0 and span.until <= length }
  claim every span in result {
    every day in span.from..span.until { daily[day] == span.seats }
  }

  claim every plan: Plan {
    every day in 0..length {
      result.sum(span => users_in(span, plan, day)) == users_of(daily[day], plan)
    }
  }

  var spans = List<Span>(), from: Offset = 0
  for day, seats in daily {
    invariant spans.sum(span => span_cost(span, length)) == cost_until(daily, from, length)
    invariant every plan: Plan {
      every each in 0..length {
        spans.sum(span => users_in(span, plan, each))
          == if each < from { users_of(daily[each], plan) } else { 0 }
      }
    }

    if daily.get(day + 1) == some(seats) { continue }
    span = Span { seats, from, until: day + 1 }
    proof run_costs_its_days(daily, seats, from, day + 1, length)
    if seats.users > 0 { spans.push(span) }
    from = day + 1
  }

  spans
}

// ## What the claims mean by a cost

pub spec fn share(price: Int, days: Int, length: TermLength) -> Int {
  (price * days + length / 2) / length
}

pub spec fn day_cost(seats: Seats, day: Int, length: TermLength) -> Int {
  seats.users * (share(seats.plan.price, day + 1, length) - share(seats.plan.price, day, length))
}

pub spec fn span_cost(span: Span, length: TermLength) -> Int {
  price = span.seats.plan.price
  span.seats.users * (share(price, span.until, length) - share(price, span.from, length))
}

pub spec fn cost_until(daily: [Seats], until: Int, length: TermLength) -> Int {
  if until <= 0 or until > daily.size { return 0 }
  cost_until(daily, until - 1, length) + day_cost(daily[until - 1], until - 1, length)
}

// What a term costs if it has these seats on each of its days.
pub spec fn cost(daily: [Seats], length: TermLength) -> Int {
  cost_until(daily, daily.size, length)
}

pub spec fn users_of(seats: Seats, plan: Plan) -> Int {
  if seats.plan == plan { seats.users } else { 0 }
}

pub spec fn users_in(span: Span, plan: Plan, day: Int) -> Int {
  if span.from <= day < span.until { users_of(span.seats, plan) } else { 0 }
}

pub spec fn is_within(fewer: [Seats], more: [Seats]) -> Bool {
  fewer.size == more.size and every day, seats in fewer {
    seats.plan == more[day].plan and seats.users <= more[day].users
  }
}

pub proof fn fewer_users_cost_less(fewer: [Seats], more: [Seats], until: Int, length: TermLength) {
  require is_within(fewer, more), 0 <= until <= fewer.size
  claim 0 <= cost_until(fewer, until, length) <= cost_until(more, until, length)

  if until > 0 { fewer_users_cost_less(fewer, more, until - 1, length) }
}

pub proof fn run_costs_its_days(
  daily: [Seats],
  seats: Seats,
  from: Int,
  until: Int,
  length: TermLength,
) {
  require 0 <= from <= until <= daily.size, every day in from..until { daily[day] == seats }
  claim cost_until(daily, until, length) - cost_until(daily, from, length)
    == seats.users
      * (share(seats.plan.price, until, length) - share(seats.plan.price, from, length))

  if from < until { run_costs_its_days(daily, seats, from, until - 1, length) }
}

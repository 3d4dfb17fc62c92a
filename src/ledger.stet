// Compares one term's invoice lines with the seats that it should have been charged for.
import ./proration {
  Plan, Seats, Span, TermLength, cost, cost_until, day_cost, is_within, span_cost, spans_of,
  users_in, users_of,
}

// An invoice line that charged, and what later lines have credited against it.
pub data Charge { line_id: Int, span: Span, credited: List<Span> = [] }

// Part of a term's difference, which billing.stet turns into a dated invoice line. It's a credit if
// it cites an earlier line, and otherwise a charge.
pub data Entry { span: Span, cites: Int? }

pub fn Entry.cents(self, length: TermLength) -> Int {
  claim result == amount(self, length)

  if @cites is none { @span.cents(length) } else { -@span.cents(length) }
}

// Returns the entries that bring a term from `charges`, which are oldest first, to `wanted`, which
// has the seats for each of its days.
pub fn difference(charges: [Charge], wanted: [Seats], length: TermLength) -> List<Entry> {
  require wanted.size == length

  // The total is then the cost of the history, whatever was invoiced on the way there.
  claim charges.sum(charge => balance(charge, length)) + result.sum(entry => amount(entry, length))
    == cost(wanted, length)

  // So are the users that have been charged for, on each day and plan.
  claim every plan: Plan {
    every day in 0..length {
      charges.sum(charge => users_left(charge, plan, day))
          + result.sum(entry => users_added(entry, plan, day))
        == users_of(wanted[day], plan)
    }
  }

  claim every entry in result { entry.span.seats.users > 0 and entry.span.until <= length }

  // No line is credited for more than is left of what it charged.
  claim every id: Int {
    credited_to(id, result, length) <= balance_of(id, charges, length)
  }

  // A credit cites a line that charged for its plan on all of its days.
  claim every entry in result {
    entry.cites is none or any charge in charges { is_against(entry, charge) }
  }

  // It's only the difference: a plan is never both credited and charged for a day.
  claim every credit in result {
    every charge in result {
      if credit.cites is not none and charge.cites is none { not overlap(credit.span, charge.span) }
    }
  }

  var uncovered = copy wanted, entries = List<Entry>()

  // The newest charges cover what they can first, so a surplus is left on those that came first.
  for at, charge in reverse charges {
    invariant uncovered.size == length
    invariant charges[at..].sum(each => balance(each, length))
        + entries.sum(entry => amount(entry, length))
        + cost(uncovered, length)
      == cost(wanted, length)
    invariant every plan: Plan {
      every day in 0..length {
        charges[at..].sum(each => users_left(each, plan, day))
            + entries.sum(entry => users_added(entry, plan, day))
            + users_of(uncovered[day], plan)
          == users_of(wanted[day], plan)
      }
    }

    invariant every id: Int {
      credited_to(id, entries, length) <= balance_of(id, charges[at..], length)
    }

    invariant every entry in entries {
      any each in charges { is_against(entry, each) }
    }

    invariant every entry in entries { is_covered(entry.span, uncovered) }

    entries.append(charge.cover(edit uncovered, length))
  }

  missing = spans_of(uncovered, length)
  prove every credit in entries {
    every span in missing { not overlap(credit.span, span) }
  } by {
    covered_days_are_not_charged(credit.span, span, uncovered)
  }

  entries + missing.map(span => Entry { span, cites: none })
}

// Takes the users that this charge still pays for out of `uncovered`, and returns credits for any
// that it pays for beyond those.
fn Charge.cover(self, edit uncovered: List<Seats>, length: TermLength) -> List<Entry> {
  require uncovered.size == length
  claim uncovered.size == length
  claim balance(self, length) + result.sum(entry => amount(entry, length)) + cost(uncovered, length)
    == cost(old uncovered, length)
  claim every id: Int {
    credited_to(id, result, length) <= if id == @line_id { balance(self, length) } else { 0 }
  }

  claim every entry in result {
    is_against(entry, self) and is_covered(entry.span, uncovered)
  }

  claim is_within(uncovered, old uncovered)
  claim every entry in result { entry.span.seats.users > 0 }
  claim every plan: Plan {
    every day in 0..length {
      users_left(self, plan, day)
          + result.sum(entry => users_added(entry, plan, day))
          + users_of(uncovered[day], plan)
        == users_of((old uncovered)[day], plan)
    }
  }

  var surplus = @standing(length)
  spec standing = surplus
  remove_common_users(edit surplus, edit uncovered, length)
  proof proration.fewer_users_cost_less(surplus, standing, length, length)
  spans = spans_of(surplus, length)

  // A credit's first and last days have users left, so they're inside the charge.
  prove every span in spans {
    surplus[span.from] == span.seats and surplus[span.until - 1] == span.seats
  }

  prove every span in spans { is_against(Entry { span, cites: @line_id }, self) }
  spans.map(span => Entry { span, cites: @line_id })
}

// Takes out of both lists the users that they have in common.
fn remove_common_users(edit paid: List<Seats>, edit wanted: List<Seats>, length: TermLength) {
  require paid.size == length and wanted.size == length
  claim is_within(paid, old paid) and is_within(wanted, old wanted)
  claim cost(old paid, length) - cost(paid, length)
    == cost(old wanted, length) - cost(wanted, length)
  claim every day in 0..length { are_apart(paid[day], wanted[day]) }
  claim every day in 0..length {
    fell_alike((old paid)[day], paid[day], (old wanted)[day], wanted[day])
  }

  for day in 0..length {
    if paid[day].plan != wanted[day].plan { continue }
    common = min(paid[day].users, wanted[day].users)
    paid[day].users -= common
    wanted[day].users -= common
  }

  proof costs_fall_alike(old paid, paid, old wanted, wanted, length, length)
}

// The seats that this charge still pays for on each day of its term. It panics if the stored
// credits don't fit inside it.
fn Charge.standing(self, length: TermLength) -> List<Seats> {
  claim result.size == length and cost(result, length) == balance(self, length)
  claim every day, seats in result {
    seats.plan == @span.seats.plan and (seats.users == 0 or @span.from <= day < @span.until)
  }

  claim every plan: Plan {
    every day in 0..length { users_of(result[day], plan) == users_left(self, plan, day) }
  }

  var daily = List.filled(length, Seats { plan: @span.seats.plan, users: 0 })
  proof proration.run_costs_its_days(daily, daily[0], 0, length, length)
  add_users(edit daily, @span, 1, length)
  for at, credit in @credited {
    invariant every plan: Plan {
      every day in 0..length {
        users_of(daily[day], plan)
          == users_in(@span, plan, day) - @credited[..at].sum(span => users_in(span, plan, day))
      }
    }

    add_users(edit daily, credit, -1, length)
  }

  daily
}

fn add_users(edit daily: List<Seats>, span: Span, sign: Int, length: TermLength) {
  require daily.size == length and span.until <= length and (sign == 1 or sign == -1)
  require every seats in daily { seats.plan == span.seats.plan }
  claim daily.size == length and is_shifted(old daily, daily, span, sign, span.until)
  claim cost(daily, length) == cost(old daily, length) + sign * span_cost(span, length)

  for day in span.from..span.until { daily[day].users += sign * span.seats.users }

  proof shift_costs_its_days(old daily, daily, span, sign, length, length)
}

// ## What the claims mean

pub spec fn amount(entry: Entry, length: TermLength) -> Int {
  if entry.cites is none { span_cost(entry.span, length) } else { -span_cost(entry.span, length) }
}

// What a line charged, less its credits.
pub spec fn balance(charge: Charge, length: TermLength) -> Int {
  span_cost(charge.span, length) - charge.credited.sum(span => span_cost(span, length))
}

// The users of a plan that a line charged for on a day, less those that have been credited.
pub spec fn users_left(charge: Charge, plan: Plan, day: Int) -> Int {
  users_in(charge.span, plan, day) - charge.credited.sum(span => users_in(span, plan, day))
}

pub spec fn users_added(entry: Entry, plan: Plan, day: Int) -> Int {
  if entry.cites is none {
    users_in(entry.span, plan, day)
  } else {
    -users_in(entry.span, plan, day)
  }
}

pub spec fn balance_of(id: Int, charges: [Charge], length: TermLength) -> Int {
  charges.sum(charge => if charge.line_id == id { balance(charge, length) } else { 0 })
}

pub spec fn credited_to(id: Int, entries: [Entry], length: TermLength) -> Int {
  entries.sum(entry => if entry.cites == some(id) { span_cost(entry.span, length) } else { 0 })
}

pub spec fn is_against(credit: Entry, charge: Charge) -> Bool {
  credit.cites == some(charge.line_id)
    and credit.span.seats.plan == charge.span.seats.plan
    and charge.span.from <= credit.span.from
    and credit.span.until <= charge.span.until
}

pub spec fn overlap(a: Span, b: Span) -> Bool {
  a.seats.plan == b.seats.plan and max(a.from, b.from) < min(a.until, b.until)
}

// ## Steps of the proofs

spec fn are_apart(a: Seats, b: Seats) -> Bool { a.plan != b.plan or a.users == 0 or b.users == 0 }

spec fn is_covered(span: Span, uncovered: [Seats]) -> Bool {
  span.until <= uncovered.size and every day in span.from..span.until {
    uncovered[day].plan != span.seats.plan or uncovered[day].users == 0
  }
}

spec fn fell_alike(a: Seats, a_after: Seats, b: Seats, b_after: Seats) -> Bool {
  a.users - a_after.users == b.users - b_after.users
    and (a.plan == b.plan or a.users == a_after.users)
}

spec fn is_shifted(before: [Seats], after: [Seats], span: Span, sign: Int, until: Int) -> Bool {
  before.size == after.size and every day, seats in after {
    seats.plan == span.seats.plan
      and before[day].plan == seats.plan
      and seats.users
        == before[day].users + if span.from <= day < until { sign * span.seats.users } else { 0 }
  }
}

proof fn costs_fall_alike(
  a: [Seats],
  a_after: [Seats],
  b: [Seats],
  b_after: [Seats],
  until: Int,
  length: TermLength,
) {
  require is_within(a_after, a), is_within(b_after, b), 0 <= until <= a.size, a.size == b.size
  require every day in 0..until { fell_alike(a[day], a_after[day], b[day], b_after[day]) }
  claim cost_until(a, until, length) - cost_until(a_after, until, length)
    == cost_until(b, until, length) - cost_until(b_after, until, length)

  if until > 0 { costs_fall_alike(a, a_after, b, b_after, until - 1, length) }
}

proof fn shift_costs_its_days(
  before: [Seats],
  after: [Seats],
  span: Span,
  sign: Int,
  until: Int,
  length: TermLength,
) {
  require is_shifted(before, after, span, sign, span.until),
    0 <= until <= before.size,
    sign == 1 or sign == -1

  spec price = span.seats.plan.price
  claim cost_until(after, until, length) - cost_until(before, until, length)
    == sign * span.seats.users * (
      proration.share(price, min(max(until, span.from), span.until), length)
        - proration.share(price, span.from, length)
    )

  if until > 0 {
    shift_costs_its_days(before, after, span, sign, until - 1, length)
  }
}

proof fn covered_days_are_not_charged(credit: Span, charge: Span, uncovered: [Seats]) {
  require is_covered(credit, uncovered), charge.seats.users > 0, charge.until <= uncovered.size
  require every day in charge.from..charge.until { uncovered[day] == charge.seats }
  claim not overlap(credit, charge)
}

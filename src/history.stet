// Which plan, price and number of users a contract has on each day. That follows from the dates of
// its changes, and not from when they were approved or billed.
//
// All of this file runs, apart from its claims. None of its parts do: specs/ says what the claims
// mean, theorems/ has those that are about a whole history, and proofs/ has their steps.
import time { Date, epoch_day }
import ./prices { AgreedList, ListedPlan, agreed_for }
import ./proration { Plan, Price, Seats, Users }
import ./terms { Term, is_in_term, term_index, term_length, term_start }

part specs/history, theorems/history, proofs/history

// A cancellation is a change to no users, which also says that the customer has gone.
pub data Change {
  on: Date,
  plan: ListedPlan? = none,
  users: Users? = none,
  prices: AgreedList = [],
  is_cancellation: Bool = false,
} where not is_cancellation or users == 0

pub fn Change.cancellation(on: Date) -> Change { Change { on, users: 0, is_cancellation: true } }

// The changes are in the order that they were drafted, which only matters between two for one day.
pub data History {
  starts_on: Date,
  signed_plan: ListedPlan,
  signed_users: Users,
  signed_prices: AgreedList = [],
  minimum: Users,
  changes: List<Change> = [],
} where minimum <= signed_users

pub fn History.term_on(self, day: Date) -> Term { Term.containing(@starts_on, day) }

// The terms from the earliest that has any users or changes, up to and including `last`.
pub fn History.terms_through(self, last: Term) -> List<Term> {
  claim every at, term in result {
    term.is_of(@starts_on) and term.index == last.index + 1 - result.size + at
  }

  // Those that are left out have nothing to bill.
  claim @cost_owed_through(last.index - result.size) == 0
  claim every day: Date {
    term_index(@starts_on, day) > last.index - result.size or @seats_owed_on(day).users == 0
  }

  earliest = @changes.map(change => change.on).min() else @starts_on
  first = min(@term_on(earliest).index, 0)
  proof empty_terms_cost_nothing(self, first, first - 1)
  prove every day: Date {
    term_index(@starts_on, day) >= first or @seats_owed_on(day).users == 0
  } by {
    terms.a_day_has_one_term(@starts_on, first, day)
  }

  List.filled_by(last.index - first + 1, at => Term.of(@starts_on, first + at))
}

// The seats on each day of a term.
pub fn History.daily(self, term: Term) -> List<Seats> {
  proved require term.is_of(@starts_on)
  claim result.size == term.length()
  claim result == @days_owed(term.index)

  // No day has fewer users than its term's minimum.
  claim every seats in result { seats.users >= @minimum_owed(term.index) }

  minimum = @minimum_in(term)

  // If no change has prices, that saves a third search of them for each day.
  is_repriced = @changes.any(change => not change.prices.is_empty())
  List.filled_by(term.length(), offset => {
    day = term.date_at(offset)
    plan = @plan_on(term, day)
    price = if is_repriced { @price_on(plan, term, day) } else { @signed_price(plan, term) }
    Seats { plan: Plan { id: plan.id, price }, users: max(@users_asked_on(term, day), minimum) }
  })
}

// Returns the renewal that the rest of a change waits for, if it's a reduction below its term's
// minimum that no other change has dropped.
pub fn History.waits_until(self, change: Change) -> Date? {
  spec index = term_index(@starts_on, change.on)
  claim (result is not none) == @is_waiting(change, index)
  claim if result is some(renewal) { epoch_day(renewal) == term_start(@starts_on, index + 1) }

  // Nobody is told to wait for a renewal that won't bring the users that they asked for.
  claim if result is some(renewal) { change.users == some(@seats_owed_on(renewal).users) }

  users = try change.users
  if users >= @minimum { return none }
  term = @term_on(change.on)
  if users >= @minimum_in(term) { return none }
  renewed = Term.of(@starts_on, term.index + 1)
  if users == @users_asked_on(renewed, renewed.starts_on) { renewed.starts_on } else { none }
}

// The reductions that wait for the end of one term. They all ask for the users that the minimum
// then falls to, so there's no need to search the history for each.
pub type Waiting { term: Term, minimum_falls_to: Users? }

pub fn Waiting.includes(self, change: Change) -> Bool {
  @minimum_falls_to is some(users)
    and change.users == users
    and @term.starts_on <= change.on < @term.renews_on
}

pub fn History.waiting_in(self, index: Int) -> Waiting {
  claim every change: Change {
    result.includes(change)
      == (is_in_term(@starts_on, index, epoch_day(change.on)) and @is_waiting(change, index))
  }

  term = Term.of(@starts_on, index)
  next = @minimum_in(Term.of(@starts_on, index + 1))
  Waiting { term, minimum_falls_to: if next < @minimum_in(term) { next } else { none } }
}

// The day on which the customer's cancellation takes effect. Like any reduction, it waits for the
// renewal if its term has a minimum.
pub fn History.ends_on(self) -> Date? {
  claim every day: Date {
    (result is some(end) and end <= day)
      == (@is_cancelled_from(epoch_day(day)) and @minimum_owed(term_index(@starts_on, day)) == 0)
  }

  // Nobody is told that a contract has ended while it still has users to pay for.
  claim every day: Date {
    if result is some(end) and end <= day { @seats_owed_on(day).users == 0 }
  }

  cancelled = try @earliest_standing_cancellation()
  term = @term_on(cancelled)
  prove every day: Date {
    if cancelled <= day {
      (@minimum_owed(term_index(@starts_on, day)) == 0)
        == (@minimum_owed(term.index) == 0 or term.renews_on <= day)
    }
  } by {
    no_minimum_after_cancelling(self, cancelled, day)
  }

  if @minimum_in(term) == 0 { cancelled } else { term.renews_on }
}

// For one of the history's cancellations, which is dated `on`, returns the latest-dated change that
// undoes it or brings the customer back. It's none if that cancellation stands.
pub fn History.find_comeback(self, on: Date) -> Change? {
  require on >= @starts_on and @changes.any(each => each.is_cancellation and each.on == on)
  claim (result is none) == @is_cancelled_from(epoch_day(on))

  // Nothing has corrected that change, or the last copy of it if it was drafted more than once.
  claim if result is some(found) {
    @changes.find_last_where(each => each == found) is some(at) and @is_comeback(at, on)
  }

  // Only cancellations stand after it.
  claim every other, change in @changes {
    if result is some(found) and @is_comeback(other, on) { change.on <= found.on }
  }

  cancelled = @earliest_standing_cancellation()
  if cancelled is some(first) and first <= on { return none }
  last = @last_users_change(cancelled) else panic("the cancellation is a change of users")
  prove every other, change in @changes {
    if @is_comeback(other, on) { change.on <= last.on }
  } by {
    a_comeback_is_not_cancelled(self, other, on)
  }

  last
}

// Goes back from the last change of users, for as long as each day's last word is a cancellation.
fn History.earliest_standing_cancellation(self) -> Date? {
  claim every day: Int {
    @is_cancelled_from(day) == (result is some(first) and epoch_day(first) <= day)
  }

  claim if @last_users_change(result) is some(change) { not change.is_cancellation }

  var from: Date? = none
  while @last_users_change(from) is some(change) and change.is_cancellation {
    invariant if from is some(first) { @is_cancelled_from(epoch_day(first)) }

    from = change.on
  }

  // The change that stopped the search holds on a day that's before `from`, and isn't cancelled.
  spec stop = @last_users_change(from)
  prove every day: Int {
    (from is some(first) and epoch_day(first) <= day) or not @is_cancelled_from(day)
  } by {
    spec later = if stop is some(change) { max(day, epoch_day(change.on)) } else { day }
    prove (from is some(first) and epoch_day(first) <= day) or not @is_cancelled_on(later)
  }

  from
}

// An earlier start doesn't count.
fn History.last_users_change(self, before: Date?) -> read Change? {
  latest(@changes, each => {
    is_too_late = before is some(day) and each.on >= day
    each.users is not none and each.on >= @starts_on and not is_too_late
  })
}

// Each renewal lowers the minimum to the users that are asked for by then. That's what lets a
// reduction that was waiting take effect.
pub fn History.minimum_in(self, term: Term) -> Users {
  claim result == @minimum_owed(term.index)
  claim result <= @minimum
  claim if term.index == 0 { result == @minimum }

  if term.index < 0 { return 0 }
  var minimum = @minimum
  for index in 1..term.index + 1 {
    renewed = Term.of(@starts_on, index)
    minimum = min(minimum, @users_asked_on(renewed, renewed.starts_on))
  }

  minimum
}

// What the contract pays for a plan on a day of `term`, if it uses that plan.
pub fn History.price_on(self, plan: ListedPlan, term: Term, day: Date) -> Price {
  claim result == @price_owed(plan, term.index, epoch_day(day))

  change = latest(
    @changes,
    each => @reaches(each, term, day) and agreed_for(each.prices, plan.id) is not none,
  )
  if change is some(found) and agreed_for(found.prices, plan.id) is some(agreed) {
    return agreed.price_after(renewals_between(@term_on(found.on).index, term.index))
  }

  @signed_price(plan, term)
}

fn History.signed_price(self, plan: ListedPlan, term: Term) -> Price {
  signed = agreed_for(@signed_prices, plan.id) else return plan.list_price
  signed.price_after(renewals_between(0, term.index))
}

// The contract's start isn't a renewal, and nor is any anniversary before it.
fn renewals_between(earlier_term: Int, later_term: Int) -> Int {
  max(later_term, 0) - max(earlier_term, 0)
}

fn History.plan_on(self, term: Term, day: Date) -> ListedPlan {
  claim result == @plan_owed(term.index, epoch_day(day))

  change = latest(@changes, each => each.plan is not none and @reaches(each, term, day))
  change?.plan else @signed_plan
}

fn History.users_asked_on(self, term: Term, day: Date) -> Users {
  claim result == @users_owed_without_minimum(term.index, epoch_day(day))

  change = latest(@changes, each => each.users is not none and @reaches(each, term, day))
  change?.users else if term.index < 0 { 0 } else { @signed_users }
}

// An earlier start ends where the signed contract begins.
fn History.reaches(self, change: Change, term: Term, day: Date) -> Bool {
  change.on <= day and (term.index < 0 or change.on >= @starts_on)
}

// Of the changes that apply, returns the one with the latest date, and the last of those.
fn latest(changes: [Change], applies: pure fn(Change) -> Bool) -> read Change? {
  claim (result is none) == not changes.any(applies)
  claim if result is some(found) {
    changes.has(found)
      and applies(found)
      and every change in changes { not applies(change) or change.on <= found.on }
  }

  claim if result is some(found) {
    any at, each in changes {
      each == found
        and every later in changes[at + 1..] { not applies(later) or later.on < found.on }
    }
  }

  var found: read Change? = none
  for change in changes {
    if applies(change) and (found is none or found is some(best) and best.on <= change.on) {
      found = change
    }
  }

  found
}

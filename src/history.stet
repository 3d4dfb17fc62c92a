// Which plan, price and number of users a contract has on each day. That follows from the dates of
// its changes, and not from when they were approved or billed.
import time { Date, epoch_day }
import ./prices { AgreedList, agreed_for }
import ./proration { Plan, Price, Seats, Users }
import ./terms { Term, is_in_term, term_index, term_length, term_start }

part proofs/history

// A cancellation is a change to no users, which also says that the customer has gone.
pub data Change {
  on: Date,
  plan: Plan? = none,
  users: Users? = none,
  prices: AgreedList = [],
  is_cancellation: Bool = false,
} where not is_cancellation or users == 0

pub fn Change.cancellation(on: Date) -> Change { Change { on, users: 0, is_cancellation: true } }

// The changes are in the order that they were drafted, which only matters between two for one day.
// Their plans and the signed one have their list prices. A day's seats have the price that's
// charged.
pub data History {
  starts_on: Date,
  signed: Seats,
  signed_prices: AgreedList = [],
  minimum: Users,
  changes: List<Change> = [],
} where minimum <= signed.users

pub fn History.term_on(self, day: Date) -> Term { Term.containing(@starts_on, day) }

// The terms from the earliest that has any users or changes, up to and including `last`.
pub fn History.terms_through(self, last: Term) -> List<Term> {
  claim every at, term in result {
    term.is_of(@starts_on) and term.index == last.index + 1 - result.size + at
  }

  // Those that are left out have nothing to bill.
  claim @cost_through(last.index - result.size) == 0
  claim every day: Date {
    term_index(@starts_on, day) > last.index - result.size or @seats_on(day).users == 0
  }

  earliest = @changes.map(change => change.on).min() else @starts_on
  first = min(@term_on(earliest).index, 0)
  proof empty_terms_cost_nothing(self, first, first - 1)
  prove every day: Date {
    term_index(@starts_on, day) >= first or @seats_on(day).users == 0
  } by {
    terms.a_day_has_one_term(@starts_on, first, day)
  }

  List.filled_by(last.index - first + 1, at => Term.of(@starts_on, first + at))
}

// The seats on each day of a term.
pub fn History.daily(self, term: Term) -> List<Seats> {
  proved require term.is_of(@starts_on)
  claim result.size == term.length()
  claim result == @days_owed(term.index)

  // Until its first renewal, a contract never has fewer users than its minimum.
  claim if term.index == 0 {
    every seats in result { seats.users >= @minimum }
  }

  // After that, it never has fewer than the minimum that the term renewed with.
  claim every seats in result { seats.users >= @minimum_owed(term.index) }

  minimum = @minimum_in(term)

  // If no change has prices, that saves a third search of them for each day.
  is_repriced = @changes.any(change => not change.prices.is_empty())
  List.filled_by(term.length(), offset => {
    day = term.date_at(offset)
    plan = @plan_on(term, day)
    price = if is_repriced { @price_on(plan, term, day) } else { @signed_price(plan, term) }
    Seats { plan: Plan { id: plan.id, price }, users: max(@users_asked_on(term, day), minimum) }
  })
}

// Returns the renewal that the rest of a change waits for, if it's a reduction below its term's
// minimum that no other change has dropped.
pub fn History.waits_until(self, change: Change) -> Date? {
  spec index = term_index(@starts_on, change.on)
  claim (result is not none) == @is_waiting(change, index)
  claim if result is some(renewal) { epoch_day(renewal) == term_start(@starts_on, index + 1) }

  // Nobody is told to wait for a renewal that won't bring the users that they asked for.
  claim if result is some(renewal) { change.users == some(@seats_on(renewal).users) }

  users = try change.users
  if users >= @minimum { return none }
  term = @term_on(change.on)
  if users >= @minimum_in(term) { return none }
  renewed = Term.of(@starts_on, term.index + 1)
  if users == @users_asked_on(renewed, renewed.starts_on) { renewed.starts_on } else { none }
}

// The reductions that wait for the end of one term. They all ask for the users that the minimum
// then falls to, so there's no need to search the history for each.
pub type Waiting { term: Term, minimum_falls_to: Users? }

pub fn Waiting.includes(self, change: Change) -> Bool {
  @minimum_falls_to is some(users)
    and change.users == users
    and @term.starts_on <= change.on < @term.renews_on
}

pub fn History.waiting_in(self, index: Int) -> Waiting {
  claim every change: Change {
    result.includes(change)
      == (is_in_term(@starts_on, index, epoch_day(change.on)) and @is_waiting(change, index))
  }

  term = Term.of(@starts_on, index)
  next = @minimum_in(Term.of(@starts_on, index + 1))
  Waiting { term, minimum_falls_to: if next < @minimum_in(term) { next } else { none } }
}

// The day on which the customer's cancellation takes effect. Like any reduction, it waits for the
// renewal if its term has a minimum.
pub fn History.ends_on(self) -> Date? {
  claim every day: Date {
    (result is some(end) and end <= day)
      == (@is_cancelled_from(epoch_day(day)) and @minimum_owed(term_index(@starts_on, day)) == 0)
  }

  // Nobody is told that a contract has ended while it still has users to pay for.
  claim every day: Date {
    if result is some(end) and end <= day { @seats_on(day).users == 0 }
  }

  cancelled = try @cancelled_from()
  term = @term_on(cancelled)
  prove every day: Date {
    if cancelled <= day {
      (@minimum_owed(term_index(@starts_on, day)) == 0)
        == (@minimum_owed(term.index) == 0 or term.renews_on <= day)
    }
  } by {
    no_minimum_after_cancelling(self, cancelled, day)
  }

  if @minimum_in(term) == 0 { cancelled } else { term.renews_on }
}

// For one of the history's cancellations, which is dated `on`, returns the latest-dated change that
// undoes it or brings the customer back. It's none if that cancellation stands.
pub fn History.find_comeback(self, on: Date) -> Change? {
  require on >= @starts_on and @changes.any(each => each.is_cancellation and each.on == on)
  claim (result is none) == @is_cancelled_from(epoch_day(on))

  // Nothing has corrected that change, or the last copy of it if it was drafted more than once.
  claim if result is some(found) {
    @changes.find_last_where(each => each == found) is some(at) and @is_comeback(at, on)
  }

  // Only cancellations stand after it.
  claim every other, change in @changes {
    if result is some(found) and @is_comeback(other, on) { change.on <= found.on }
  }

  cancelled = @cancelled_from()
  if cancelled is some(first) and first <= on { return none }
  last = @last_users_change(cancelled) else panic("the cancellation is a change of users")
  prove every other, change in @changes {
    if @is_comeback(other, on) { change.on <= last.on }
  } by {
    a_comeback_is_not_cancelled(self, other, on)
  }

  last
}

// Goes back from the last change of users, for as long as each day's last word is a cancellation.
fn History.cancelled_from(self) -> Date? {
  claim every day: Int {
    @is_cancelled_from(day) == (result is some(first) and epoch_day(first) <= day)
  }

  claim if @last_users_change(result) is some(change) { not change.is_cancellation }

  var from: Date? = none
  while @last_users_change(from) is some(change) and change.is_cancellation {
    invariant if from is some(first) { @is_cancelled_from(epoch_day(first)) }

    from = change.on
  }

  // The change that stopped the search holds on a day that's before `from`, and isn't cancelled.
  spec stop = @last_users_change(from)
  prove every day: Int {
    (from is some(first) and epoch_day(first) <= day) or not @is_cancelled_from(day)
  } by {
    spec later = if stop is some(change) { max(day, epoch_day(change.on)) } else { day }
    prove (from is some(first) and epoch_day(first) <= day) or not @is_cancelled_on(later)
  }

  from
}

// An earlier start doesn't count.
fn History.last_users_change(self, before: Date?) -> read Change? {
  latest(@changes, each => {
    is_too_late = before is some(day) and each.on >= day
    each.users is not none and each.on >= @starts_on and not is_too_late
  })
}

// Each renewal lowers the minimum to the users that are asked for by then. That's what lets a
// reduction that was waiting take effect.
pub fn History.minimum_in(self, term: Term) -> Users {
  claim result == @minimum_owed(term.index)
  claim result <= @minimum
  claim if term.index == 0 { result == @minimum }

  if term.index < 0 { return 0 }
  var minimum = @minimum
  for index in 1..term.index + 1 {
    renewed = Term.of(@starts_on, index)
    minimum = min(minimum, @users_asked_on(renewed, renewed.starts_on))
  }

  minimum
}

// What the contract pays for a plan of the price list on a day of `term`, if it uses that plan.
pub fn History.price_on(self, plan: Plan, term: Term, day: Date) -> Price {
  claim result == @price_owed(plan, term.index, epoch_day(day))

  change = latest(
    @changes,
    each => @reaches(each, term, day) and agreed_for(each.prices, plan.id) is not none,
  )
  if change is some(found) and agreed_for(found.prices, plan.id) is some(agreed) {
    return agreed.price_after(renewals_between(@term_on(found.on).index, term.index))
  }

  @signed_price(plan, term)
}

fn History.signed_price(self, plan: Plan, term: Term) -> Price {
  signed = agreed_for(@signed_prices, plan.id) else return plan.price
  signed.price_after(renewals_between(0, term.index))
}

// The contract's start isn't a renewal, and nor is any anniversary before it.
fn renewals_between(earlier_term: Int, later_term: Int) -> Int {
  max(later_term, 0) - max(earlier_term, 0)
}

fn History.plan_on(self, term: Term, day: Date) -> Plan {
  claim result == @plan_owed(term.index, epoch_day(day))

  change = latest(@changes, each => each.plan is not none and @reaches(each, term, day))
  change?.plan else @signed.plan
}

fn History.users_asked_on(self, term: Term, day: Date) -> Users {
  claim result == @users_asked(term.index, epoch_day(day))

  change = latest(@changes, each => each.users is not none and @reaches(each, term, day))
  change?.users else if term.index < 0 { 0 } else { @signed.users }
}

// An earlier start ends where the signed contract begins.
fn History.reaches(self, change: Change, term: Term, day: Date) -> Bool {
  change.on <= day and (term.index < 0 or change.on >= @starts_on)
}

// Of the changes that apply, returns the one with the latest date, and the last of those.
fn latest(changes: [Change], applies: pure fn(Change) -> Bool) -> read Change? {
  claim (result is none) == not changes.any(applies)
  claim if result is some(found) {
    changes.has(found)
      and applies(found)
      and every change in changes { not applies(change) or change.on <= found.on }
  }

  claim if result is some(found) {
    any at, each in changes {
      each == found
        and every later in changes[at + 1..] { not applies(later) or later.on < found.on }
    }
  }

  var found: read Change? = none
  for change in changes {
    if applies(change) and (found is none or found is some(best) and best.on <= change.on) {
      found = change
    }
  }

  found
}

// ## What a customer can count on

// A change is in force from its date until another replaces it. Only a number of users that's below
// its term's minimum is raised, to that minimum, and then only until the next renewal.
pub proof fn a_change_takes_effect(history: History, at: Int, index: Int, day: Int) {
  require 0 <= at < history.changes.size, is_in_term(history.starts_on, index, day)

  spec change = history.changes[at]
  spec seats = history.seats_owed(index, day)
  spec has_renewed = index > 0 and epoch_day(change.on) <= term_start(history.starts_on, index)
  claim if is_last_word(history.changes, at, history.question(:plan, index, day)) {
    change.plan is some(plan)
      and seats.plan == Plan { id: plan.id, price: history.price_owed(plan, index, day) }
  }

  claim if is_last_word(history.changes, at, history.question(:users, index, day)) {
    change.users is some(users)
      and seats.users == max(users, history.minimum_owed(index))
      and (seats.users == users or users < history.minimum and index >= 0 and not has_renewed)
  }
}

// Until its term is over, a reduction below the minimum has the effect of one to the minimum.
pub proof fn only_the_part_below_the_minimum_waits(
  history: History,
  to_minimum: History,
  at: Int,
  index: Int,
  day: Int,
) {
  require to_minimum.is_same_but_asks_for(history, at, history.minimum_owed(index))
  require is_in_term(history.starts_on, index, epoch_day(history.changes[at].on))
  require history.is_below_minimum(history.changes[at], index)
  claim history.seats_owed(index, day) == to_minimum.seats_owed(index, day)

  same_minimum_before(history, to_minimum, at, index, index)
  only_its_own_days_differ(history, to_minimum, at, history.minimum_owed(index), index, day)
}

// That's through any term, so it counts the lower minimums that later renewals may have.
pub proof fn asking_for_fewer_users_never_costs_more(
  history: History,
  fewer: History,
  at: Int,
  users: Users,
  index: Int,
) {
  require fewer.is_same_but_asks_for(history, at, users)
  require history.changes[at].users is some(asked) and users <= asked
  claim fewer.cost_through(index) <= history.cost_through(index)

  decreases history.starts_on.year + index + 1

  if history.starts_on.year + index >= 0 {
    asking_for_fewer_users_never_costs_more(history, fewer, at, users, index - 1)
    no_higher_minimum(history, fewer, at, users, index)
    spec length = term_length(history.starts_on, index)
    prove every offset in 0..length {
      fewer.days_owed(index)[offset].plan == history.days_owed(index)[offset].plan
        and fewer.days_owed(index)[offset].users <= history.days_owed(index)[offset].users
    } by {
      only_its_own_days_differ(
        history,
        fewer,
        at,
        users,
        index,
        term_start(history.starts_on, index) + offset,
      )
    }

    proration.fewer_users_cost_less(
      fewer.days_owed(index),
      history.days_owed(index),
      length,
      length,
    )
  }
}

// A renewal never raises the minimum, and only lowers it to the users that the new term begins
// with.
pub proof fn the_minimum_falls_only_with_the_users(history: History, index: Int) {
  require index > 0

  spec first_day = history.seats_owed(index, term_start(history.starts_on, index))
  claim history.minimum_owed(index) == min(history.minimum_owed(index - 1), first_day.users)
}

// A contract that has ended by a renewal has nothing to charge for that term, or for a later one.
pub proof fn no_term_after_the_end_costs_anything(history: History, term: Term) {
  require term.is_of(history.starts_on), history.ends_on() is some(end) and end <= term.starts_on
  claim history.term_cost(term.index) == 0

  spec length = term_length(history.starts_on, term.index)
  prove history.is_cancelled_from(epoch_day(term.starts_on))
    and history.minimum_owed(term.index) == 0
  prove every offset in 0..length { history.days_owed(term.index)[offset].users == 0 } by {
    prove history.is_cancelled_on(epoch_day(term.starts_on) + offset)
  }

  // None of its days has any users, whatever their plan and price.
  no_users_cost_nothing(history.days_owed(term.index), length, length)
}

// ## The order of the changes

// Changes can be entered in any order, as long as a correction still follows what it corrects.
pub proof fn the_order_of_changes_is_ignored(a: History, b: History, index: Int, day: Int) {
  require a.is_same_but_for_order(b)
  claim a.seats_owed(index, day) == b.seats_owed(index, day)

  same_minimum(a, b, index)
  same_answer(a, b, a.question(:plan, index, day))
  same_answer(a, b, a.question(:users, index, day))
  same_answer(a, b, a.question(:price(a.plan_owed(index, day).id), index, day))
}

pub proof fn the_cost_ignores_the_order(a: History, b: History, index: Int) {
  require a.is_same_but_for_order(b)
  claim a.cost_through(index) == b.cost_through(index)

  decreases a.starts_on.year + index + 1

  if a.starts_on.year + index >= 0 {
    the_cost_ignores_the_order(a, b, index - 1)
    prove every offset in 0..term_length(a.starts_on, index) {
      a.days_owed(index)[offset] == b.days_owed(index)[offset]
    } by {
      the_order_of_changes_is_ignored(a, b, index, term_start(a.starts_on, index) + offset)
    }
  }
}

// If no two changes set the same thing on the same day, then any order at all will do.
pub proof fn any_shuffle_is_the_same_history(a: History, b: History) {
  require a.is_signed_like(b), is_permutation(a.changes, b.changes)
  require every day: Date {
    plans_set_on(a.changes, day).size <= 1 and users_set_on(a.changes, day).size <= 1
  }

  require every day: Date {
    every plan_id: Int { prices_set_on(a.changes, plan_id, day).size <= 1 }
  }

  claim a.is_same_but_for_order(b)

  prove every day: Date {
    every plan_id: Int {
      prices_set_on(a.changes, plan_id, day) == prices_set_on(b.changes, plan_id, day)
    }
  } by {
    prove is_permutation(
      prices_set_on(a.changes, plan_id, day),
      prices_set_on(b.changes, plan_id, day),
    )
  }

  prove every day: Date {
    plans_set_on(a.changes, day) == plans_set_on(b.changes, day)
      and users_set_on(a.changes, day) == users_set_on(b.changes, day)
  } by {
    prove is_permutation(plans_set_on(a.changes, day), plans_set_on(b.changes, day))
    prove is_permutation(users_set_on(a.changes, day), users_set_on(b.changes, day))
  }
}

pub spec fn History.is_same_but_for_order(self, other: History) -> Bool {
  @is_signed_like(other) and every day: Date {
    plans_set_on(@changes, day) == plans_set_on(other.changes, day)
      and users_set_on(@changes, day) == users_set_on(other.changes, day)
      and every plan_id: Int {
        prices_set_on(@changes, plan_id, day) == prices_set_on(other.changes, plan_id, day)
      }
  }
}

pub spec fn History.is_signed_like(self, other: History) -> Bool {
  @starts_on == other.starts_on
    and @signed == other.signed
    and @signed_prices == other.signed_prices
    and @minimum == other.minimum
}

spec fn plans_set_on(changes: [Change], day: Date) -> [Change] {
  changes.filter(change => change.on == day and change.plan is not none)
}

spec fn users_set_on(changes: [Change], day: Date) -> [Change] {
  changes.filter(change => change.on == day and change.users is not none)
}

spec fn prices_set_on(changes: [Change], plan_id: Int, day: Date) -> [Change] {
  changes.filter(change => change.on == day and agreed_for(change.prices, plan_id) is not none)
}

// ## What the claims mean by a history
// These are the rules in NOTES.md. An `index` is a term's, and a numbered day is an `epoch_day`.

// What all of a history's days cost, from the year 0 to the end of this term.
pub spec fn History.cost_through(self, index: Int) -> Int {
  decreases @starts_on.year + index + 1

  if @starts_on.year + index < 0 { 0 } else { @cost_through(index - 1) + @term_cost(index) }
}

pub spec fn History.term_cost(self, index: Int) -> Int {
  proration.cost(@days_owed(index), term_length(@starts_on, index))
}

pub spec fn History.days_owed(self, index: Int) -> [Seats] {
  first_day = term_start(@starts_on, index)
  range_list(0, term_length(@starts_on, index))
    .map(offset => @seats_owed(index, first_day + offset))
}

pub spec fn History.seats_on(self, day: Date) -> Seats {
  @seats_owed(term_index(@starts_on, day), epoch_day(day))
}

pub spec fn History.seats_owed(self, index: Int, day: Int) -> Seats {
  plan = @plan_owed(index, day)
  Seats {
    plan: Plan { id: plan.id, price: @price_owed(plan, index, day) },
    users: max(@users_asked(index, day), @minimum_owed(index)),
  }
}

// The last price that's been agreed by this day, after the renewals since, or else the list price.
pub spec fn History.price_owed(self, plan: Plan, index: Int, day: Int) -> Price {
  if last_word(@changes, @question(:price(plan.id), index, day)) is some(change)
      and agreed_for(change.prices, plan.id) is some(agreed) {
    return if index < 0 {
      agreed.price_cents
    } else {
      agreed.risen(index - term_index(@starts_on, change.on))
    }
  }

  if agreed_for(@signed_prices, plan.id) is some(signed) { signed.risen(index) } else { plan.price }
}

spec fn History.plan_owed(self, index: Int, day: Int) -> Plan {
  last_word(@changes, @question(:plan, index, day))?.plan else @signed.plan
}

// The last number of users that's been asked for by this day.
spec fn History.users_asked(self, index: Int, day: Int) -> Users {
  last_word(@changes, @question(:users, index, day))?.users
    else if index < 0 { 0 } else { @signed.users }
}

pub spec fn History.minimum_owed(self, index: Int) -> Users {
  claim result <= @minimum

  if index < 0 { return 0 }
  if index == 0 { return @minimum }
  min(@minimum_owed(index - 1), @users_asked(index, term_start(@starts_on, index)))
}

pub spec fn History.is_below_minimum(self, change: Change, index: Int) -> Bool {
  change.users is some(users) and users < @minimum_owed(index)
}

pub spec fn History.is_waiting(self, change: Change, index: Int) -> Bool {
  at_renewal = @seats_owed(index + 1, term_start(@starts_on, index + 1))
  @is_below_minimum(change, index) and change.users == some(at_renewal.users)
}

// Whether a cancellation is the last word on the users, on this day and on every later one.
pub spec fn History.is_cancelled_from(self, day: Int) -> Bool {
  every later: Int { later < day or @is_cancelled_on(later) }
}

spec fn History.is_cancelled_on(self, day: Int) -> Bool {
  last_word(@changes, @question(:users, 0, day)) is some(change) and change.is_cancellation
}

// Whether the change at `at` is the last word on the users for its own day, isn't a cancellation,
// and isn't dated before `since`.
spec fn History.is_comeback(self, at: Int, since: Date) -> Bool {
  @changes.get(at) is some(change)
    and not change.is_cancellation
    and change.on >= since
    and is_last_word(@changes, at, @question(:users, 0, epoch_day(change.on)))
}

// Whether this is the other history, except that the change at `at` asks for these users. Either's
// may be a cancellation.
pub spec fn History.is_same_but_asks_for(self, other: History, at: Int, users: Users) -> Bool {
  @is_signed_like(other)
    and @changes.size == other.changes.size
    and 0 <= at < other.changes.size
    and every place, change in other.changes {
      ours = @changes[place]
      if place == at {
        (ours.on, ours.plan, ours.users, ours.prices)
          == (change.on, change.plan, some(users), change.prices)
      } else {
        ours == change
      }
    }
}

type Topic = plan | users | price(plan_id: Int)
spec data Question { topic: Topic, since: Date?, day: Int }

spec fn History.question(self, topic: Topic, index: Int, day: Int) -> Question {
  Question { topic, since: if index < 0 { none } else { @starts_on }, day }
}

spec fn answers(change: Change, question: Question) -> Bool {
  is_on_topic = match question.topic {
    :plan => change.plan is not none
    :users => change.users is not none
    :price(plan_id) => agreed_for(change.prices, plan_id) is not none
  }

  is_too_early = question.since is some(since) and change.on < since
  is_on_topic and not is_too_early and epoch_day(change.on) <= question.day
}

// Whether no other change that answers the question has a later date, or corrects this one.
spec fn is_last_word(changes: [Change], at: Int, question: Question) -> Bool {
  0 <= at < changes.size and answers(changes[at], question) and every other, change in changes {
    if answers(change, question) {
      change.on < changes[at].on or change.on == changes[at].on and other <= at
    }
  }
}

spec fn last_word(changes: [Change], question: Question) -> Change? {
  changes.get(last_word_at(changes, question))
}

spec fn last_word_at(changes: [Change], question: Question) -> Int {
  claim if changes.any(change => answers(change, question)) {
    is_last_word(changes, result, question)
  } else {
    result == -1
  }

  last = changes.last() else return -1
  best = last_word_at(changes[..changes.size - 1], question)
  if answers(last, question) and (best < 0 or changes[best].on <= last.on) {
    changes.size - 1
  } else {
    best
  }
}

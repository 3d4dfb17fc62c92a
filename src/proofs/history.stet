// Steps of the proofs in history.stet and theorems/history.stet.
part of history

proof fn same_minimum(a: History, b: History, index: Int) {
  require a.is_same_but_for_order(b)
  claim a.minimum_owed(index) == b.minimum_owed(index)

  if index > 0 {
    same_minimum(a, b, index - 1)
    same_answer(a, b, a.question(:users, index, term_start(a.starts_on, index)))
  }
}

proof fn same_answer(a: History, b: History, question: Question) {
  require a.is_same_but_for_order(b)
  claim last_word(a.changes, question) == last_word(b.changes, question)

  // Neither's answer is earlier than the other's, so they're the same.
  no_earlier_answer(a, b, question)
  no_earlier_answer(b, a, question)
}

proof fn no_earlier_answer(a: History, b: History, question: Question) {
  require a.is_same_but_for_order(b)
  claim if last_word(a.changes, question) is some(ours) {
    last_word(b.changes, question) is some(theirs) and (theirs.on > ours.on or theirs == ours)
  }

  if last_word(a.changes, question) is some(Change { on, .. }) {
    one_day_decides(a.changes, question, on)
    one_day_decides(b.changes, question, on)
  }
}

spec fn set_on(changes: [Change], topic: Topic, day: Date) -> [Change] {
  match topic {
    :plan => plans_set_on(changes, day)
    :users => users_set_on(changes, day)
    :price(plan_id) => prices_set_on(changes, plan_id, day)
  }
}

proof fn one_day_decides(changes: [Change], question: Question, day: Date) {
  spec of_day = last_word(set_on(changes, question.topic, day), question)
  claim if last_word(changes, question) is some(found) and found.on == day { of_day == some(found) }
  claim if of_day is not none {
    last_word(changes, question) is some(found) and found.on >= day
  }

  if changes.size > 0 { one_day_decides(changes[..changes.size - 1], question, day) }
}

proof fn same_minimum_before(history: History, to_minimum: History, at: Int, own: Int, index: Int) {
  require to_minimum.is_same_but_asks_for(history, at, history.minimum_owed(own)), index <= own
  require is_in_term(history.starts_on, own, epoch_day(history.changes[at].on))
  require history.is_below_minimum(history.changes[at], own)
  claim history.minimum_owed(index) == to_minimum.minimum_owed(index)

  if index > 0 {
    same_minimum_before(history, to_minimum, at, own, index - 1)
    terms.terms_are_in_order(history.starts_on, index, own)
    spec renewal = term_start(history.starts_on, index)
    only_its_own_days_differ(history, to_minimum, at, history.minimum_owed(own), index, renewal)
  }
}

proof fn no_higher_minimum(history: History, fewer: History, at: Int, users: Users, index: Int) {
  require fewer.is_same_but_asks_for(history, at, users)
  require history.changes[at].users is some(asked) and users <= asked
  claim fewer.minimum_owed(index) <= history.minimum_owed(index)

  if index > 0 {
    no_higher_minimum(history, fewer, at, users, index - 1)
    only_its_own_days_differ(history, fewer, at, users, index, term_start(history.starts_on, index))
  }
}

proof fn only_its_own_days_differ(
  history: History,
  other: History,
  at: Int,
  users: Users,
  index: Int,
  day: Int,
) {
  require other.is_same_but_asks_for(history, at, users), history.changes[at].users is not none

  spec is_own = last_word_at(history.changes, history.question(:users, index, day)) == at
  claim other.users_owed_without_minimum(index, day)
    == if is_own { users } else { history.users_owed_without_minimum(index, day) }
  claim other.plan_owed(index, day) == history.plan_owed(index, day)

  spec plan = history.plan_owed(index, day)
  claim other.price_owed(plan, index, day) == history.price_owed(plan, index, day)

  same_last_word_at(history.changes, other.changes, history.question(:users, index, day))
  same_last_word_at(history.changes, other.changes, history.question(:plan, index, day))
  same_last_word_at(history.changes, other.changes, history.question(:price(plan.id), index, day))
}

proof fn same_last_word_at(a: [Change], b: [Change], question: Question) {
  require a.size == b.size
  require every at, change in a {
    change.on == b[at].on and answers(change, question) == answers(b[at], question)
  }

  claim last_word_at(a, question) == last_word_at(b, question)
}

proof fn no_minimum_after_cancelling(history: History, cancelled: Date, day: Date) {
  require history.is_cancelled_from(epoch_day(cancelled))

  spec own = term_index(history.starts_on, cancelled)
  spec index = term_index(history.starts_on, day)
  claim own >= 0 and (index <= own or history.minimum_owed(index) == 0)

  prove history.is_cancelled_on(epoch_day(cancelled))
  terms.the_first_term_begins_at_the_start(history.starts_on)
  terms.terms_are_in_order(history.starts_on, own + 1, 0)
  terms.terms_are_in_order(history.starts_on, own + 1, index)
  if index > own {
    prove history.is_cancelled_on(term_start(history.starts_on, index))
  }
}

proof fn a_comeback_is_not_cancelled(history: History, at: Int, since: Date) {
  require history.is_comeback(at, since)

  spec day = epoch_day(history.changes[at].on)
  claim not history.is_cancelled_from(day)

  prove not history.is_cancelled_on(day)
}

proof fn empty_terms_cost_nothing(history: History, first: Int, index: Int) {
  require index < first <= 0
  require every change in history.changes {
    term_start(history.starts_on, first) <= epoch_day(change.on)
  }

  claim history.cost_owed_through(index) == 0

  decreases history.starts_on.year + index + 1

  if history.starts_on.year + index >= 0 {
    empty_terms_cost_nothing(history, first, index - 1)
    spec length = term_length(history.starts_on, index)
    no_users_cost_nothing(history.days_owed(index), length, length)
  }
}

proof fn no_users_cost_nothing(daily: [Seats], until: Int, length: proration.TermLength) {
  require every seats in daily { seats.users == 0 }
  claim proration.cost_until(daily, until, length) == 0
}

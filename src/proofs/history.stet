// Steps of the proofs in history.stet.
part of history

proof fn same_minimum(a: History, b: History, index: Int) {
  require a.is_same_but_for_order(b)
  claim a.minimum_owed(index) == b.minimum_owed(index)

  if index > 0 {
    same_minimum(a, b, index - 1)
    same_answer(a, b, a.question(:users(0), index, term_start(a.starts_on, index)))
  }
}

proof fn same_answer(a: History, b: History, question: Question) {
  require a.is_same_but_for_order(b)
  claim last_word(a.changes, question) == last_word(b.changes, question)

  // Neither's answer is earlier than the other's, so they're the same.
  no_earlier_answer(a, b, question)
  no_earlier_answer(b, a, question)
}

proof fn no_earlier_answer(a: History, b: History, question: Question) {
  require a.is_same_but_for_order(b)
  claim if last_word(a.changes, question) is some(ours) {
    last_word(b.changes, question) is some(theirs) and (theirs.on > ours.on or theirs == ours)
  }

  if last_word(a.changes, question) is some(Change { on, .. }) {
    one_day_decides(a.changes, question, on)
    one_day_decides(b.changes, question, on)
  }
}

spec fn set_on(changes: [Change], topic: Topic, day: Date) -> [Change] {
  if topic is :plan { plans_set_on(changes, day) } else { users_set_on(changes, day) }
}

proof fn one_day_decides(changes: [Change], question: Question, day: Date) {
  spec of_day = last_word(set_on(changes, question.topic, day), question)
  claim if last_word(changes, question) is some(found) and found.on == day { of_day == some(found) }
  claim if of_day is not none {
    last_word(changes, question) is some(found) and found.on >= day
  }

  if changes.size > 0 { one_day_decides(changes[..changes.size - 1], question, day) }
}

proof fn minimum_without(history: History, without: History, at: Int, own: Int, index: Int) {
  require 0 <= at < history.changes.size, index <= own
  require without.is_signed_like(history) and without.changes == history.changes.without(at)
  require is_in_term(history.starts_on, own, epoch_day(history.changes[at].on))
  require history.is_below_minimum(history.changes[at], own)
  claim history.minimum_owed(index) == without.minimum_owed(index)

  if index > 0 {
    minimum_without(history, without, at, own, index - 1)
    terms.terms_are_in_order(history.starts_on, index, own)
    answer_without(
      history.changes,
      at,
      history.question(:users(0), index, term_start(history.starts_on, index)),
    )
  }
}

proof fn answer_without(changes: [Change], at: Int, question: Question) {
  require 0 <= at < changes.size, last_word_at(changes, question) != at
  claim last_word(changes.without(at), question) == last_word(changes, question)
}

proof fn empty_terms_cost_nothing(history: History, first: Int, index: Int) {
  require index < first <= 0
  require every change in history.changes {
    term_start(history.starts_on, first) <= epoch_day(change.on)
  }

  claim history.cost_through(index) == 0

  decreases history.starts_on.year + index + 1

  if history.starts_on.year + index >= 0 {
    empty_terms_cost_nothing(history, first, index - 1)
    spec length = term_length(history.starts_on, index)
    no_users_cost_nothing(history.days_owed(index), length, length)
  }
}

proof fn no_users_cost_nothing(daily: [Seats], until: Int, length: proration.TermLength) {
  require every seats in daily { seats.users == 0 }
  claim proration.cost_until(daily, until, length) == 0
}

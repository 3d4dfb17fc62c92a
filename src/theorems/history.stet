// What holds of every history. None of this runs.
part of history

// ## What a customer can count on

// A change is in force from its date until another replaces it. Only a number of users that's below
// its term's minimum is raised, to that minimum, and then only until the next renewal.
pub proof fn a_change_takes_effect(history: History, at: Int, index: Int, day: Int) {
  require 0 <= at < history.changes.size, is_in_term(history.starts_on, index, day)

  spec change = history.changes[at]
  spec seats = history.seats_owed(index, day)
  spec has_renewed = index > 0 and epoch_day(change.on) <= term_start(history.starts_on, index)
  claim if is_last_word(history.changes, at, history.question(:plan, index, day)) {
    change.plan is some(plan)
      and seats.plan == Plan { id: plan.id, price: history.price_owed(plan, index, day) }
  }

  claim if is_last_word(history.changes, at, history.question(:users, index, day)) {
    change.users is some(users)
      and seats.users == max(users, history.minimum_owed(index))
      and (seats.users == users or users < history.minimum and index >= 0 and not has_renewed)
  }
}

// Until its term is over, a reduction below the minimum has the effect of one to the minimum.
pub proof fn only_the_part_below_the_minimum_waits(
  history: History,
  to_minimum: History,
  at: Int,
  index: Int,
  day: Int,
) {
  require to_minimum.is_same_but_asks_for(history, at, history.minimum_owed(index))
  require is_in_term(history.starts_on, index, epoch_day(history.changes[at].on))
  require history.is_below_minimum(history.changes[at], index)
  claim history.seats_owed(index, day) == to_minimum.seats_owed(index, day)

  same_minimum_before(history, to_minimum, at, index, index)
  only_its_own_days_differ(history, to_minimum, at, history.minimum_owed(index), index, day)
}

// That's through any term, so it counts the lower minimums that later renewals may have.
pub proof fn asking_for_fewer_users_never_costs_more(
  history: History,
  fewer: History,
  at: Int,
  users: Users,
  index: Int,
) {
  require fewer.is_same_but_asks_for(history, at, users)
  require history.changes[at].users is some(asked) and users <= asked
  claim fewer.cost_owed_through(index) <= history.cost_owed_through(index)

  decreases history.starts_on.year + index + 1

  if history.starts_on.year + index >= 0 {
    asking_for_fewer_users_never_costs_more(history, fewer, at, users, index - 1)
    no_higher_minimum(history, fewer, at, users, index)
    spec length = term_length(history.starts_on, index)
    prove every offset in 0..length {
      fewer.days_owed(index)[offset].plan == history.days_owed(index)[offset].plan
        and fewer.days_owed(index)[offset].users <= history.days_owed(index)[offset].users
    } by {
      only_its_own_days_differ(
        history,
        fewer,
        at,
        users,
        index,
        term_start(history.starts_on, index) + offset,
      )
    }

    proration.fewer_users_cost_less(
      fewer.days_owed(index),
      history.days_owed(index),
      length,
      length,
    )
  }
}

// A renewal never raises the minimum, and only lowers it to the users that the new term begins
// with.
pub proof fn the_minimum_falls_only_with_the_users(history: History, index: Int) {
  require index > 0

  spec first_day = history.seats_owed(index, term_start(history.starts_on, index))
  claim history.minimum_owed(index) == min(history.minimum_owed(index - 1), first_day.users)
}

// A contract that has ended by a renewal has nothing to charge for that term, or for a later one.
pub proof fn no_term_after_the_end_costs_anything(history: History, term: Term) {
  require term.is_of(history.starts_on), history.ends_on() is some(end) and end <= term.starts_on
  claim history.cost_owed_in(term.index) == 0

  spec length = term_length(history.starts_on, term.index)
  prove history.is_cancelled_from(epoch_day(term.starts_on))
    and history.minimum_owed(term.index) == 0
  prove every offset in 0..length { history.days_owed(term.index)[offset].users == 0 } by {
    prove history.is_cancelled_on(epoch_day(term.starts_on) + offset)
  }

  // None of its days has any users, whatever their plan and price.
  no_users_cost_nothing(history.days_owed(term.index), length, length)
}

// ## The order of the changes

// Changes can be entered in any order, as long as a correction still follows what it corrects.
pub proof fn the_order_of_changes_is_ignored(a: History, b: History, index: Int, day: Int) {
  require a.is_same_but_for_order(b)
  claim a.seats_owed(index, day) == b.seats_owed(index, day)

  same_minimum(a, b, index)
  same_answer(a, b, a.question(:plan, index, day))
  same_answer(a, b, a.question(:users, index, day))
  same_answer(a, b, a.question(:price(a.plan_owed(index, day).id), index, day))
}

pub proof fn the_cost_ignores_the_order(a: History, b: History, index: Int) {
  require a.is_same_but_for_order(b)
  claim a.cost_owed_through(index) == b.cost_owed_through(index)

  decreases a.starts_on.year + index + 1

  if a.starts_on.year + index >= 0 {
    the_cost_ignores_the_order(a, b, index - 1)
    prove every offset in 0..term_length(a.starts_on, index) {
      a.days_owed(index)[offset] == b.days_owed(index)[offset]
    } by {
      the_order_of_changes_is_ignored(a, b, index, term_start(a.starts_on, index) + offset)
    }
  }
}

// If no two changes set the same thing on the same day, then any order at all will do.
pub proof fn any_shuffle_is_the_same_history(a: History, b: History) {
  require a.is_signed_like(b), is_permutation(a.changes, b.changes)
  require every day: Date {
    plans_set_on(a.changes, day).size <= 1 and users_set_on(a.changes, day).size <= 1
  }

  require every day: Date {
    every plan_id: Int { prices_set_on(a.changes, plan_id, day).size <= 1 }
  }

  claim a.is_same_but_for_order(b)

  prove every day: Date {
    every plan_id: Int {
      prices_set_on(a.changes, plan_id, day) == prices_set_on(b.changes, plan_id, day)
    }
  } by {
    prove is_permutation(
      prices_set_on(a.changes, plan_id, day),
      prices_set_on(b.changes, plan_id, day),
    )
  }

  prove every day: Date {
    plans_set_on(a.changes, day) == plans_set_on(b.changes, day)
      and users_set_on(a.changes, day) == users_set_on(b.changes, day)
  } by {
    prove is_permutation(plans_set_on(a.changes, day), plans_set_on(b.changes, day))
    prove is_permutation(users_set_on(a.changes, day), users_set_on(b.changes, day))
  }
}

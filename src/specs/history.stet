// What the claims mean by a history. These are the rules in NOTES.md and README.md, and none of
// this runs. An `index` is a term's, and a numbered day is an `epoch_day`.
//
// Each rule here has `owed` in its name, or begins with `is_`. No method of History that runs does.
part of history

// ## What's owed

// What all of a history's days cost, from the year 0 to the end of this term.
pub spec fn History.cost_owed_through(self, index: Int) -> Int {
  decreases @starts_on.year + index + 1

  if @starts_on.year + index < 0 { 0 } else { @cost_owed_through(index - 1) + @cost_owed_in(index) }
}

pub spec fn History.cost_owed_in(self, index: Int) -> Int {
  proration.cost(@days_owed(index), term_length(@starts_on, index))
}

pub spec fn History.days_owed(self, index: Int) -> [Seats] {
  first_day = term_start(@starts_on, index)
  range_list(0, term_length(@starts_on, index))
    .map(offset => @seats_owed(index, first_day + offset))
}

pub spec fn History.seats_owed_on(self, day: Date) -> Seats {
  @seats_owed(term_index(@starts_on, day), epoch_day(day))
}

pub spec fn History.seats_owed(self, index: Int, day: Int) -> Seats {
  plan = @plan_owed(index, day)
  Seats {
    plan: Plan { id: plan.id, price: @price_owed(plan, index, day) },
    users: max(@users_owed_without_minimum(index, day), @minimum_owed(index)),
  }
}

// The last price that's been agreed by this day, after the renewals since, or else the list price.
pub spec fn History.price_owed(self, plan: ListedPlan, index: Int, day: Int) -> Price {
  if last_word(@changes, @question(:price(plan.id), index, day)) is some(change)
      and agreed_for(change.prices, plan.id) is some(agreed) {
    return if index < 0 {
      agreed.price_cents
    } else {
      agreed.risen(index - term_index(@starts_on, change.on))
    }
  }

  if agreed_for(@signed_prices, plan.id) is some(signed) {
    signed.risen(index)
  } else {
    plan.list_price
  }
}

spec fn History.plan_owed(self, index: Int, day: Int) -> ListedPlan {
  last_word(@changes, @question(:plan, index, day))?.plan else @signed_plan
}

// The last number of users that's been asked for by this day.
spec fn History.users_owed_without_minimum(self, index: Int, day: Int) -> Users {
  last_word(@changes, @question(:users, index, day))?.users
    else if index < 0 { 0 } else { @signed_users }
}

pub spec fn History.minimum_owed(self, index: Int) -> Users {
  claim result <= @minimum

  if index < 0 { return 0 }
  if index == 0 { return @minimum }
  min(@minimum_owed(index - 1), @users_owed_without_minimum(index, term_start(@starts_on, index)))
}

// ## Reductions and cancellations

pub spec fn History.is_below_minimum(self, change: Change, index: Int) -> Bool {
  change.users is some(users) and users < @minimum_owed(index)
}

pub spec fn History.is_waiting(self, change: Change, index: Int) -> Bool {
  at_renewal = @seats_owed(index + 1, term_start(@starts_on, index + 1))
  @is_below_minimum(change, index) and change.users == some(at_renewal.users)
}

// Whether a cancellation is the last word on the users, on this day and on every later one.
pub spec fn History.is_cancelled_from(self, day: Int) -> Bool {
  every later: Int { later < day or @is_cancelled_on(later) }
}

spec fn History.is_cancelled_on(self, day: Int) -> Bool {
  last_word(@changes, @question(:users, 0, day)) is some(change) and change.is_cancellation
}

// Whether the change at `at` is the last word on the users for its own day, isn't a cancellation,
// and isn't dated before `since`.
spec fn History.is_comeback(self, at: Int, since: Date) -> Bool {
  @changes.get(at) is some(change)
    and not change.is_cancellation
    and change.on >= since
    and is_last_word(@changes, at, @question(:users, 0, epoch_day(change.on)))
}

// ## Comparing two histories

// Whether this is the other history, except that the change at `at` asks for these users. Either's
// may be a cancellation.
pub spec fn History.is_same_but_asks_for(self, other: History, at: Int, users: Users) -> Bool {
  @is_signed_like(other)
    and @changes.size == other.changes.size
    and 0 <= at < other.changes.size
    and every place, change in other.changes {
      ours = @changes[place]
      if place == at {
        (ours.on, ours.plan, ours.users, ours.prices)
          == (change.on, change.plan, some(users), change.prices)
      } else {
        ours == change
      }
    }
}

pub spec fn History.is_same_but_for_order(self, other: History) -> Bool {
  @is_signed_like(other) and every day: Date {
    plans_set_on(@changes, day) == plans_set_on(other.changes, day)
      and users_set_on(@changes, day) == users_set_on(other.changes, day)
      and every plan_id: Int {
        prices_set_on(@changes, plan_id, day) == prices_set_on(other.changes, plan_id, day)
      }
  }
}

pub spec fn History.is_signed_like(self, other: History) -> Bool {
  @starts_on == other.starts_on
    and @signed_plan == other.signed_plan
    and @signed_users == other.signed_users
    and @signed_prices == other.signed_prices
    and @minimum == other.minimum
}

spec fn plans_set_on(changes: [Change], day: Date) -> [Change] {
  changes.filter(change => change.on == day and change.plan is not none)
}

spec fn users_set_on(changes: [Change], day: Date) -> [Change] {
  changes.filter(change => change.on == day and change.users is not none)
}

spec fn prices_set_on(changes: [Change], plan_id: Int, day: Date) -> [Change] {
  changes.filter(change => change.on == day and agreed_for(change.prices, plan_id) is not none)
}

// ## Which change decides a day

type Topic = plan | users | price(plan_id: Int)
spec data Question { topic: Topic, since: Date?, day: Int }

spec fn History.question(self, topic: Topic, index: Int, day: Int) -> Question {
  Question { topic, since: if index < 0 { none } else { @starts_on }, day }
}

spec fn answers(change: Change, question: Question) -> Bool {
  is_on_topic = match question.topic {
    :plan => change.plan is not none
    :users => change.users is not none
    :price(plan_id) => agreed_for(change.prices, plan_id) is not none
  }

  is_too_early = question.since is some(since) and change.on < since
  is_on_topic and not is_too_early and epoch_day(change.on) <= question.day
}

// Whether no other change that answers the question has a later date, or corrects this one.
spec fn is_last_word(changes: [Change], at: Int, question: Question) -> Bool {
  0 <= at < changes.size and answers(changes[at], question) and every other, change in changes {
    if answers(change, question) {
      change.on < changes[at].on or change.on == changes[at].on and other <= at
    }
  }
}

spec fn last_word(changes: [Change], question: Question) -> Change? {
  changes.get(last_word_at(changes, question))
}

spec fn last_word_at(changes: [Change], question: Question) -> Int {
  claim if changes.any(change => answers(change, question)) {
    is_last_word(changes, result, question)
  } else {
    result == -1
  }

  last = changes.last() else return -1
  best = last_word_at(changes[..changes.size - 1], question)
  if answers(last, question) and (best < 0 or changes[best].on <= last.on) {
    changes.size - 1
  } else {
    best
  }
}

// Which plan and how many users a contract has on each day. That follows from the dates of its
// changes, and not from when they were approved or billed.
import time { Date }
import ./proration { Plan, Seats, Users }
import ./terms { Term }

pub data Change { on: Date, plan: Plan? = none, users: Users? = none }

// The changes are in the order that they were drafted, which only matters between two for one day.
pub data History { starts_on: Date, signed: Seats, minimum: Users, changes: List<Change> = [] }
  where minimum <= signed.users

pub fn History.term_on(self, day: Date) -> Term { Term.containing(@starts_on, day) }

// The terms from the earliest that has any users or changes, up to and including `last`.
pub fn History.terms_through(self, last: Term) -> List<Term> {
  earliest = @changes.map(change => change.on).min() else @starts_on
  first = min(@term_on(earliest).index, 0)
  List.filled_by(last.index - first + 1, at => Term.of(@starts_on, first + at))
}

// The seats on each day of a term.
pub fn History.daily(self, term: Term) -> List<Seats> {
  claim result.size == term.length()

  // Until its first renewal, a contract never has fewer users than its minimum.
  claim if term.index == 0 {
    every seats in result { seats.users >= @minimum }
  }

  // After that, it never has fewer than the minimum that the term renewed with.
  claim every seats in result { seats.users >= @minimum_in(term) }

  minimum = @minimum_in(term)
  List.filled_by(term.length(), offset => {
    day = term.date_at(offset)
    Seats { plan: @plan_on(term, day), users: @users_on(term, day, minimum) }
  })
}

// Returns the renewal that a change waits for, if it's a reduction below its term's minimum.
pub fn History.waits_until(self, change: Change) -> Date? {
  users = try change.users
  if users >= @minimum { return none }
  term = @term_on(change.on)
  if users < @minimum_in(term) { term.renews_on } else { none }
}

// Each renewal lowers the minimum to the users that are asked for by then. That's what lets a
// reduction that was waiting take effect.
pub fn History.minimum_in(self, term: Term) -> Users {
  claim result <= @minimum
  claim if term.index == 0 { result == @minimum }

  if term.index < 0 { return 0 }
  var minimum = @minimum
  for index in 1..term.index + 1 {
    renewed = Term.of(@starts_on, index)
    minimum = min(minimum, @users_on(renewed, renewed.starts_on, 0))
  }

  minimum
}

fn History.plan_on(self, term: Term, day: Date) -> Plan {
  change = latest(@changes, each => each.plan is not none and @reaches(each, term, day))
  change?.plan else @signed.plan
}

fn History.users_on(self, term: Term, day: Date, minimum: Users) -> Users {
  claim if term.index >= 0 and minimum <= @minimum { result >= minimum }

  change = latest(@changes, each => {
    each.users is some(users) and users >= minimum and @reaches(each, term, day)
  })

  change?.users else if term.index < 0 { 0 } else { @signed.users }
}

// An earlier start ends where the signed contract begins.
fn History.reaches(self, change: Change, term: Term, day: Date) -> Bool {
  change.on <= day and (term.index < 0 or change.on >= @starts_on)
}

// Of the changes that apply, returns the one with the latest date, and the last of those.
fn latest(changes: [Change], applies: pure fn(Change) -> Bool) -> Change? {
  claim (result is none) == not changes.any(applies)
  claim if result is some(found) {
    changes.has(found)
      and applies(found)
      and every change in changes { not applies(change) or change.on <= found.on }
  }

  var found: Change? = none
  for change in changes {
    if applies(change) and (found is none or found is some(best) and best.on <= change.on) {
      found = change
    }
  }

  found
}

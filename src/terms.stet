// A contract's years. Each term begins on an anniversary of the contract's start.
import time { Date, epoch_day }
import ./proration { Offset, TermLength }

// A date that a request may give. The range keeps every term inside the calendar.
pub type Day = Date where 2000 <= it.year <= 2199, "must be in the years 2000 to 2199"

// The contract begins with term 0. An earlier start reaches into the terms before that.
pub data Term { index: Int, starts_on: Date, renews_on: Date }

pub fn Term.of(contract_start: Date, index: Int) -> Term {
  claim result.index == index and result.is_of(contract_start)

  Term {
    index,
    starts_on: anniversary(contract_start, index),
    renews_on: anniversary(contract_start, index + 1),
  }
}

pub fn Term.containing(contract_start: Date, day: Date) -> Term {
  claim result.is_of(contract_start) and result.starts_on <= day < result.renews_on

  years = day.year - contract_start.year
  Term.of(contract_start, if day < anniversary(contract_start, years) { years - 1 } else { years })
}

fn anniversary(start: Date, years: Int) -> Date {
  claim result.year == start.year + years and result.month == start.month
  claim result.day == min(start.day, time.month_length(result.year, result.month))
  claim epoch_day(result) == term_start(start, years)

  date =
    start.plus_months(12 * years) else panic("a term is within a few centuries of its contract")
  proof time.day_number_matches_epoch_day(date)
  date
}

pub fn Term.length(self) -> TermLength {
  claim result == epoch_day(@renews_on) - epoch_day(@starts_on)

  time.days_between(@starts_on, @renews_on)
}

pub fn Term.date_at(self, offset: Int) -> Date {
  claim epoch_day(result) == epoch_day(@starts_on) + offset

  Date.from_day_number(@starts_on.day_number() + offset)
}

pub fn Term.offset_of(self, day: Date) -> Offset {
  claim result == epoch_day(day) - epoch_day(@starts_on)

  time.days_between(@starts_on, day)
}

pub fn day_before(day: Date) -> Date {
  claim epoch_day(result) == epoch_day(day) - 1

  Date.from_day_number(day.day_number() - 1)
}

// ## What the claims mean by a term
// They count days as `epoch_day` does, from 1970.

// The first day of the term with this index. No date is before the year 0, so there any rule will
// do.
pub spec fn term_start(contract_start: Date, index: Int) -> Int {
  opaque
  year = max(contract_start.year + index, 0)
  day = min(contract_start.day, time.month_length(year, contract_start.month))
  time.day_number(year, contract_start.month, day)
    - 719_468
    + 365 * min(contract_start.year + index, 0)
}

pub spec fn term_length(contract_start: Date, index: Int) -> TermLength {
  claim result == term_start(contract_start, index + 1) - term_start(contract_start, index)
  proof a_term_is_a_year(contract_start, index)

  term_start(contract_start, index + 1) - term_start(contract_start, index)
}

pub spec fn is_in_term(contract_start: Date, index: Int, day: Int) -> Bool {
  term_start(contract_start, index) <= day < term_start(contract_start, index + 1)
}

pub spec fn term_index(contract_start: Date, day: Date) -> Int {
  opaque

  claim is_in_term(contract_start, result, epoch_day(day))

  years = day.year - contract_start.year
  proof time.day_number_matches_epoch_day(day)
  if epoch_day(day) < term_start(contract_start, years) { years - 1 } else { years }
}

pub spec fn Term.is_of(self, contract_start: Date) -> Bool {
  @starts_on.year == contract_start.year + @index
    and epoch_day(@starts_on) == term_start(contract_start, @index)
    and epoch_day(@renews_on) == term_start(contract_start, @index + 1)
}

pub proof fn a_term_is_a_year(contract_start: Date, index: Int) {
  claim 365 <= term_start(contract_start, index + 1) - term_start(contract_start, index) <= 366
}

pub proof fn the_first_term_begins_at_the_start(contract_start: Date) {
  claim term_start(contract_start, 0) == epoch_day(contract_start)

  time.day_number_matches_epoch_day(contract_start)
}

// So no day is in two terms.
pub proof fn terms_are_in_order(contract_start: Date, earlier: Int, later: Int) {
  claim if earlier <= later {
    term_start(contract_start, earlier) + (later - earlier) <= term_start(contract_start, later)
  }

  decreases later - earlier

  if earlier < later { terms_are_in_order(contract_start, earlier, later - 1) }
}

pub proof fn a_day_has_one_term(contract_start: Date, index: Int, day: Date) {
  claim (epoch_day(day) < term_start(contract_start, index))
    == (term_index(contract_start, day) < index)
  claim is_in_term(contract_start, index, epoch_day(day))
    == (term_index(contract_start, day) == index)
}

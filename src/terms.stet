// A contract's years. Each term begins on an anniversary of the contract's start.
import time { Date }
import ./proration { Offset, TermLength }

// A date that a request may give. The range keeps every term inside the calendar.
pub type Day = Date where 2000 <= it.year <= 2199, "must be in the years 2000 to 2199"

// The contract begins with term 0. An earlier start reaches into the terms before that.
pub data Term { index: Int, starts_on: Date, renews_on: Date }

pub fn Term.of(contract_start: Date, index: Int) -> Term {
  Term {
    index,
    starts_on: anniversary(contract_start, index),
    renews_on: anniversary(contract_start, index + 1),
  }
}

pub fn Term.containing(contract_start: Date, day: Date) -> Term {
  years = day.year - contract_start.year
  Term.of(contract_start, if day < anniversary(contract_start, years) { years - 1 } else { years })
}

fn anniversary(start: Date, years: Int) -> Date {
  start.plus_months(12 * years) else panic("a term is within a few centuries of its contract")
}

pub fn Term.length(self) -> TermLength { time.days_between(@starts_on, @renews_on) }

pub fn Term.date_at(self, offset: Int) -> Date {
  Date.from_day_number(@starts_on.day_number() + offset)
}

pub fn Term.offset_of(self, day: Date) -> Offset { time.days_between(@starts_on, day) }

pub fn day_before(day: Date) -> Date { Date.from_day_number(day.day_number() - 1) }

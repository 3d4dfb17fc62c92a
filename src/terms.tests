import ./model { date }

test "a term has a leap day if one falls in it" {
  expect Term.of(date("2027-03-01"), 0).length() == 366
  expect Term.of(date("2027-03-01"), 1).length() == 365
  expect Term.of(date("2027-03-01"), -1).starts_on == date("2026-03-01")
}

test "a contract that starts on February 29 returns to it in leap years" {
  expect Term.of(date("2028-02-29"), 0).renews_on == date("2029-02-28")
  expect Term.of(date("2028-02-29"), 3).renews_on == date("2032-02-29")
}

test "every day is in the term that's found for it" {
  for start in ["2028-02-29", "2027-01-01", "2027-12-31", "2027-03-01"] {
    for day in date("2023-01-01").through(date("2033-01-01")) {
      term = Term.containing(date(start), day)
      expect term.offset_of(day) < term.length() and term.date_at(term.offset_of(day)) == day
    }
  }
}

import ./proration { Offset, Plan, Users }

const basic = Plan { id: 1, price: 36_500 }  // a dollar a day
const pro = Plan { id: 2, price: 73_000 }

fn span(plan: Plan, users: Users, from: Offset, until: Offset = 365) -> Span {
  Span { seats: Seats { plan, users }, from, until }
}

fn days(spans: [Span]) -> List<Seats> {
  spans.flat_map(each => List.filled(each.until - each.from, each.seats))
}

fn ten_all_year() -> Charge { Charge { line_id: 7, span: span(basic, 10, 0) } }

test "nothing is issued if the right seats were charged" {
  expect difference([ten_all_year()], days([span(basic, 10, 0)]), 365).is_empty()
}

test "only the added users are charged" {
  entries = difference([ten_all_year()], days([span(basic, 10, 0, 100), span(basic, 15, 100)]), 365)
  expect entries == [Entry { span: span(basic, 5, 100), cites: none }]
  expect entries[0].cents(365) == 132_500
}

test "a switch of plan credits the old one and charges the new one" {
  entries = difference([ten_all_year()], days([span(basic, 10, 0, 100), span(pro, 10, 100)]), 365)
  expect entries == [
    Entry { span: span(basic, 10, 100), cites: 7 },
    Entry { span: span(pro, 10, 100), cites: none },
  ]
  expect entries.map(entry => entry.cents(365)) == [-265_000, 530_000]
}

test "a reduction is credited to the line that first charged, and then to the next" {
  charges = [ten_all_year(), Charge { line_id: 8, span: span(basic, 5, 100) }]
  before = [span(basic, 10, 0, 100), span(basic, 15, 100, 200)]
  expect difference(charges, days(before + [span(basic, 12, 200)]), 365)
    == [Entry { span: span(basic, 3, 200), cites: 7 }]
  expect difference(charges, days(before + [span(basic, 4, 200)]), 365) == [
    Entry { span: span(basic, 1, 200), cites: 8 },
    Entry { span: span(basic, 10, 200), cites: 7 },
  ]
}

test "days that have been credited aren't credited again" {
  charge = Charge { ..ten_all_year(), credited: [span(basic, 4, 100, 200)] }
  expect difference([charge], days([span(basic, 0, 0)]), 365).map(entry => entry.span)
    == [span(basic, 10, 0, 100), span(basic, 6, 100, 200), span(basic, 10, 200)]
}

fn seats(price: Price, users: Users) -> Seats { Seats { plan: Plan { id: 1, price }, users } }

test "a part of a year is rounded for one user, and then multiplied" {
  // $100 for 184 of 365 days is $50.411.
  span = Span { seats: seats(10_000, 7), from: 181, until: 365 }
  expect span.cents_per_user(365) == 5041 and span.cents(365) == 35_287
}

test "a year costs its price wherever it's cut" (price: Price, users: Users, length: TermLength) {
  for cut in 1..length {
    first = Span { seats: seats(price, users), from: 0, until: cut }
    rest = Span { seats: seats(price, users), from: cut, until: length }
    expect first.cents(length) + rest.cents(length) == price * users
  }
}

test "days with the same seats become one span, and days with no users none" {
  (five, nobody, six) = (seats(100, 5), seats(100, 0), seats(100, 6))
  daily = List.filled(10, five) + List.filled(20, nobody) + List.filled(334, five) + [six]
  expect spans_of(daily, 365) == [
    Span { seats: five, from: 0, until: 10 },
    Span { seats: five, from: 30, until: 364 },
    Span { seats: six, from: 364, until: 365 },
  ]
}

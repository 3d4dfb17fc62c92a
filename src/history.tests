import ./model { date }
import ./prices { Agreed }

const basic = ListedPlan { id: 1, list_price: 10_000 }
const pro = ListedPlan { id: 2, list_price: 25_000 }

fn at_list_price(plan: ListedPlan) -> Plan { Plan { id: plan.id, price: plan.list_price } }

// 20 users of the basic plan from the start of 2027, with a minimum of 10.
fn history(changes: List<Change>) -> History {
  History {
    starts_on: date("2027-01-01"),
    signed_plan: basic,
    signed_users: 20,
    minimum: 10,
    changes,
  }
}

fn users_from(day: Str, users: Users) -> Change { Change { on: date(day), users } }

fn History.on(self, day: Str) -> Seats {
  term = @term_on(date(day))
  @daily(term)[term.offset_of(date(day))]
}

fn History.users_at(self, days: [Str]) -> List<Int> { days.map(day => Int(@on(day).users)) }

test "a backdated change holds until the next one, whichever was entered first" {
  (june, march) = (users_from("2027-06-01", 30), users_from("2027-03-01", 25))
  for contract in [history([june, march]), history([march, june])] {
    expect contract.users_at(["2027-02-28", "2027-03-01", "2027-05-31", "2027-06-01", "2029-01-01"])
      == [20, 25, 25, 30, 30]
  }
}

test "the plan and the users change apart from each other" {
  contract = history([users_from("2027-06-01", 30), Change { on: date("2027-03-01"), plan: pro }])
  expect contract.on("2027-03-01") == Seats { plan: at_list_price(pro), users: 20 }
  expect contract.on("2027-06-01") == Seats { plan: at_list_price(pro), users: 30 }
}

test "the later of two changes for one day corrects the other" {
  contract = history([users_from("2027-06-01", 300), users_from("2027-06-01", 30)])
  expect contract.on("2027-06-01").users == 30
}

test "a reduction to the minimum doesn't wait, and of one below it only the rest does" {
  (to_minimum, below) = (users_from("2027-06-01", 10), users_from("2027-06-01", 9))
  days = ["2027-06-01", "2027-12-31", "2028-01-01"]
  expect history([to_minimum]).users_at(days) == [10, 10, 10]
  expect history([to_minimum]).waits_until(to_minimum) is none
  expect history([below]).users_at(days) == [10, 10, 9]
  expect history([below]).waits_until(below) == date("2028-01-01")
  expect history([to_minimum, below]).users_at(days) == [10, 10, 9]
}

test "a plan switches even though part of the reduction beside it waits" {
  contract = history([Change { on: date("2027-06-01"), plan: pro, users: 5 }])
  expect contract.on("2027-06-01") == Seats { plan: at_list_price(pro), users: 10 }
}

test "a later change drops a reduction that's waiting" {
  contract = history([users_from("2027-06-01", 5), users_from("2027-09-01", 15)])
  expect contract.users_at(["2027-08-31", "2027-09-01", "2028-01-01"]) == [10, 15, 15]
  expect contract.waits_until(contract.changes[0]) is none
}

test "of two reductions below the minimum, only the one that the renewal brings is waiting" {
  (first, second) = (users_from("2027-06-01", 5), users_from(each("2027-06-01", "2027-09-01"), 3))
  expect history([first, second]).waits_until(first) is none
  expect history([first, second]).waits_until(second) == date("2028-01-01")
}

test "a reduction on the renewal day doesn't wait, and sets the new term's minimum" {
  (renewal, more, fewer) =
    (users_from("2028-01-01", 5), users_from("2028-03-01", 7), users_from("2028-06-01", 4))
  contract = history([renewal, more, fewer])
  expect contract.users_at(["2028-01-01", "2028-03-01", "2028-12-31", "2029-01-01"]) == [5, 7, 5, 4]
  expect contract.waits_until(renewal) is none and contract.waits_until(more) is none
  expect contract.waits_until(fewer) == date("2029-01-01")
}

test "an earlier start adds a term, and holds until the signed contract begins" {
  contract = history([Change { on: date("2026-12-01"), plan: pro, users: 3 }])
  expect contract.terms_through(contract.term_on(date("2027-01-01"))).map(term => term.index)
    == [-1, 0]
  expect contract.on("2026-11-30").users == 0
  expect contract.on("2026-12-31") == Seats { plan: at_list_price(pro), users: 3 }
  expect contract.on("2027-01-01") == Seats { plan: at_list_price(basic), users: 20 }
}

test "a change in the far future leaves the terms before it alone" {
  far = users_from("2199-06-01", 0)
  expect history([far]).on("2198-06-01").users == 20
  expect history([far]).waits_until(far) == date("2200-01-01")
}

// ## Agreed prices

fn agreed(plan: ListedPlan, price_cents: Price, rise_bp: prices.Rise = 0) -> Agreed {
  Agreed { plan_id: plan.id, price_cents, rise_bp }
}

fn prices_from(day: Str, take agreed_prices: List<Agreed>) -> Change {
  Change { on: date(day), prices: agreed_prices }
}

fn History.charged_at(self, days: [Str]) -> List<Int> { days.map(day => Int(@on(day).plan.price)) }

test "a price rises at each renewal after its date, until the next-dated one" {
  contract = history([
    prices_from("2029-01-01", [agreed(basic, 5_000, 1_000)]),
    prices_from("2027-12-31", [agreed(basic, 8_000, 500)]),
  ])
  expect contract.charged_at(["2027-12-30", "2027-12-31", "2028-01-01", "2029-01-01", "2030-01-01"])
    == [10_000, 8_000, 8_400, 5_000, 5_500]
}

test "a price doesn't switch the plan, and rises while its plan isn't in use" {
  contract = history([
    prices_from("2027-03-01", [agreed(pro, 20_000, 1_000)]),
    Change { on: date("2029-06-01"), plan: pro },
  ])
  expect contract.on("2029-05-31").plan == at_list_price(basic)
  expect contract.on("2029-06-01").plan == Plan { id: pro.id, price: 24_200 }
}

test "an earlier start's prices end at the contract's start, and nothing rises before the first renewal" {
  var contract = history([
    users_from("2023-06-01", 3),
    Change { on: date("2024-06-01"), users: 3, prices: [agreed(basic, 4_000, 1_000)] },
  ])
  days = ["2023-06-01", "2024-05-31", "2024-06-01", "2026-12-31", "2027-01-01", "2028-01-01"]
  expect contract.charged_at(days) == [10_000, 10_000, 4_000, 4_000, 10_000, 10_000]

  contract.signed_prices = [agreed(basic, 8_000, 500)]
  expect contract.charged_at(days) == [8_000, 8_000, 4_000, 4_000, 8_000, 8_400]
}

// ## Cancellations

fn cancellation(day: Str) -> Change { Change.cancellation(date(day)) }

fn with_no_minimum(changes: List<Change>) -> History { History { ..history(changes), minimum: 0 } }

test "a contract ends on the date of its earliest cancellation, whichever was entered first" {
  (july, march) = (cancellation("2027-07-01"), cancellation("2027-03-01"))
  for contract in [with_no_minimum([july, march]), with_no_minimum([march, july])] {
    expect contract.ends_on() == date("2027-03-01")
    expect contract.users_at(["2027-02-28", "2027-03-01", "2029-01-01"]) == [20, 0, 0]
  }

  expect with_no_minimum([]).ends_on() is none
  expect with_no_minimum([users_from("2027-07-01", 0)]).ends_on() is none
}

test "a change of users that's dated later, or corrects it, leaves a cancellation no end" {
  (leaves, users) = (cancellation("2027-07-01"), each(5, 0))
  expect with_no_minimum([users_from("2199-12-31", users), leaves]).ends_on() is none
  expect with_no_minimum([leaves, users_from("2027-07-01", users)]).ends_on() is none
  expect with_no_minimum([users_from("2027-07-01", users), leaves]).ends_on() == leaves.on
  expect with_no_minimum([leaves, users_from("2027-06-30", users)]).ends_on() == leaves.on
}

test "a customer who came back can cancel again, and a return that's corrected doesn't count" {
  (leaves, returns) = (cancellation("2027-03-01"), users_from("2027-06-01", 5))
  expect with_no_minimum([leaves, returns, cancellation("2027-06-02")]).ends_on()
    == date("2027-06-02")
  expect with_no_minimum([leaves, returns, cancellation("2027-06-01")]).ends_on() == leaves.on
}

test "a cancellation waits for the renewal if its term has a minimum" {
  leaves = cancellation(each("2027-01-01", "2027-07-01", "2027-12-31"))
  contract = history([leaves, cancellation("2028-03-01")])
  expect contract.users_at(["2027-12-31", "2028-01-01"]) == [10, 0]
  expect contract.ends_on() == date("2028-01-01")
  expect contract.waits_until(leaves) == date("2028-01-01")

  expect history([cancellation("2028-01-01")]).ends_on() == date("2028-01-01")
  expect history([cancellation("2199-12-31")]).ends_on() == date("2200-01-01")

  // The renewal before it took the minimum to 0.
  lowered = [users_from("2027-07-01", 0), users_from("2028-02-01", 5), cancellation("2028-03-01")]
  expect history(lowered).ends_on() == date("2028-03-01")
}

test "a cancellation on the first day leaves an earlier start alone" {
  contract = with_no_minimum([cancellation("2027-01-01"), users_from("2026-12-01", 3)])
  expect contract.users_at(["2026-12-31", "2027-01-01"]) == [3, 0]
  expect contract.ends_on() == date("2027-01-01")
}

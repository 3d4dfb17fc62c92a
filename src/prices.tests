fn first_years(price_cents: Price, rise_bp: Rise) -> List<Int> {
  List.filled_by(
    3,
    renewals => Int(Agreed { plan_id: 1, price_cents, rise_bp }.price_after(renewals)),
  )
}

test "rises compound, and each is rounded to the nearest cent, with a half going up" {
  expect first_years(29_200, 500) == [29_200, 30_660, 32_193]
  expect first_years(1_010, 500) == [1_010, 1_061, 1_114]
  expect first_years(1, 5_000) == [1, 2, 3]
  expect first_years(1, 4_999) == [1, 1, 1]
  expect first_years(0, 10_000) == [0, 0, 0]
}

test "a price stops rising at the limit" {
  expect first_years(60_000_000, 10_000) == [60_000_000, 100_000_000, 100_000_000]
  expect Agreed { plan_id: 1, price_cents: 1, rise_bp: 10_000 }.price_after(200) == 100_000_000
}

test "a list of prices names each plan once, in order, and only those are found" {
  listed = [2, 3, 5, 8].map(id => Agreed { plan_id: id, price_cents: Price(id * 100) })
  expect List.filled_by(10, id => Int(agreed_for(listed, id)?.price_cents else 0))
    == [0, 0, 200, 300, 0, 500, 0, 0, 800, 0]
  expect AgreedList.of(listed.reversed()) is none
  expect AgreedList.of([listed[0], listed[0]]) is none
}

// A plan's list price, a price that's agreed for one contract, and how that rises.
import json { Json }
import sql { Row }
import ./proration { Price, max_price }

// A plan as the price list has it. Contracts and changes name these.
pub data ListedPlan is Row { id: Int, list_price: Price }

// Hundredths of a percent.
pub type Rise = Int where 0 <= it <= 10_000

pub data Agreed { plan_id: Int, price_cents: Price, rise_bp: Rise = 0 }
pub Agreed is Json

// What a contract or a change agrees. It's in order of plan, and names each once at most.
pub type AgreedList = List<Agreed> where is_in_order(it)

fn is_in_order(prices: [Agreed]) -> Bool {
  for at in 1..prices.size {
    if prices[at - 1].plan_id >= prices[at].plan_id { return false }
  }

  true
}

// A history asks this of each change for each day, and a list can name over a thousand plans.
pub fn agreed_for(prices: AgreedList, plan_id: Int) -> Agreed? {
  claim (result is none) == every each in prices { each.plan_id != plan_id }
  claim if result is some(found) { prices.has(found) and found.plan_id == plan_id }

  next = try prices.get(prices.partition_point(each => each.plan_id < plan_id))
  if next.plan_id == plan_id { next } else { none }
}

pub fn Agreed.price_after(self, renewals: Int) -> Price {
  claim result == @risen(renewals)

  var price = @price_cents
  for done in 0..renewals {
    invariant price == @risen(done)

    price = raised(price, @rise_bp)
  }

  price
}

fn raised(price: Price, rise: Rise) -> Price {
  // It's the nearest cent, with a half going up, unless that's past the limit.
  spec excess = result * 10_000 - price * (10_000 + rise)
  claim excess <= 5_000 and (excess > -5_000 or result == 100_000_000)

  min(price + (price * rise + 5_000) / 10_000, max_price)
}

// ## What the claims mean by a rise

pub spec fn Agreed.risen(self, renewals: Int) -> Price {
  // A price never falls by itself, and only goes up at a renewal, if a rise was agreed.
  claim result >= @price_cents
  claim if renewals <= 0 or @rise_bp == 0 { result == @price_cents }

  if renewals <= 0 { @price_cents } else { raised(@risen(renewals - 1), @rise_bp) }
}

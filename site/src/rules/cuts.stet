// Whether a cut is large enough to earn Reduced. Here `prices` are always those of one effort.
import ./days { Day }
import ./listing { Asking, Price }
import ./policy { LeastCut }

pub spec fn is_large_enough(price: Int, from: Int, least: Int) -> Bool {
  price < from and (from - price) * 100 >= from * least
}

// Whether it's below every earlier price, and none that was set on its own day is lower.
pub spec fn is_new_low(asking: Asking, prices: [Asking]) -> Bool {
  every other in prices {
    (if other.day < asking.day { asking.price < other.price })
      and if other.day == asking.day { asking.price <= other.price }
  }
}

// Goes through the calendar a day at a time, and gives the price that last earned Reduced before
// `day`, or else the first price.
pub spec fn baseline(prices: [Asking], least: Int, day: Int) -> Price? {
  claim (result is none) == prices.all(it => it.day >= day)
  claim if result is some(from) { prices.any(it => it.day < day and it.price == from) }

  if day <= 0 { return none }
  before = baseline(prices, least, day - 1)
  lowest = prices.filter(it => it.day == day - 1).min_by(it => it.price) else return before
  from = before else return lowest.price
  is_earned = is_new_low(lowest, prices) and is_large_enough(lowest.price, from, least)
  if is_earned { lowest.price } else { from }
}

// Whether this price earns Reduced on the day that it's set.
pub spec fn earns(asking: Asking, prices: [Asking], least: Int) -> Bool {
  baseline(prices, least, asking.day) is some(from)
    and is_new_low(asking, prices)
    and is_large_enough(asking.price, from, least)
}

fn highest_enough(from: Price, least: LeastCut) -> Int {
  claim every price: Price { (price <= result) == is_large_enough(price, from, least) }

  min(from - 1, from * (100 - least) / 100)
}

// The price that a cut on this day is measured from. There's none on an effort's first day.
fn measured_from(prices: [Asking], least: LeastCut, day: Day) -> Price? {
  claim result == baseline(prices, least, day)

  // So a price that's low enough is always below every earlier one.
  claim if result is some(from) {
    every it in prices { it.day >= day or not is_large_enough(it.price, from, least) }
  }

  earlier = prices.filter(it => it.day < day).sorted_by(it => (it.day, it.price))
  var from = (try earlier.first()).price
  for at, it in earlier {
    invariant at > 0 or from == earlier[0].price
    invariant at == 0 or baseline(prices, least, earlier[at - 1].day + 1) == from
    invariant every done in earlier[..at] { not is_large_enough(done.price, from, least) }

    proof if at > 0 and earlier[at - 1].day < it.day {
      skip_quiet_days(prices, least, earlier[at - 1].day + 1, it.day)
    }

    if it.price <= highest_enough(from, least) { from = it.price }
  }

  proof skip_quiet_days(prices, least, earlier[earlier.size - 1].day + 1, day)
  from
}

proof fn skip_quiet_days(prices: [Asking], least: Int, since: Int, day: Int) {
  require 0 <= since <= day and every it in prices { it.day < since or day <= it.day }
  claim baseline(prices, least, day) == baseline(prices, least, since)

  if since < day { skip_quiet_days(prices, least, since, day - 1) }
}

// The highest price that earns Reduced on this day, if there were any before it.
fn highest_earning(prices: [Asking], least: LeastCut, day: Day) -> Int? {
  claim (result is none) == (baseline(prices, least, day) is none)
  claim if result is some(highest) {
    every price: Price {
      earns(Asking { day, price }, prices, least) == (price <= highest)
    }
  }

  highest = highest_enough(try measured_from(prices, least, day), least)
  rival = prices.filter(it => it.day == day).min_by(it => it.price) else return highest
  min(highest, rival.price)
}

pub fn earns_reduced(asking: Asking, prices: [Asking], least: LeastCut) -> Bool {
  claim result == earns(asking, prices, least)

  highest_earning(prices, least, asking.day) is some(highest) and asking.price <= highest
}

// If this is a cut that's too small, the highest price that would have been enough.
pub fn price_needed(asking: Asking, prices: [Asking], least: LeastCut) -> Int? {
  claim (result is not none)
    == (baseline(prices, least, asking.day) is some(from)
      and prices.all(it => it.day >= asking.day or asking.price < it.price)
      and not is_large_enough(asking.price, from, least))
  claim if result is some(highest) {
    every price: Price {
      earns(Asking { ..asking, price }, prices, least) == (price <= highest)
    }
  }

  if prices.any(it => it.day < asking.day and it.price <= asking.price) { return none }
  from = try measured_from(prices, least, asking.day)
  if asking.price <= highest_enough(from, least) { return none }
  highest_earning(prices, least, asking.day)
}

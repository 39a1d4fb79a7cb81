// Which badges a listing would wear by itself, and which its effort's whole history supports.
import ./cuts { earns, earns_reduced, price_needed }
import ./days { Day }
import ./effort { Effort }
import ./listing { Asking, Listing }
import ./policy { Policy }
import ./stint { Stint }

pub type Verdict = absent | deserved | undeserved | missed

pub table verdict(is_shown: Bool, is_deserved: Bool) -> Verdict {
  true  | true  => :deserved
  true  | false => :undeserved
  false | true  => :missed
  false | false => :absent
}

pub fn looks_new(listing: Listing, policy: Policy, today: Day) -> Bool {
  today - listing.posted() < policy.new_days
}

// How much the listing's latest change took off its price, if that was a recent cut.
pub fn advertised_cut(listing: Listing, policy: Policy, today: Day) -> Int? {
  spec set = listing.asking_on(today)
  claim (result is not none)
    == (set.day > listing.opening.day
      and set.price < listing.asking_on(set.day - 1).price
      and today < set.day + policy.reduced_days)
  claim if result is some(cut) { set.price + cut == listing.asking_on(set.day - 1).price }

  now = listing.asking_on(today)
  if now.day <= listing.posted() or today - now.day >= policy.reduced_days { return none }
  before = listing.asking_on(now.day - 1)
  if now.price < before.price { before.price - now.price } else { none }
}

pub fn deserves_new(stint: Stint, effort: Effort, policy: Policy, today: Day) -> Bool {
  // Posting a home again can't make it new, however briefly the old listing was up.
  claim result
    == (stint.state == :live
      and every it in effort.stints { today - it.span.start < policy.new_days })

  stint.state == :live and today - effort.start() < policy.new_days
}

// How an asking price compares with the others in its effort.
pub type Standing =
  | first_price
  | not_lower(lowest_earlier: Asking)
  // It was the lowest when it was set, but a lower price has been asked on that day or since.
  | undercut(by: Asking)
  | true_cut(lowest_earlier: Asking)

pub fn standing(asking: Asking, prices: [Asking]) -> Standing {
  claim (result is :true_cut(_)) == is_true_cut(asking, prices)
  claim if result is :true_cut(lowest) {
    prices.has(lowest)
      and lowest.day < asking.day
      and every other in prices { other.day >= asking.day or lowest.price <= other.price }
  }

  earlier = prices.filter(it => it.day < asking.day)
  lowest = earlier.min_by(it => it.price) else return :first_price
  if asking.price >= lowest.price { return :not_lower(lowest) }
  if prices.min_by(it => it.price) is some(least) and least.price < asking.price {
    return :undercut(least)
  }

  :true_cut(lowest)
}

pub spec fn is_true_cut(asking: Asking, prices: [Asking]) -> Bool {
  (any other in prices { other.day < asking.day }) and every other in prices {
    if other.day < asking.day { asking.price < other.price } else { asking.price <= other.price }
  }
}

// Whether one of an effort's prices was a true cut on the day that it was set.
pub fn was_true_cut(asking: Asking, prices: [Asking]) -> Bool {
  claim result
    == (prices.has(asking)
      and prices.any(it => it.day < asking.day)
      and prices.all(it => it.day >= asking.day or asking.price < it.price)
      and prices.all(it => it.day != asking.day or asking.price <= it.price))

  prices.has(asking) and standing(asking, prices.filter(it => it.day <= asking.day)) is :true_cut(_)
}

// Whether nobody had yet asked less than this listing did, on any day from `since` up to `until`.
fn stayed_lowest(listing: Listing, since: Day, until: Day, prices: [Asking]) -> Bool {
  claim result == is_lowest_between(listing, since, until, prices)

  for day in since..until {
    own = listing.asking_on(day).price
    if prices.any(it => it.day <= day and it.price < own) { return false }
  }

  true
}

pub spec fn is_lowest_between(listing: Listing, since: Day, until: Day, prices: [Asking]) -> Bool {
  every day in since..until {
    every other in prices {
      other.day > day or listing.asking_on(day).price <= other.price
    }
  }
}

// Whether one of a listing's own prices earned Reduced within the badge's days, and the listing
// kept the badge from then until it set its latest price.
pub spec fn still_counts(
  cut: Asking,
  stint: Stint,
  effort: Effort,
  policy: Policy,
  today: Day,
) -> Bool {
  latest = stint.asking().day
  today - policy.reduced_days < cut.day <= latest
    and earns(cut, effort.prices(), policy.least_cut)
    and is_lowest_between(stint.listing, cut.day, latest, effort.prices())
}

pub spec fn deserves_reduced(stint: Stint, effort: Effort, policy: Policy, today: Day) -> Bool {
  stint.state == :live
    and is_true_cut(stint.asking(), effort.prices())
    and any cut in stint.listing.prices() { still_counts(cut, stint, effort, policy, today) }
}

// The cut that a listing owes Reduced to, if it deserves it. Smaller ones may have come since.
fn earning_cut(stint: Stint, effort: Effort, policy: Policy, today: Day) -> Asking? {
  spec latest = stint.asking()
  claim (result is not none) == deserves_reduced(stint, effort, policy, today)
  claim if result is some(cut) {
    stint.listing.prices().has(cut) and still_counts(cut, stint, effort, policy, today)
  }

  // Nobody is told of a bargain that costs more than any agent has asked during this effort.
  claim if result is not none {
    every other in effort.stints {
      every asked in other.listing.prices() {
        asked.day > other.span.end or latest.price <= asked.price
      }
    }
  }

  // Nor is it a bargain to match the price that one of its listings had already been posted at.
  claim if result is not none {
    every other in effort.stints {
      first = other.listing.opening
      first.day > other.span.end or first.day >= latest.day or latest.price < first.price
    }
  }

  (now, prices) = (stint.asking(), effort.prices())
  if stint.state != :live or standing(now, prices) is not :true_cut(_) { return none }
  for cut in reverse stint.listing.prices() {
    if today - policy.reduced_days < cut.day <= now.day
        and earns_reduced(cut, prices, policy.least_cut)
        and stayed_lowest(stint.listing, cut.day, now.day, prices) {
      return cut
    }
  }

  none
}

// A listing that's on the site today, as it presents itself and as its effort shows it to be.
pub data Audit {
  stint: Stint,
  effort: Effort,
  asking: Asking,
  advertised_days: Int,
  true_days: Int,
  advertised_cut: Int?,
  standing: Standing,
  // The cut that it owes Reduced to, if it deserves the badge.
  earned_by: Asking?,
  // If its latest price is a recent cut that's too small, the highest that would have been enough.
  price_needed: Int?,
  new: Verdict,
  reduced: Verdict,
}

pub fn audit(stint: Stint, effort: Effort, policy: Policy, today: Day) -> Audit {
  claim (result.new is :deserved | :missed) == deserves_new(stint, effort, policy, today)
  claim (result.reduced is :deserved | :missed) == deserves_reduced(stint, effort, policy, today)
  claim result.true_days == effort.days_on_market()
  claim result.stint == stint and result.effort == effort

  // Its reasons agree with the verdict.
  claim (result.earned_by is not none) == (result.reduced is :deserved | :missed)
  claim if result.earned_by is some(earned) {
    stint.listing.prices().has(earned) and still_counts(earned, stint, effort, policy, today)
  }

  claim result.price_needed
    == if today < stint.asking().day + policy.reduced_days {
      price_needed(stint.asking(), effort.prices(), policy.least_cut)
    } else {
      none
    }

  // What it advertises comes from this listing alone.
  spec own = stint.listing
  claim result.asking == own.asking_on(today) and result.advertised_days == today - own.opening.day
  claim (result.new is :deserved | :undeserved) == (result.advertised_days < policy.new_days)
  claim (result.reduced is :deserved | :undeserved)
    == (advertised_cut(own, policy, today) is not none)

  listing = stint.listing
  cut = advertised_cut(listing, policy, today)
  (now, prices) = (stint.asking(), effort.prices())
  earned_by = earning_cut(stint, effort, policy, today)
  is_recent = today - now.day < policy.reduced_days
  Audit {
    stint,
    effort,
    asking: listing.asking_on(today),
    advertised_days: today - listing.posted(),
    true_days: effort.days_on_market(),
    advertised_cut: cut,
    standing: standing(now, prices),
    earned_by,
    price_needed: if is_recent { price_needed(now, prices, policy.least_cut) } else { none },
    new: verdict(looks_new(listing, policy, today), deserves_new(stint, effort, policy, today)),
    reduced: verdict(cut is not none, earned_by is not none),
  }
}

// Whether this is just what `audit` gives for its listing and its effort.
pub spec fn is_judged(found: Audit, policy: Policy, today: Day) -> Bool {
  audit(found.stint, found.effort, policy, today) returns _
    and found == audit(found.stint, found.effort, policy, today)
}

pub fn audits(effort: Effort, policy: Policy, today: Day) -> List<Audit> {
  effort.stints.filter(it => it.listing.is_up(today)).map(it => audit(it, effort, policy, today))
}

// Whether it's still advertised although a sale has ended its effort.
pub fn Audit.is_left_up(self) -> Bool { @stint.state != :live }

pub fn Audit.hidden_days(self) -> Int { max(@true_days - @advertised_days, 0) }

pub fn Audit.false_badges(self) -> Int { [@new, @reduced].count(it => it == :undeserved) }

pub fn Audit.is_misleading(self) -> Bool {
  @is_left_up() or @false_badges() > 0 or @hidden_days() > 0
}

// How far the price has come down since the effort began. It's negative if the price has risen.
pub fn Audit.total_cut(self) -> Int { @effort.first_price() - @asking.price }

// README.md's rules once more, worked out by living through the calendar a day at a time. This
// reads only the register's fields, and calls none of the code that it's there to check.
import ../rules/home { Home }
import ../rules/listing { Asking, Listing, Part }
import ../rules/policy { Policy }

// One effort, as it stands on the last day that was lived through.
pub data Lived {
  listings: List<Listing> = [],
  prices: List<Asking> = [],
  days: Int = 0,
  relistings: List<Listing> = [],
  sale_day: Int? = none,
  is_lapsed: Bool = false,
}

pub fn is_up(listing: Listing, day: Int) -> Bool {
  listing.opening.day <= day and day < (listing.ending?.day else day + 1)
}

fn sells_on(listing: Listing, day: Int) -> Bool {
  listing.later_sale?.day == day
    or (listing.ending is some(ending) and ending.day == day and ending.sold_for is not none)
}

// Whether it was withdrawn, and by today is known to have sold after all.
fn sells_later(listing: Listing, today: Int) -> Bool {
  listing.later_sale is some(sale) and sale.day <= today
}

fn is_past_gap(listing: Listing, gap: Int, day: Int) -> Bool {
  listing.ending is some(ending)
    and day > ending.day + gap
    and listing.offers.all(it => day > it.fell + gap)
}

pub fn live_through(home: Home, part: Part, gap: Int, today: Int) -> List<Lived> {
  all = home.listings.values()
  related = all.filter(it => it.part == part or it.part == :whole or part == :whole)
  var efforts = List<Lived>()
  for day in (all.map(it => it.opening.day).min() else today)..=today {
    if edit efforts.last() is some(open) and open.is_open() {
      changes = open.listings.flat_map(it => it.changes.filter(change => change.day == day))
      open.prices.append(changes)
      open.is_lapsed =
        open.listings.all(it => is_past_gap(it, gap, day) and not sells_later(it, today))
      if related.any(it => sells_on(it, day)) { open.sale_day = day }
    }

    posted = all.filter(it => it.part == part and it.opening.day == day)
    for listing in posted.sorted_by(it => (it.opening.price, Int(it.agent))) {
      if not (efforts.last() is some(last) and last.is_open()) { efforts.push(Lived {}) }
      edit joined = efforts[efforts.size - 1]
      older = joined.listings.filter(it => it.opening.day < day)
      was_off_market = not older.is_empty() and not older.any(it => is_up(it, day))
      is_within_gap = older.any(it => not is_past_gap(it, gap, day))
      if (was_off_market and is_within_gap)
          or joined.listings.any(it => it.agent == listing.agent) {
        joined.relistings.push(listing)
      }

      joined.listings.push(listing)
      joined.prices.push(listing.opening)
    }

    if edit efforts.last() is some(open) and open.is_open() and day < today {
      if open.listings.any(it => is_up(it, day)) { open.days += 1 }
    }
  }

  efforts
}

// Whether what the listing offers has all been sold since it was posted.
pub fn has_gone(listing: Listing, home: Home, today: Int) -> Bool {
  sellers = home.listings.values().filter(it => it.part == listing.part or it.part == :whole)
  for day in listing.opening.day + 1..=today {
    if sellers.any(it => sells_on(it, day)) { return true }
  }

  false
}

fn Lived.is_open(self) -> Bool { @sale_day is none and not @is_lapsed }

pub fn Lived.seller(self) -> Listing? {
  day = try @sale_day
  @listings.first_where(it => sells_on(it, day))
}

pub fn Lived.status(self, today: Int) -> Str {
  if @seller() is not none { return "Sold" }
  if not @listings.any(it => is_up(it, @sale_day else today)) { return "Withdrawn" }
  if @sale_day is none { "On the market" } else { "Ended by another sale" }
}

// A listing's own prices up to that day, from the latest to the first.
pub fn asked(listing: Listing, day: Int) -> List<Asking> {
  ([listing.opening] + listing.changes.filter(it => it.day <= day)).reversed()
}

// What a listing that's up shows by itself, and what its effort has earned it.
pub data Judged {
  days: Int,
  shows_new: Bool,
  shows_reduced: Bool,
  earns_new: Bool,
  earns_reduced: Bool,
  is_left_up: Bool,
}

// Each day the badge may be won, be lost or run down.
fn Lived.holds_reduced(self, listing: Listing, policy: Policy, today: Int) -> Bool {
  var measured_from = @prices[0].price, lowest = @prices[0].price, days_left = 0
  for day in @prices[0].day + 1..=today {
    best = @prices.filter(it => it.day == day).map(it => it.price).min() else lowest
    is_won = best < lowest and 100 * (measured_from - best) >= policy.least_cut * measured_from
    lowest = min(lowest, best)
    if is_won { measured_from = best }
    days_left = if is_won { policy.reduced_days } else { days_left - 1 }
    if day < listing.opening.day or asked(listing, day)[0].price > lowest { days_left = 0 }
  }

  days_left > 0
}

pub fn Lived.judge(self, listing: Listing, policy: Policy, today: Int) -> Judged {
  own = asked(listing, today)
  now = own[0]
  is_recent = today < now.day + policy.reduced_days
  is_left_up = @sale_day is not none
  Judged {
    days: today - listing.opening.day,
    shows_new: today < listing.opening.day + policy.new_days,
    shows_reduced: is_recent and own.size > 1 and now.price < own[1].price,
    earns_new: not is_left_up and today < @prices[0].day + policy.new_days,
    earns_reduced: not is_left_up and @holds_reduced(listing, policy, today),
    is_left_up,
  }
}

pub fn Judged.false_badges(self) -> Int {
  Int(@shows_new and not @earns_new) + Int(@shows_reduced and not @earns_reduced)
}

// How much of a listing counts, once the day of viewing and the home's sales are known.
import ./days { Day, Span }
import ./listing { Asking, Completion, Listing, Part, Price }

pub type State =
  | live
  | withdrawn
  // It made the sale, perhaps after it was withdrawn.
  | sold(Price)
  // Another listing's sale ended it, whatever its own agent did afterward.
  | overtaken

// The part of a listing that counts toward a selling effort.
pub data Stint {
  listing: Listing,
  span: Span,
  state: State,
  // The gap to a relisting is measured from here, which is later than the span's end if an offer
  // was still standing then.
  active_until: Day,
  // It holds its effort open until this day, whatever the gap. That's the day of its sale if it
  // made one, and otherwise the span's end.
  closed_on: Day,
}

// An effort's stints are in this order, so the first has the effort's first day and first price.
pub spec fn Stint.rank(self) -> (Day, Price) { (@span.start, @listing.opening.price) }

pub fn Stint.prices(self) -> List<Asking> { @listing.prices_until(@span.end) }

// The last price that it asked.
pub fn Stint.asking(self) -> Asking {
  claim result == @listing.asking_on(@span.end)
  claim result == @listing.opening or (@listing.changes.has(result) and result.day <= @span.end)
  claim if @listing.opening.day <= @span.end {
    every change in @listing.changes {
      change.day > @span.end or change.day <= result.day or change.price == result.price
    }
  }

  @listing.asking_on(@span.end)
}

// Whether it's the kind of listing whose days get advertised: one that's live, or made the sale.
pub fn Stint.is_current(self) -> Bool { @state is :live | :sold(_) }

// The days after it was withdrawn on which a relisting would continue it, if there are any.
pub fn Stint.gap_after(self, gap: Size, sales: [Day]) -> Span? {
  if @state != :withdrawn { return none }
  by_gap = min(@active_until + gap, days.end_of_calendar)
  before_sale = sales.filter(day => day > @span.start).min().map(day => day - 1)
  last = min(by_gap, before_sale else by_gap)
  if last > @active_until { Span { start: @active_until, end: last } } else { none }
}

// Selling the whole house sells its apartments, and once an apartment is sold the house can't be
// sold whole. Two apartments have nothing to do with each other.
fn overlap(a: Part, b: Part) -> Bool { a == b or a == :whole or b == :whole }

// Whether this listing has completed a sale of some or all of `part` on this day.
pub spec fn sells(listing: Listing, part: Part, day: Int) -> Bool {
  listing.sale() is some(sale)
    and sale.day == day
    and (listing.part == part or listing.part == :whole or part == :whole)
}

// Whether `later` is marked sold although the sale that `first` made had already ended it.
pub fn is_second_sale(later: Listing, first: Listing) -> Bool {
  claim result
    == (later.sale_day() is some(own)
      and first.sale_day() is some(day)
      and later.opening.day < day < own
      and sells(first, later.part, day))

  own = later.sale_day() else return false
  day = first.sale_day() else return false
  overlap(first.part, later.part) and later.posted() < day < own
}

// The days of the sales that end an effort to sell this part, up to today.
pub fn sale_days(listings: [Listing], part: Part, today: Day) -> List<Day> {
  claim every day: Day {
    result.has(day) == (day <= today and any it in listings { sells(it, part, day) })
  }

  var days = List<Day>()
  for it in listings {
    if overlap(it.part, part) and it.sale_day() is some(day) and day <= today { days.push(day) }
  }

  days
}

// The last day that a listing can count toward: its own end, or today if that hasn't come.
pub fn own_end(listing: Listing, today: Day) -> Day {
  claim if listing.posted() <= today {
    every day: Day {
      (listing.posted() <= day < result) == (listing.is_up(day) and day < today)
    }
  }

  if listing.ending is some(ending) and ending.day <= today {
    max(ending.day, listing.posted())
  } else {
    today
  }
}

// A listing counts until it ends, or until the first sale after it was posted.
pub fn stint_of(listing: Listing, sales: [Day], today: Day) -> Stint {
  require listing.posted() <= today
  claim result.listing == listing and result.span.start == listing.posted()
  claim result.span.end <= own_end(listing, today)
  claim result.span.end == own_end(listing, today)
    or (sales.has(result.span.end) and result.span.end > result.span.start)
  claim every sale in sales { not (result.span.start < sale < result.span.end) }
  claim (result.state == :live)
    == (listing.is_up(today) and every sale in sales { not (listing.posted() < sale <= today) })
  claim result.active_until == active_until(listing, result.span.end, today)

  // It made a sale if it recorded one by today, and no other sale had ended it first.
  claim (result.state is :sold(_))
    == (listing.sale() is some(own)
      and own.day <= today
      and every sale in sales { not (listing.posted() < sale < own.day) })
  claim if result.state is :sold(price) {
    listing.sale() == Completion { day: result.closed_on, price }
  } else {
    result.closed_on == result.span.end
  }

  start = listing.posted()
  last_day = own_end(listing, today)
  sale = sales.filter(day => start < day <= last_day).min()
  end = sale else last_day
  made = sale_made(listing, sales, today)
  state = match (made, listing.ending) {
    (some(own), _) => State.sold(own.price)
    (none, some(ending)) if ending.day <= end => :withdrawn
    else => if sale is none { State.live } else { :overtaken }
  }

  Stint {
    listing,
    span: Span { start, end },
    state,
    active_until: active_until(listing, end, today),
    closed_on: made?.day else end,
  }
}

fn sale_made(listing: Listing, sales: [Day], today: Day) -> Completion? {
  own = try listing.sale()
  is_second = sales.any(day => listing.posted() < day < own.day)
  if own.day <= today and not is_second { own } else { none }
}

// A stint for each of a part's listings that had been posted by today, in the order of posting.
// Those of one day go by price and then by agent, so that it doesn't matter which was entered
// first.
pub fn stints_of(listings: [Listing], part: Part, today: Day) -> List<Stint> {
  claim is_permutation(
    result.map(it => it.listing),
    listings.filter(it => it.part == part and it.posted() <= today),
  )
  claim every it in result {
    it.listing.posted() <= today
      and it == stint_of(it.listing, sale_days(listings, part, today), today)
  }

  claim result.is_sorted_by(it => it.rank())
  claim every it in result {
    every sale in sale_days(listings, part, today) {
      sale <= it.span.start or (it.span.end <= sale and it.state != :live)
    }
  }

  sales = sale_days(listings, part, today)
  posted = listings.filter(it => it.part == part and it.posted() <= today)
  in_order = posted.sorted_by(it => (it.posted(), it.opening.price, Int(it.agent)))
  stints = in_order.map(it => stint_of(it, sales, today))
  prove stints.map(it => it.listing) == in_order
  stints
}

fn active_until(listing: Listing, end: Day, today: Day) -> Day {
  claim result >= end
  claim every offer in listing.offers { result >= min(offer.fell, today) }
  claim result == end or any offer in listing.offers { result == min(offer.fell, today) }

  var until = end
  for offer in listing.offers { until = max(until, min(offer.fell, today)) }
  until
}

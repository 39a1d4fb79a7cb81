// A selling effort: all the listings by which one owner tried to sell one home or apartment.
import ./days { Day, Span, count_once, days_covered, end_of_calendar }
import ./listing { Asking, Listing, Part, Price }
import ./stint { Stint }

// The stints are in the order that they were posted.
pub type Effort { pub readonly stints: List<Stint> }
  claim @stints.size > 0 and every it in @stints { @stints[0].rank() <= it.rank() }

pub type Outcome =
  | on_market
  | sold(by: Stint, price: Price)
  // It was ended by a sale that none of its own listings made, such as that of the whole house.
  | overtaken
  | withdrawn

pub fn Effort.start(self) -> Day { @stints[0].span.start }

pub fn Effort.end(self) -> Day {
  claim @stints.all(it => it.closed_on <= result) and @stints.any(it => it.closed_on == result)

  @stints.map(it => it.closed_on).max() else @start()
}

pub fn Effort.active_until(self) -> Day {
  claim @stints.all(it => it.active_until <= result)
    and @stints.any(it => it.active_until == result)

  @stints.map(it => it.active_until).max() else @start()
}

pub fn Effort.first_price(self) -> Price {
  claim any it in @stints {
    it.span.start == @start() and it.listing.opening.price == result
  }

  // Two agents who start together at different prices haven't made a cut.
  claim every it in @stints {
    it.span.start > @start() or result <= it.listing.opening.price
  }

  @stints[0].listing.opening.price
}

pub fn Effort.spans(self) -> List<Span> { @stints.map(it => it.span) }

// Every price that any of its listings asked while the effort lasted.
pub fn Effort.prices(self) -> List<Asking> {
  claim every it in @stints {
    every asked in it.listing.prices() { asked.day > it.span.end or result.has(asked) }
  }

  claim every it in @stints {
    it.listing.opening.day > it.span.end or result.has(it.listing.opening)
  }

  claim every asked in result {
    any it in @stints { it.listing.prices().has(asked) and asked.day <= it.span.end }
  }

  var prices = List<Asking>()
  for it in @stints { prices.append(it.prices()) }
  prices
}

pub fn Effort.days_on_market(self) -> Int {
  claim result == days_covered(@stints.map(it => it.span), end_of_calendar)

  // Joining listings never makes a home look fresher than one of them does by itself.
  claim every it in @stints { it.span.days() <= result }

  count_once(@spans())
}

// If two agents both record the sale, it goes to the one who listed the home first.
pub fn Effort.outcome(self) -> Outcome {
  spec is_sold = @stints.any(it => it.state is :sold(_))
  claim (result is :sold(_, _)) == is_sold
  claim (result == :on_market) == (not is_sold and @stints.any(it => it.state == :live))
  claim (result == :withdrawn) == @stints.all(it => it.state == :withdrawn)
  claim if result is :sold(by, price) {
    any at in 0..@stints.size {
      @stints[at] == by
        and by.state == :sold(price)
        and @stints[..at].all(it => it.state is not :sold(_))
    }
  }

  for it in @stints {
    if it.state is :sold(price) { return :sold(it, price) }
  }

  if @stints.any(it => it.state == :live) { return :on_market }
  if @stints.any(it => it.state == :overtaken) { :overtaken } else { :withdrawn }
}

// What it sold for, or else the lowest price that it's asking, or else the last that it asked.
pub fn Effort.latest_price(self) -> Price {
  if @outcome() is :sold(_, price) { return price }
  live_prices = @stints.filter(it => it.state == :live).map(it => it.asking().price)
  live_prices.min() else @stints.max_by(it => it.span.end)?.asking().price else @first_price()
}

// The gap rule: a listing continues an earlier one if it's posted at most `gap` days after that, or
// before that one's sale completes.
pub spec fn follows(later: Stint, earlier: Stint, gap: Int) -> Bool {
  later.span.start <= earlier.active_until + gap or later.span.start < earlier.closed_on
}

pub spec fn is_sold_between(earlier: Stint, later: Stint, sales: [Day]) -> Bool {
  any sale in sales { earlier.span.start < sale <= later.span.start }
}

// Each listing after the first follows an earlier one, and no sale comes between any two.
pub spec fn holds_together(effort: Effort, sales: [Day], gap: Int) -> Bool {
  stints = effort.stints
  (every at in 1..stints.size {
    any before in 0..at { follows(stints[at], stints[before], gap) }
  })
    and (every a in stints {
      every b in stints { not is_sold_between(a, b, sales) }
    })
}

// No listing of the later effort could have continued the earlier one.
pub spec fn are_apart(earlier: Effort, later: Effort, sales: [Day], gap: Int) -> Bool {
  every a in earlier.stints {
    every b in later.stints { not follows(b, a, gap) or is_sold_between(a, b, sales) }
  }
}

fn Effort.is_continued_by(self, next: Stint, sales: [Day], gap: Size) -> Bool {
  @stints.any(it => next.span.start - it.active_until <= gap or next.span.start < it.closed_on)
    and not sales.any(sale => @start() < sale <= next.span.start)
}

fn join(stints: [Stint], sales: [Day], gap: Size) -> List<Effort> {
  proved require stints.is_sorted_by(it => it.rank())
  claim result.flat_map(effort => effort.stints) == stints
  claim every effort in result {
    every it in effort.stints { stints.has(it) }
  }

  claim every effort in result { holds_together(effort, sales, gap) }
  claim every later in 0..result.size {
    every earlier in 0..later { are_apart(result[earlier], result[later], sales, gap) }
  }

  var efforts = List<Effort>()
  for at, next in stints {
    // The efforts so far are the stints so far, cut into runs.
    invariant efforts.flat_map(effort => effort.stints) == stints[..at]
    invariant every effort in efforts {
      every it in effort.stints {
        every rest in stints[at..] { it.rank() <= rest.rank() }
      }
    }

    invariant every effort in efforts { holds_together(effort, sales, gap) }
    invariant every later in 0..efforts.size {
      every earlier in 0..later { are_apart(efforts[earlier], efforts[later], sales, gap) }
    }

    spec before = efforts
    if edit efforts.last() is some(current) and current.is_continued_by(next, sales, gap) {
      current.stints.push(next)
      proof grew_at_end(before, efforts, next)
    } else {
      efforts.push(Effort { stints: [next] })
    }
  }

  efforts
}

// Adding a stint to the last effort adds it to the end of all their stints.
proof fn grew_at_end(before: [Effort], after: [Effort], next: Stint) {
  spec last = before.size - 1

  require after.size == before.size > 0 and after[..last] == before[..last]
  require after[last].stints == before[last].stints + [next]

  claim after.flat_map(it => it.stints) == before.flat_map(it => it.stints) + [next]
}

// The efforts to sell one part of a home as they stood on `today`, from the oldest to the newest.
pub fn efforts_of(listings: [Listing], part: Part, gap: Size, today: Day) -> List<Effort> {
  spec sales = stint.sale_days(listings, part, today)

  // Every listing of this part is in just one effort, and no other part's is in any.
  claim result.flat_map(effort => effort.stints) == stint.stints_of(listings, part, today)
  claim every effort in result {
    every it in effort.stints {
      listings.has(it.listing)
        and it.listing.part == part
        and it.listing.posted() <= today
        and it == stint.stint_of(it.listing, sales, today)
    }
  }

  claim every effort in result { holds_together(effort, sales, gap) }
  claim every later in 0..result.size {
    every earlier in 0..later { are_apart(result[earlier], result[later], sales, gap) }
  }

  // A buyer never inherits the last owner's listings, and no day after a sale is counted.
  claim every effort in result {
    every sale in sales {
      sale <= effort.start() or every it in effort.stints {
        it.span.start < sale and it.span.end <= sale and it.state != :live
      }
    }
  }

  join(stint.stints_of(listings, part, today), stint.sale_days(listings, part, today), gap)
}

// One agent's advertisement of a home, as the editor recorded it.
import ./days { Day }
import ./names { Name }

pub type AgentId = distinct Int
pub type ApartmentId = distinct Int
pub type ListingId = distinct Int

// Prices are in whole dollars.
pub type Price = Int where 1 <= it <= 999_999_999_999

// What a listing offers: the whole home, or one of the apartments that it's divided into.
pub type Part = whole | apartment(ApartmentId)

pub data Asking { day: Day, price: Price }

// An offer can outlast its listing, since agents often take a listing down once it's under offer.
pub data FallenOffer { accepted: Day, fell: Day, reason: Text = "" }

// A listing that ended with no price was withdrawn.
pub data Ending { day: Day, sold_for: Price? = none }

// A sale, dated when it completed.
pub data Completion { day: Day, price: Price }

pub data Listing {
  key id: ListingId,
  agent: AgentId,
  part: Part,
  opening: Asking,
  changes: List<Asking> = [],
  offers: List<FallenOffer> = [],
  // How it came off the site.
  ending: Ending? = none,
  // A sale that completed after it was withdrawn. `sale` gives a sale of either kind.
  later_sale: Completion? = none,
  // The site's own name for it, such as "A1".
  reference: Name? = none,
}

// The ways in which a listing's dates can contradict each other.
pub table Flaw           | message: Str {
  ends_too_soon          | "A listing can't end before it's posted."
  sold_too_soon          | "A sale has to complete after the day the listing is posted."
  sold_before_withdrawal | "A sale can't complete before the listing was withdrawn."
  never_withdrawn        | "Only a withdrawn listing can complete a sale later."
  change_too_soon        | "A price change has to come after the day the listing is posted."
  changes_out_of_turn    | "A listing's price can change only once in a day."
  change_too_late        | "A price change can't come after the listing has ended."
  offer_outside          | "An offer has to be accepted while the listing is up."
  offer_backward         | "An offer can't fall through before it's accepted."
  offer_outlasts_sale    | "An offer can't fall through after the listing has sold."
}

pub fn Listing.posted(self) -> Day { @opening.day }

// Every price that it has asked, in order.
pub fn Listing.prices(self) -> List<Asking> { [@opening] + @changes }

pub fn Listing.prices_until(self, day: Day) -> List<Asking> {
  claim every asked: Asking {
    result.has(asked) == ((asked == @opening or @changes.has(asked)) and asked.day <= day)
  }

  @prices().filter(asking => asking.day <= day)
}

// The price that it was asking on that day, and when that was set.
pub fn Listing.asking_on(self, day: Day) -> Asking {
  claim @prices().has(result)
  claim if @posted() <= day {
    result.day <= day and every other in @prices() {
      other.day > day or other.day <= result.day or other.price == result.price
    }
  }

  // It's dated from when the price changed, and not from an entry that only repeats it.
  claim if @posted() <= day {
    every same in @prices() {
      same.day >= result.day
        or same.price != result.price
        or any other in @prices() { same.day < other.day <= day and other.price != result.price }
    }
  }

  asked = @prices_until(day)
  latest = asked.max_by(it => it.day) else return @opening
  unchanged_since = asked.filter(it => {
    it.price == latest.price and asked.all(other => other.day <= it.day or other.price == it.price)
  })

  unchanged_since.min_by(it => it.day) else panic("the latest entry is one of them")
}

// The sale that it records, whether or not it was still up.
pub fn Listing.sale(self) -> Completion? {
  claim if @dates_agree() {
    every day: Day, price: Price {
      (result == Completion { day, price })
        == (@ending == Ending { day, sold_for: price } or @later_sale == Completion { day, price })
    }
  }

  ending = try @ending
  if ending.sold_for is some(price) { return Completion { day: ending.day, price } }

  // One that's dated before the withdrawal is a flaw, which the register refuses.
  later = try @later_sale
  if later.day >= ending.day { later } else { none }
}

pub fn Listing.sale_day(self) -> Day? { @sale()?.day }

// Whether the two record one sale, of the same house or apartment on the same day, at two prices.
pub fn is_second_price(one: Listing, other: Listing) -> Bool {
  own = one.sale() else return false
  theirs = other.sale() else return false
  one.part == other.part and own.day == theirs.day and own.price != theirs.price
}

// Whether it has been withdrawn, and has no sale on record.
pub fn Listing.is_only_withdrawn(self) -> Bool {
  @ending is some(ending) and ending.sold_for is none and @later_sale is none
}

// Whether it was on the site at the end of that day.
pub fn Listing.is_up(self, day: Day) -> Bool {
  claim result == (@opening.day <= day < (@ending?.day else day + 1))

  @posted() <= day and not (@ending is some(ending) and ending.day <= day)
}

// Whether all of this could have happened to one listing.
pub spec fn Listing.dates_agree(self) -> Bool {
  prices = [@opening] + @changes
  last_day = @ending?.day else days.end_of_calendar
  is_sold = @ending?.sold_for is not none
  (every at in 1..prices.size { prices[at - 1].day < prices[at].day })
    and (every asked in prices { @opening.day <= asked.day <= last_day })
    and (every offer in @offers { @opening.day <= offer.accepted <= min(offer.fell, last_day) })
    and (if is_sold {
      @opening.day < last_day and every offer in @offers { offer.fell <= last_day }
    })
    and if @later_sale is some(sale) {
      @ending is not none
        and not is_sold
        and @opening.day < sale.day
        and last_day <= sale.day
        and every offer in @offers { offer.fell <= sale.day }
    }
}

pub fn Listing.flaw(self) -> Flaw? {
  claim (result is none) == @dates_agree()

  posted = @posted()
  if @changes.any(change => change.day <= posted) { return :change_too_soon }
  if not are_in_turn(@changes) { return :changes_out_of_turn }
  if @offers.any(offer => offer.accepted < posted) { return :offer_outside }
  if @offers.any(offer => offer.fell < offer.accepted) { return :offer_backward }

  is_withdrawn = @ending is not none and @ending?.sold_for is none
  if @later_sale is not none and not is_withdrawn { return :never_withdrawn }

  ending = try @ending
  if ending.day < posted { return :ends_too_soon }
  if @later_sale is some(sale) and sale.day < ending.day { return :sold_before_withdrawal }
  if @sale_day() == posted { return :sold_too_soon }
  if @changes.any(change => change.day > ending.day) { return :change_too_late }
  if @offers.any(offer => offer.accepted > ending.day) { return :offer_outside }

  sale = try @sale()
  if @offers.any(offer => offer.fell > sale.day) { :offer_outlasts_sale } else { none }
}

fn are_in_turn(changes: [Asking]) -> Bool {
  for at in 1..changes.size {
    if changes[at - 1].day >= changes[at].day { return false }
  }

  true
}

// Something that happens to a listing after it's posted.
pub type Event = price(Asking) | offer(FallenOffer) | end(Ending)

pub fn Event.day(self) -> Day {
  match self {
    :price(asking) => asking.day
    :offer(offer) => offer.accepted
    :end(ending) => ending.day
  }
}

pub fn Listing.events(self) -> List<Event> {
  var events = @changes.map(change => Event.price(change))
  for offer in @offers { events.push(:offer(offer)) }
  if @ending is some(ending) { events.push(:end(ending)) }
  if @later_sale is some(sale) { events.push(:end(sale.as_ending())) }
  events.sorted_by(event => event.day())
}

fn Completion.as_ending(self) -> Ending { Ending { day: @day, sold_for: @price } }

// Once it has ended, only a withdrawn listing can record more, and only its sale.
pub fn Listing.can_end_with(self, ending: Ending) -> Bool {
  @ending is none or (@is_only_withdrawn() and ending.sold_for is not none)
}

// Whether this is `before` with the event added, and nothing else changed.
pub spec fn Listing.is_after(self, event: Event, before: Listing) -> Bool {
  match event {
    :price(asking) => is_permutation(@changes, before.changes + [asking])
      and self == Listing { ..before, changes: @changes }
    :offer(offer) => @offers == before.offers + [offer]
      and self == Listing { ..before, offers: @offers }
    :end(ending) => if before.ending is some(earlier) {
      earlier.sold_for is none
        and before.later_sale is none
        and ending.sold_for is some(price)
        and self == Listing { ..before, later_sale: Completion { day: ending.day, price } }
    } else {
      self == Listing { ..before, ending }
    }
  }
}

// Events can be recorded in any order. This may leave a flaw, which the register looks for.
pub fn Listing.record(edit self, event: Event) {
  match event {
    :price(asking) => {
      @changes.push(asking)
      @changes.sort_by(change => change.day)
    }
    :offer(offer) => @offers.push(offer)
    :end(ending) => if @is_only_withdrawn() and ending.sold_for is some(price) {
      @later_sale = Completion { day: ending.day, price }
    } else {
      @ending = ending
    }
  }
}

pub fn Listing.erase(edit self, event: Event) {
  claim every it in old @changes { @changes.has(it) == (event != :price(it)) }
  claim every it in old @offers { @offers.has(it) or event == :offer(it) }

  // Removing a withdrawal leaves its sale, as an ordinary one, and removing that sale leaves the
  // withdrawal.
  spec later = (old @later_sale).map(sale => Ending { day: sale.day, sold_for: sale.price })
  claim if old @ending is some(ending) and event == :end(ending) {
    @ending == later and @later_sale is none
  } else {
    @ending == old @ending
      and @later_sale
        == if later is some(sale) and event == :end(sale) { none } else { old @later_sale }
  }

  match event {
    :price(asking) => @changes.retain(change => change != asking)
    :offer(offer) => if @offers.find(offer) is some(at) { _ = @offers.remove(at) }
    :end(ending) => if @ending == ending {
      @ending = @later_sale.take().map(sale => sale.as_ending())
    } else if @later_sale?.as_ending() == ending {
      @later_sale = none
    }
  }
}

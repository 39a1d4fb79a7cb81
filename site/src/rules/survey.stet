// Applies the rules to the whole register, for the screens that show more than one home.
import ./badges { Audit }
import ./days { Day }
import ./effort { Effort }
import ./home { Home, HomeId }
import ./listing { Listing, Part }
import ./places { Place }
import ./policy { Policy }
import ./register { Register }
import ./stint

// Why an effort isn't part of the one before it.
pub type Origin = first | after_sale(Day) | after_gap(days: Int)

pub data PlacedEffort { place: Place, origin: Origin, effort: Effort }

pub data PlacedAudit { place: Place, origin: Origin, audit: Audit }

// Those of the efforts that are to sell one part of one home.
pub spec fn efforts_for(efforts: [PlacedEffort], home: HomeId, part: Part) -> [Effort] {
  efforts.filter(it => it.place.home == home and it.place.part == part).map(it => it.effort)
}

// Whether it's shown as an effort to sell a part of this home, and all its listings are that
// part's.
pub spec fn is_at(placed: PlacedEffort, home: Home) -> Bool {
  place = placed.place
  place.home == home.id
    and place.neighborhood == home.neighborhood
    and home.has_part(place.part)
    and every it in placed.effort.stints {
      home.listings.values().has(it.listing) and it.listing.part == place.part
    }
}

spec fn explains(origin: Origin, effort: Effort, before: Effort, sales: [Day], gap: Int) -> Bool {
  start = effort.start()
  between = sales.filter(day => before.start() < day <= start)
  match origin {
    :first => false
    :after_sale(day) => between.has(day) and every other in between { day <= other }
    :after_gap(days) => between.is_empty() and days > gap and days == start - before.active_until()
  }
}

fn efforts_in(home: Home, part: Part, gap: Size, today: Day) -> List<PlacedEffort> {
  proved require home.has_part(part)
  claim result.map(it => it.effort) == effort.efforts_of(home.listings.values(), part, gap, today)
  claim every it in result { it.place.part == part and is_at(it, home) }

  // The reason that's given for starting afresh is a true one.
  claim every at, it in result {
    (it.origin == :first) == (at == 0)
      and if at > 0 {
        explains(
          it.origin,
          it.effort,
          result[at - 1].effort,
          stint.sale_days(home.listings.values(), part, today),
          gap,
        )
      }
  }

  place = home.place(part)
  efforts = home.efforts(part, gap, today)
  sales = stint.sale_days(home.listings.values(), part, today)
  prove every at in 1..efforts.size {
    explains(origin_of(efforts[at], efforts[..at], sales), efforts[at], efforts[at - 1], sales, gap)
  } by {
    origin_is_true(efforts[at], efforts[..at], sales, gap)
  }

  List.filled_by(efforts.size, at => {
    PlacedEffort {
      place,
      origin: origin_of(efforts[at], efforts[..at], sales),
      effort: efforts[at],
    }
  })
}

pub fn efforts_at(home: Home, gap: Size, today: Day) -> List<PlacedEffort> {
  claim every part in home.parts() {
    efforts_for(result, home.id, part)
      == effort.efforts_of(home.listings.values(), part, gap, today)
  }

  claim every it in result { is_at(it, home) }

  parts = home.parts()
  var found = List<PlacedEffort>()
  for at, part in parts {
    invariant every it in found { is_at(it, home) and parts[..at].has(it.place.part) }
    invariant every done in parts[..at] {
      efforts_for(found, home.id, done)
        == effort.efforts_of(home.listings.values(), done, gap, today)
    }

    more = efforts_in(home, part, gap, today)

    // This part's efforts are all in `more`, and no other part's are.
    prove efforts_for(found, home.id, part).is_empty()
    prove efforts_for(more, home.id, part) == more.map(it => it.effort)
    prove every done in parts[..at] { efforts_for(more, home.id, done).is_empty() }
    proof appending(found, more)
    found.append(more)
  }

  found
}

proof fn appending(found: [PlacedEffort], more: [PlacedEffort]) {
  claim every home: HomeId, part: Part {
    efforts_for(found + more, home, part)
      == efforts_for(found, home, part) + efforts_for(more, home, part)
  }
}

fn origin_of(effort: Effort, earlier: [Effort], sales: [Day]) -> Origin {
  last = earlier.last() else return :first
  if sales.filter(day => last.start() < day <= effort.start()).min() is some(day) {
    return :after_sale(day)
  }

  :after_gap(effort.start() - last.active_until())
}

proof fn origin_is_true(later: Effort, earlier: [Effort], sales: [Day], gap: Size) {
  spec last = earlier[earlier.size - 1]

  require earlier.size > 0 and effort.are_apart(last, later, sales, gap)

  claim explains(origin_of(later, earlier, sales), later, last, sales, gap)
}

pub fn all_efforts(register: Register, gap: Size, today: Day) -> List<PlacedEffort> {
  claim every id, home in register.homes {
    every part in home.parts() {
      efforts_for(result, id, part) == effort.efforts_of(home.listings.values(), part, gap, today)
    }
  }

  claim every it in result {
    register.homes.get(it.place.home) is some(home) and is_at(it, home)
  }

  var found = List<PlacedEffort>()
  for _, home in register.homes {
    invariant every it in found {
      not _rest.has(it.place.home)
        and register.homes.get(it.place.home) is some(done)
        and is_at(it, done)
    }

    invariant every id, done in register.homes {
      _rest.has(id) or every part in done.parts() {
        efforts_for(found, id, part) == effort.efforts_of(done.listings.values(), part, gap, today)
      }
    }

    more = efforts_at(home, gap, today)
    proof appending(found, more)
    found.append(more)
  }

  found
}

// How many times these efforts have this listing of this home.
pub spec fn times_joined(efforts: [PlacedEffort], home: HomeId, listing: Listing) -> Int {
  efforts.sum(placed => if placed.place.home == home {
    placed.effort.stints.count(it => it.listing == listing)
  } else {
    0
  })
}

pub spec fn times_judged(listed: [PlacedAudit], home: HomeId, listing: Listing) -> Int {
  listed.count(it => it.place.home == home and it.audit.stint.listing == listing)
}

fn audits_in(placed: PlacedEffort, policy: Policy, today: Day) -> List<PlacedAudit> {
  claim every home: HomeId, listing: Listing {
    times_judged(result, home, listing)
      == if listing.is_up(today) and placed.place.home == home {
        placed.effort.stints.count(it => it.listing == listing)
      } else {
        0
      }
  }

  claim result.map(it => it.audit.stint)
    == placed.effort.stints.filter(it => it.listing.is_up(today))
  claim every it in result {
    it.place == placed.place
      and it.origin == placed.origin
      and it.audit.effort == placed.effort
      and badges.is_judged(it.audit, policy, today)
  }

  badges.audits(placed.effort, policy, today)
    .map(audit => PlacedAudit { place: placed.place, origin: placed.origin, audit })
}

// Every listing that's on the site. Those with the most undeserved badges come first, and then
// those that hide the most days.
pub fn on_site(efforts: [PlacedEffort], policy: Policy, today: Day) -> List<PlacedAudit> {
  claim every home: HomeId, listing: Listing {
    times_judged(result, home, listing)
      == if listing.is_up(today) { times_joined(efforts, home, listing) } else { 0 }
  }

  claim every it in result {
    efforts.has(PlacedEffort { place: it.place, origin: it.origin, effort: it.audit.effort })
      and it.audit.effort.stints.has(it.audit.stint)
      and badges.is_judged(it.audit, policy, today)
  }

  var audits = List<PlacedAudit>()
  for placed in efforts { audits.append(audits_in(placed, policy, today)) }

  audits.sorted_by(it => {
    (
      not it.audit.is_misleading(),
      -it.audit.false_badges(),
      -it.audit.hidden_days(),
      it.audit.true_days,
    )
  })
}

// How many of one kind of badge are on show, and how many of those are deserved.
pub data BadgeCount { shown: Int, deserved: Int }

pub data Tally {
  listings: Int,
  misleading: Int,
  new: BadgeCount,
  reduced: BadgeCount,
  most_hidden: Int,
}

pub fn tally(listed: [PlacedAudit]) -> Tally {
  Tally {
    listings: listed.size,
    misleading: listed.count(it => it.audit.is_misleading()),
    new: count_badges(listed.map(it => it.audit.new)),
    reduced: count_badges(listed.map(it => it.audit.reduced)),
    most_hidden: listed.map(it => it.audit.hidden_days()).max() else 0,
  }
}

fn count_badges(verdicts: [badges.Verdict]) -> BadgeCount {
  deserved = verdicts.count(it => it == :deserved)
  BadgeCount { shown: deserved + verdicts.count(it => it == :undeserved), deserved }
}

// What the screens can rely on, from the register's own listings to the lists that they read.
// Nothing calls these. Each is proved for any register, settings and day.
import ./badges { Audit, is_judged }
import ./comparison { Sale, is_sold_on, sale_of, sales_of, times_sold }
import ./days { Day }
import ./effort { Effort, efforts_of, follows, is_sold_between }
import ./home { Home, HomeId }
import ./listing { Ending, Listing, Part }
import ./policy { Policy }
import ./register { Register }
import ./stint { Stint, sells }
import ./survey { PlacedEffort, all_efforts, efforts_for, on_site, times_joined, times_judged }

pub proof fn each_listing_is_in_one_effort(register: Register, gap: Size, today: Day) {
  spec efforts = all_efforts(register, gap, today)
  claim every id, home in register.homes {
    every _, listing in home.listings {
      times_joined(efforts, id, listing) == if listing.opening.day <= today { 1 } else { 0 }
    }
  } by {
    listings = home.listings.values()
    prove efforts_for(efforts, id, listing.part) == efforts_of(listings, listing.part, gap, today)
    only_in_its_part(efforts, id, listing)
    once_in_its_efforts(listings, listing, gap, today)
  }
}

proof fn once_in_its_efforts(listings: [Listing], listing: Listing, gap: Size, today: Day) {
  require listings.has(listing) and listings.all_distinct(it => it.id)
  claim efforts_of(listings, listing.part, gap, today)
      .flat_map(it => it.stints)
      .count(it => it.listing == listing)
    == if listing.opening.day <= today { 1 } else { 0 }

  prove listings.count(it => it == listing) == 1
  prove stint.stints_of(listings, listing.part, today)
      .map(it => it.listing)
      .count(it => it == listing)
    == if listing.opening.day <= today { 1 } else { 0 }
}

proof fn only_in_its_part(efforts: [PlacedEffort], home: HomeId, listing: Listing) {
  require every placed in efforts {
    every it in placed.effort.stints { it.listing.part == placed.place.part }
  }

  claim times_joined(efforts, home, listing)
    == efforts_for(efforts, home, listing.part)
      .flat_map(it => it.stints)
      .count(it => it.listing == listing)
}

pub proof fn each_listing_that_is_up_is_judged_once(
  register: Register,
  policy: Policy,
  today: Day,
) {
  spec listed = on_site(all_efforts(register, policy.gap, today), policy, today)
  claim every id, home in register.homes {
    every _, listing in home.listings {
      times_judged(listed, id, listing) == if listing.is_up(today) { 1 } else { 0 }
    }
  }

  each_listing_is_in_one_effort(register, policy.gap, today)
}

pub proof fn each_verdict_is_from_its_own_effort(register: Register, policy: Policy, today: Day) {
  spec efforts = all_efforts(register, policy.gap, today)
  claim every it in on_site(efforts, policy, today) {
    (own, effort) = (it.audit.stint, it.audit.effort)
    register.homes.get(it.place.home) is some(home)
      and home.listings.get(own.listing.id) == own.listing
      and own.listing.part == it.place.part
      and effort.stints.has(own)
      and efforts_of(home.listings.values(), own.listing.part, policy.gap, today).has(effort)
      and is_judged(it.audit, policy, today)
  } by {
    placed = PlacedEffort { place: it.place, origin: it.origin, effort: it.audit.effort }
    prove efforts.has(placed)
    prove register.homes.get(it.place.home) is some(home)
      and survey.is_at(placed, home)
      and home.listings.values().has(it.audit.stint.listing)
    prove efforts_for(efforts, it.place.home, it.place.part).has(it.audit.effort)
  }
}

// Whether this listing recorded a sale on this day, and no other sale had ended it before then.
pub spec fn completes_sale(listing: Listing, day: Day, listings: [Listing]) -> Bool {
  sells(listing, listing.part, day) and every other in listings {
    every earlier: Day {
      not (listing.opening.day < earlier < day and sells(other, listing.part, earlier))
    }
  }
}

// However many agents record a sale, the neighborhoods count it once, and they count no others.
pub proof fn each_sale_is_counted_once(register: Register, gap: Size, today: Day, day: Day) {
  spec efforts = all_efforts(register, gap, today)
  claim every id, home in register.homes {
    every part in home.parts() {
      listings = home.listings.values()
      is_sold = day <= today
        and any it in listings { it.part == part and completes_sale(it, day, listings) }
      times_sold(sales_of(efforts), id, part, day) == if is_sold { 1 } else { 0 }
    }
  } by {
    sold_in_one_effort(home.listings.values(), part, gap, today, day)
  }
}

proof fn sold_in_one_effort(listings: [Listing], part: Part, gap: Size, today: Day, day: Day) {
  require every it in listings { it.dates_agree() }

  spec is_sold = day <= today
    and any it in listings { it.part == part and completes_sale(it, day, listings) }
  spec efforts = efforts_of(listings, part, gap, today)
  claim efforts.count(it => is_sold_on(it, day)) == if is_sold { 1 } else { 0 }

  prove every effort in efforts {
    every it in effort.stints {
      (it.state is :sold(_) and it.span.end == day)
        == (day <= today and completes_sale(it.listing, day, listings))
    }
  }

  prove every effort in efforts {
    every it in effort.stints {
      if it.state is :sold(_) {
        it.span.start < it.span.end and stint.sale_days(listings, part, today).has(it.span.end)
      }
    }
  }

  prove every effort in efforts {
    every it in effort.stints {
      if it.state is :sold(_) { is_sold_on(effort, it.span.end) }
    }
  }

  prove every later in 0..efforts.size {
    every earlier in 0..later {
      not (is_sold_on(efforts[earlier], day) and is_sold_on(efforts[later], day))
    }
  }

  prove efforts.count(it => is_sold_on(it, day)) <= 1
  prove efforts.any(it => is_sold_on(it, day)) == is_sold
}

pub proof fn each_counted_sale_is_as_recorded(register: Register, gap: Size, today: Day) {
  spec efforts = all_efforts(register, gap, today)
  claim every sale in sales_of(efforts) {
    register.homes.get(sale.place.home) is some(home) and is_recorded(sale, home)
  }

  prove every placed in efforts {
    if sale_of(placed) is some(sale) and register.homes.get(placed.place.home) is some(home) {
      is_recorded(sale, home)
    }
  } by {
    if register.homes.get(placed.place.home) is some(home) {
      prove efforts_for(efforts, home.id, placed.place.part).has(placed.effort)
      sold_as_recorded(placed, home, gap, today)
    }
  }
}

pub spec fn is_recorded(sale: Sale, home: Home) -> Bool {
  home.listings.get(sale.listing) is some(listing)
    and sale.place.neighborhood == home.neighborhood
    and sale.place.part == listing.part
    and listing.ending == Ending { day: sale.day, sold_for: sale.price }
    and sale.advertised_price == listing.opening.price
    and sale.advertised_days == sale.day - listing.opening.day
}

proof fn sold_as_recorded(placed: PlacedEffort, home: Home, gap: Size, today: Day) {
  require every id, it in home.listings { it.id == id and it.dates_agree() }
  require survey.is_at(placed, home)
  require efforts_of(home.listings.values(), placed.place.part, gap, today).has(placed.effort)
  claim if sale_of(placed) is some(sale) { is_recorded(sale, home) }

  prove every it in placed.effort.stints {
    home.listings.get(it.listing.id) == it.listing
      and it.span.start == it.listing.opening.day
      and if it.state is :sold(price) {
        it.listing.ending == Ending { day: it.span.end, sold_for: price }
      }
  }
}

// Whether `later` brings back what `earlier` offered, within the gap and with no sale between them.
pub spec fn relists(later: Listing, earlier: Listing, listings: [Listing], gap: Int) -> Bool {
  (first, again) = (earlier.opening.day, later.opening.day)
  later.part == earlier.part
    and first <= again <= (earlier.ending?.day else again) + gap
    and every other in listings {
      every day: Day { not (first < day <= again and sells(other, later.part, day)) }
    }
}

// Whoever relists a home can't make it newer, or pass its first price off as a cut.
pub proof fn relisting_earns_nothing(register: Register, policy: Policy, today: Day) {
  claim every it in on_site(all_efforts(register, policy.gap, today), policy, today) {
    register.homes.get(it.place.home) is some(home)
      and gains_nothing(it.audit, home.listings.values(), policy, today)
  } by {
    each_verdict_is_from_its_own_effort(register, policy, today)
    if register.homes.get(it.place.home) is some(home) {
      judged_with_earlier(it.audit, home.listings.values(), policy, today)
    }
  }
}

pub spec fn gains_nothing(audit: Audit, listings: [Listing], policy: Policy, today: Day) -> Bool {
  every earlier in listings {
    if relists(audit.stint.listing, earlier, listings, policy.gap) {
      first = earlier.opening
      (if audit.new is :deserved | :missed { today - first.day < policy.new_days })
        and if audit.reduced is :deserved | :missed and first.day < audit.asking.day {
          audit.asking.price < first.price
        }
    }
  }
}

proof fn judged_with_earlier(audit: Audit, listings: [Listing], policy: Policy, today: Day) {
  spec own = audit.stint
  spec effort = audit.effort

  require efforts_of(listings, own.listing.part, policy.gap, today).has(effort)
    and effort.stints.has(own)
  require is_judged(audit, policy, today)

  claim gains_nothing(audit, listings, policy, today)

  prove own
    == stint.stint_of(own.listing, stint.sale_days(listings, own.listing.part, today), today)
  prove every earlier in listings {
    if relists(own.listing, earlier, listings, policy.gap) {
      any it in effort.stints {
        it.listing == earlier and it.span.start == earlier.opening.day
      }
    }
  } by {
    shares_its_effort(own, effort, earlier, listings, policy.gap, today)
  }
}

proof fn shares_its_effort(
  own: Stint,
  effort: Effort,
  earlier: Listing,
  listings: [Listing],
  gap: Size,
  today: Day,
) {
  spec efforts = efforts_of(listings, own.listing.part, gap, today)

  require efforts.has(effort) and effort.stints.has(own)
  require listings.has(earlier) and relists(own.listing, earlier, listings, gap)

  claim any it in effort.stints {
    it.listing == earlier and it.span.start == earlier.opening.day
  }

  spec sales = stint.sale_days(listings, own.listing.part, today)
  spec before = stint.stint_of(earlier, sales, today)
  prove stint.stints_of(listings, own.listing.part, today).map(it => it.listing).has(earlier)
  prove stint.stints_of(listings, own.listing.part, today).has(before)
  prove any it in efforts { it.stints.has(before) }
  prove follows(own, before, gap) and not is_sold_between(before, own, sales)
  prove follows(before, own, gap) and not is_sold_between(own, before, sales)
}

// Every listing in the register reaches the screens once, with its own effort. Nothing calls the
// functions in this folder, and each is proved for any register, settings and day.
import ../rules/badges { is_judged }
import ../rules/days { Day }
import ../rules/effort { efforts_of }
import ../rules/home { HomeId }
import ../rules/listing { Listing }
import ../rules/policy { Policy }
import ../rules/register { Register }
import ../rules/stint
import ../rules/survey {
  PlacedEffort, all_efforts, efforts_for, on_site, times_joined, times_judged,
}

pub proof fn each_listing_is_in_one_effort(register: Register, gap: Size, today: Day) {
  spec efforts = all_efforts(register, gap, today)
  claim every id, home in register.homes {
    every _, listing in home.listings {
      times_joined(efforts, id, listing) == if listing.opening.day <= today { 1 } else { 0 }
    }
  } by {
    listings = home.listings.values()
    prove efforts_for(efforts, id, listing.part) == efforts_of(listings, listing.part, gap, today)
    only_in_its_part(efforts, id, listing)
    once_in_its_efforts(listings, listing, gap, today)
  }
}

proof fn once_in_its_efforts(listings: [Listing], listing: Listing, gap: Size, today: Day) {
  require listings.has(listing) and listings.all_distinct(it => it.id)
  claim efforts_of(listings, listing.part, gap, today)
      .flat_map(it => it.stints)
      .count(it => it.listing == listing)
    == if listing.opening.day <= today { 1 } else { 0 }

  prove listings.count(it => it == listing) == 1
  prove stint.stints_of(listings, listing.part, today)
      .map(it => it.listing)
      .count(it => it == listing)
    == if listing.opening.day <= today { 1 } else { 0 }
}

proof fn only_in_its_part(efforts: [PlacedEffort], home: HomeId, listing: Listing) {
  require every placed in efforts {
    every it in placed.effort.stints { it.listing.part == placed.place.part }
  }

  claim times_joined(efforts, home, listing)
    == efforts_for(efforts, home, listing.part)
      .flat_map(it => it.stints)
      .count(it => it.listing == listing)
}

pub proof fn each_listing_that_is_up_is_judged_once(
  register: Register,
  policy: Policy,
  today: Day,
) {
  spec listed = on_site(all_efforts(register, policy.gap, today), policy, today)
  claim every id, home in register.homes {
    every _, listing in home.listings {
      times_judged(listed, id, listing) == if listing.is_up(today) { 1 } else { 0 }
    }
  }

  each_listing_is_in_one_effort(register, policy.gap, today)
}

pub proof fn each_verdict_is_from_its_own_effort(register: Register, policy: Policy, today: Day) {
  spec efforts = all_efforts(register, policy.gap, today)
  claim every it in on_site(efforts, policy, today) {
    (own, effort) = (it.audit.stint, it.audit.effort)
    register.homes.get(it.place.home) is some(home)
      and home.listings.get(own.listing.id) == own.listing
      and own.listing.part == it.place.part
      and effort.stints.has(own)
      and efforts_of(home.listings.values(), own.listing.part, policy.gap, today).has(effort)
      and is_judged(it.audit, policy, today)
  } by {
    placed = PlacedEffort { place: it.place, origin: it.origin, effort: it.audit.effort }
    prove efforts.has(placed)
    prove register.homes.get(it.place.home) is some(home)
      and survey.is_at(placed, home)
      and home.listings.values().has(it.audit.stint.listing)
    prove efforts_for(efforts, it.place.home, it.place.part).has(it.audit.effort)
  }
}

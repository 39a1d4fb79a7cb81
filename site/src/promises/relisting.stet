// The harm that the register is there to prevent, stated from the listings' own dates and prices.
import ../rules/badges { Audit, is_judged }
import ../rules/days { Day }
import ../rules/effort { Effort, efforts_of, follows, is_sold_between }
import ../rules/listing { Listing }
import ../rules/policy { Policy }
import ../rules/register { Register }
import ../rules/stint { Stint, sells }
import ../rules/survey { all_efforts, on_site }
import ./listings { each_verdict_is_from_its_own_effort }

// Whether `later` brings back what `earlier` offered, within the gap and with no sale between them.
pub spec fn relists(later: Listing, earlier: Listing, listings: [Listing], gap: Int) -> Bool {
  (first, again) = (earlier.opening.day, later.opening.day)
  later.part == earlier.part
    and first <= again <= (earlier.ending?.day else again) + gap
    and every other in listings {
      every day: Day { not (first < day <= again and sells(other, later.part, day)) }
    }
}

// Whoever relists a home can't make it newer, or pass its first price off as a cut.
pub proof fn relisting_earns_nothing(register: Register, policy: Policy, today: Day) {
  claim every it in on_site(all_efforts(register, policy.gap, today), policy, today) {
    register.homes.get(it.place.home) is some(home)
      and gains_nothing(it.audit, home.listings.values(), policy, today)
  } by {
    each_verdict_is_from_its_own_effort(register, policy, today)
    if register.homes.get(it.place.home) is some(home) {
      judged_with_earlier(it.audit, home.listings.values(), policy, today)
    }
  }
}

pub spec fn gains_nothing(audit: Audit, listings: [Listing], policy: Policy, today: Day) -> Bool {
  every earlier in listings {
    if relists(audit.stint.listing, earlier, listings, policy.gap) {
      first = earlier.opening
      (if audit.new is :deserved | :missed { today - first.day < policy.new_days })
        and if audit.reduced is :deserved | :missed and first.day < audit.asking.day {
          audit.asking.price < first.price
        }
    }
  }
}

proof fn judged_with_earlier(audit: Audit, listings: [Listing], policy: Policy, today: Day) {
  spec own = audit.stint
  spec effort = audit.effort

  require efforts_of(listings, own.listing.part, policy.gap, today).has(effort)
    and effort.stints.has(own)
  require is_judged(audit, policy, today)

  claim gains_nothing(audit, listings, policy, today)

  prove own
    == stint.stint_of(own.listing, stint.sale_days(listings, own.listing.part, today), today)
  prove every earlier in listings {
    if relists(own.listing, earlier, listings, policy.gap) {
      any it in effort.stints {
        it.listing == earlier and it.span.start == earlier.opening.day
      }
    }
  } by {
    shares_its_effort(own, effort, earlier, listings, policy.gap, today)
  }
}

proof fn shares_its_effort(
  own: Stint,
  effort: Effort,
  earlier: Listing,
  listings: [Listing],
  gap: Size,
  today: Day,
) {
  spec efforts = efforts_of(listings, own.listing.part, gap, today)

  require efforts.has(effort) and effort.stints.has(own)
  require listings.has(earlier) and relists(own.listing, earlier, listings, gap)

  claim any it in effort.stints {
    it.listing == earlier and it.span.start == earlier.opening.day
  }

  spec sales = stint.sale_days(listings, own.listing.part, today)
  spec before = stint.stint_of(earlier, sales, today)
  prove stint.stints_of(listings, own.listing.part, today).map(it => it.listing).has(earlier)
  prove stint.stints_of(listings, own.listing.part, today).has(before)
  prove any it in efforts { it.stints.has(before) }
  prove follows(own, before, gap) and not is_sold_between(before, own, sales)
  prove follows(before, own, gap) and not is_sold_between(own, before, sales)
}

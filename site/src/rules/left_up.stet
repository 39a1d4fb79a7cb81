// What has been sold, when a listing is left up after a sale.
import ./days { Day }
import ./listing { Listing, Part }
import ./stint { Stint, sale_days, stint_of }

// The apartments whose sale ended a listing of the whole house. There are none if all that the
// listing offers has been sold since it was posted.
pub fn sold_apartments(stint: Stint, listings: [Listing], today: Day) -> List<Part> {
  spec own = stint.listing
  claim every part in result {
    part != :whole and any it in listings { it.part == part and it.sale_day() == stint.span.end }
  }

  // A buyer is told that it has gone just when it has.
  claim if own.is_up(today)
      and stint.state != :live
      and stint == stint_of(own, sale_days(listings, own.part, today), today) {
    result.is_empty() == any it in listings {
      (it.part == own.part or it.part == :whole)
        and it.sale_day() is some(day)
        and own.posted() < day <= today
    }
  }

  if stint.listing.part != :whole { return [] }
  for it in listings {
    if it.part == :whole and it.sale_day() is some(day) and stint.span.start < day <= today {
      return []
    }
  }

  sellers = listings.filter(it => it.part != :whole and it.sale_day() == stint.span.end)
  Set.of(sellers.map(it => it.part)).keys()
}

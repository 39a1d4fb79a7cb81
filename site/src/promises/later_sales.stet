// What holds of a listing that sells after it's withdrawn, stated from its own dates.
import ../rules/days { Day, covers }
import ../rules/effort { efforts_of }
import ../rules/listing { Listing, Part }
import ../rules/stint
import ./sales { completes_sale }

// An effort's days are those that its spans cover, so waiting for a sale adds none.
pub proof fn only_days_on_the_site_count(listings: [Listing], part: Part, gap: Size, today: Day) {
  claim every effort in efforts_of(listings, part, gap, today) {
    every day: Day {
      if covers(effort.stints.map(it => it.span), day) {
        day < today and any it in listings { it.part == part and it.is_up(day) }
      }
    }
  }
}

// The next owner inherits nothing, though the listing that sold was no longer up.
pub proof fn a_later_sale_ends_the_effort(
  listings: [Listing],
  seller: Listing,
  sale_day: Day,
  part: Part,
  gap: Size,
  today: Day,
) {
  require listings.has(seller) and seller.dates_agree()
  require seller.later_sale?.day == sale_day and sale_day <= today
  require seller.part == part or seller.part == :whole or part == :whole

  claim every effort in efforts_of(listings, part, gap, today) {
    sale_day <= effort.start() or every it in effort.stints {
      it.listing.opening.day < sale_day and it.span.end <= sale_day and it.state != :live
    }
  }

  prove stint.sells(seller, part, sale_day)
}

// Whatever the gap, a listing that's posted before the sale completes is in the seller's effort.
pub proof fn a_listing_in_between_joins(
  listings: [Listing],
  seller: Listing,
  between: Listing,
  sale_day: Day,
  gap: Size,
  today: Day,
) {
  spec efforts = efforts_of(listings, seller.part, gap, today)

  require listings.has(seller) and listings.has(between) and between.part == seller.part
  require completes_sale(seller, sale_day, listings)
  require seller.opening.day <= between.opening.day < sale_day <= today

  claim any effort in efforts {
    effort.stints.any(it => it.listing == seller) and effort.stints.any(it => it.listing == between)
  }

  spec sales = stint.sale_days(listings, seller.part, today)
  spec stints = stint.stints_of(listings, seller.part, today)
  spec first = stint.stint_of(seller, sales, today)
  spec second = stint.stint_of(between, sales, today)
  prove stints.map(it => it.listing).has(seller) and stints.map(it => it.listing).has(between)
  prove stints.has(first) and stints.has(second)
  prove any it in efforts { it.stints.has(first) }
  prove any it in efforts { it.stints.has(second) }
  prove effort.follows(second, first, gap) and not effort.is_sold_between(first, second, sales)
  prove effort.follows(first, second, gap) and not effort.is_sold_between(second, first, sales)
}

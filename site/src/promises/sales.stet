// The sales that the neighborhoods are compared by are just those that the register records.
import ../rules/comparison { Sale, is_sold_on, sale_of, sales_of, times_sold }
import ../rules/days { Day }
import ../rules/effort { efforts_of }
import ../rules/home { Home }
import ../rules/listing { Completion, Listing, Part }
import ../rules/register { Register }
import ../rules/stint { sells }
import ../rules/survey { PlacedEffort, all_efforts, efforts_for }

// Whether this listing recorded a sale on this day, and no other sale had ended it before then.
pub spec fn completes_sale(listing: Listing, day: Day, listings: [Listing]) -> Bool {
  sells(listing, listing.part, day) and every other in listings {
    every earlier: Day {
      not (listing.opening.day < earlier < day and sells(other, listing.part, earlier))
    }
  }
}

// However many agents record a sale, the neighborhoods count it once, and they count no others.
pub proof fn each_sale_is_counted_once(register: Register, gap: Size, today: Day, day: Day) {
  spec efforts = all_efforts(register, gap, today)
  claim every id, home in register.homes {
    every part in home.parts() {
      listings = home.listings.values()
      is_sold = day <= today
        and any it in listings { it.part == part and completes_sale(it, day, listings) }
      times_sold(sales_of(efforts), id, part, day) == if is_sold { 1 } else { 0 }
    }
  } by {
    sold_in_one_effort(home.listings.values(), part, gap, today, day)
  }
}

proof fn sold_in_one_effort(listings: [Listing], part: Part, gap: Size, today: Day, day: Day) {
  require every it in listings { it.dates_agree() }

  spec is_sold = day <= today
    and any it in listings { it.part == part and completes_sale(it, day, listings) }
  spec efforts = efforts_of(listings, part, gap, today)
  claim efforts.count(it => is_sold_on(it, day)) == if is_sold { 1 } else { 0 }

  prove every effort in efforts {
    every it in effort.stints {
      (it.state is :sold(_) and it.closed_on == day)
        == (day <= today and completes_sale(it.listing, day, listings))
    }
  }

  // A sale ends its effort, so all the sales in one effort are on the same day.
  prove every effort in efforts {
    every it in effort.stints {
      if it.state is :sold(_) {
        it.span.start < it.closed_on and stint.sale_days(listings, part, today).has(it.closed_on)
      }
    }
  }

  prove every effort in efforts {
    every it in effort.stints {
      if it.state is :sold(_) { is_sold_on(effort, it.closed_on) }
    }
  }

  // Two listings that sold on the same day were both open until then, and so share an effort.
  prove every later in 0..efforts.size {
    every earlier in 0..later {
      not (is_sold_on(efforts[earlier], day) and is_sold_on(efforts[later], day))
    }
  }

  prove efforts.count(it => is_sold_on(it, day)) <= 1
  prove every it in listings {
    if it.part == part and day <= today and completes_sale(it, day, listings) {
      efforts.any(effort => effort.stints.any(own => own.listing == it))
    }
  } by {
    if it.part == part and day <= today and completes_sale(it, day, listings) {
      prove it.posted() <= today
      prove stint.stints_of(listings, part, today).map(own => own.listing).has(it)
    }
  }

  prove efforts.any(it => is_sold_on(it, day)) == is_sold
}

pub proof fn each_counted_sale_is_as_recorded(register: Register, gap: Size, today: Day) {
  spec efforts = all_efforts(register, gap, today)
  claim every sale in sales_of(efforts) {
    register.homes.get(sale.place.home) is some(home) and is_recorded(sale, home)
  }

  prove every placed in efforts {
    if sale_of(placed) is some(sale) and register.homes.get(placed.place.home) is some(home) {
      is_recorded(sale, home)
    }
  } by {
    if register.homes.get(placed.place.home) is some(home) {
      prove efforts_for(efforts, home.id, placed.place.part).has(placed.effort)
      sold_as_recorded(placed, home, gap, today)
    }
  }
}

pub spec fn is_recorded(sale: Sale, home: Home) -> Bool {
  home.listings.get(sale.listing) is some(listing)
    and sale.place.neighborhood == home.neighborhood
    and sale.place.part == listing.part
    and listing.sale() == Completion { day: sale.day, price: sale.price }
    and sale.advertised_price == listing.opening.price
    and listing.ending?.day == listing.opening.day + sale.advertised_days
}

proof fn sold_as_recorded(placed: PlacedEffort, home: Home, gap: Size, today: Day) {
  require every id, it in home.listings { it.id == id and it.dates_agree() }
  require survey.is_at(placed, home)
  require efforts_of(home.listings.values(), placed.place.part, gap, today).has(placed.effort)
  claim if sale_of(placed) is some(sale) { is_recorded(sale, home) }

  prove every it in placed.effort.stints {
    home.listings.get(it.listing.id) == it.listing
      and it.span.start == it.listing.opening.day
      and if it.state is :sold(price) {
        it.listing.sale() == Completion { day: it.closed_on, price }
          and it.listing.ending?.day == it.span.end
      }
  }
}

// Compares what the listing that made each sale advertised with what its whole effort took.
import ./days { Day }
import ./effort { Effort }
import ./home { HomeId }
import ./listing { ListingId, Part, Price }
import ./places { Place }
import ./survey { PlacedEffort, efforts_for }

pub data Sale {
  place: Place,
  listing: ListingId,
  day: Day,
  listings: Int,
  advertised_days: Int,
  true_days: Int,
  // The first prices of the listing that sold it, and of the effort.
  advertised_price: Price,
  first_price: Price,
  price: Price,
}

pub fn sale_of(placed: PlacedEffort) -> Sale? {
  claim (result is none) == placed.effort.stints.all(it => it.state is not :sold(_))
  claim if result is some(sale) {
    sale.true_days == placed.effort.days_on_market() and sale.advertised_days <= sale.true_days
  }

  claim if result is some(sale) {
    sale.place == placed.place and sale.first_price == placed.effort.first_price()
  }

  // What was advertised is all from the one listing that made the sale, as it was first posted.
  claim if result is some(sale) {
    any by in placed.effort.stints {
      by.state == :sold(sale.price)
        and sale.listing == by.listing.id
        and sale.day == by.closed_on
        and sale.advertised_price == by.listing.opening.price
        and sale.advertised_days == by.span.end - by.span.start
    }
  }

  effort = placed.effort
  :sold(by, price) = effort.outcome() else return none
  Sale {
    place: placed.place,
    listing: by.listing.id,
    day: by.closed_on,
    listings: effort.stints.size,
    advertised_days: by.span.days(),
    true_days: effort.days_on_market(),
    advertised_price: by.listing.opening.price,
    first_price: effort.first_price(),
    price,
  }
}

pub fn sales_of(efforts: [PlacedEffort]) -> List<Sale> {
  claim every sale in result {
    any placed in efforts { sale_of(placed) == sale }
  }

  claim every home: HomeId, part: Part, day: Day {
    times_sold(result, home, part, day)
      == efforts_for(efforts, home, part).count(it => is_sold_on(it, day))
  }

  efforts.filter_map(it => sale_of(it))
}

pub spec fn times_sold(sales: [Sale], home: HomeId, part: Part, day: Day) -> Int {
  sales.count(it => it.place.home == home and it.place.part == part and it.day == day)
}

pub spec fn is_sold_on(effort: Effort, day: Day) -> Bool {
  effort.outcome() is :sold(by, _) and by.closed_on == day
}

pub fn Sale.hidden_days(self) -> Int { @true_days - @advertised_days }

// The days and the cuts are medians, which one very slow sale can't drag. Cuts are in percent.
pub data Summary {
  sales: Int,
  understated: Int,
  advertised_days: F64,
  true_days: F64,
  advertised_cut: F64,
  true_cut: F64,
}

pub fn summarize(sales: [Sale]) -> Summary? {
  claim (result is none) == sales.is_empty()
  claim if result is some(summary) {
    summary.sales == sales.size
      and summary.understated == sales.count(it => it.advertised_days < it.true_days)
  }

  Summary {
    sales: sales.size,
    understated: sales.count(it => it.hidden_days() > 0),
    advertised_days: try median(sales.map(it => F64(it.advertised_days))),
    true_days: try median(sales.map(it => F64(it.true_days))),
    advertised_cut: try median(sales.map(it => percent_off(it.advertised_price, it.price))),
    true_cut: try median(sales.map(it => percent_off(it.first_price, it.price))),
  }
}

// Only neighborhoods that have had a sale are given.
pub fn by_neighborhood(sales: [Sale]) -> List<(Text, Summary)> {
  claim result.all_distinct(row => row.0)
  claim every sale in sales {
    any row in result { row.0 == sale.place.neighborhood }
  }

  claim every row in result {
    identical(some(row.1), summarize(sales.filter(it => it.place.neighborhood == row.0)))
  }

  var summaries = List<(Text, Summary)>()
  for name, group in sales.group_by(it => it.place.neighborhood) {
    if summarize(group) is some(summary) { summaries.push((name, summary)) }
  }

  summaries
}

fn percent_off(asked: Price, paid: Price) -> F64 { F64(asked - paid) * 100.0 / F64(asked) }

fn median(take values: List<F64>) -> F64? {
  if values.is_empty() { return none }
  values.sort_with((a, b) => a < b)
  (values[(values.size - 1) / 2] + values[values.size / 2]) / 2.0
}

// Compares what the listing that made each sale advertised with what its whole effort took.
import ./listing { ListingId, Price }
import ./survey { Place, PlacedEffort }

pub data Sale {
  place: Place,
  listing: ListingId,
  listings: Int,
  advertised_days: Int,
  true_days: Int,
  // The first prices of the listing that sold it, and of the effort.
  advertised_price: Price,
  first_price: Price,
  price: Price,
}

pub fn sale_of(placed: PlacedEffort) -> Sale? {
  claim (result is none) == placed.effort.stints.all(it => it.state is not :sold(_))
  claim if result is some(sale) {
    sale.true_days == placed.effort.days_on_market() and sale.advertised_days <= sale.true_days
  }

  claim if result is some(sale) {
    sale.place == placed.place and sale.first_price == placed.effort.first_price()
  }

  // What was advertised is all from the one listing that made the sale, as it was first posted.
  claim if result is some(sale) {
    any by in placed.effort.stints {
      by.state == :sold(sale.price)
        and sale.listing == by.listing.id
        and sale.advertised_price == by.listing.opening.price
        and sale.advertised_days == by.span.end - by.span.start
    }
  }

  effort = placed.effort
  :sold(by, price) = effort.outcome() else return none
  Sale {
    place: placed.place,
    listing: by.listing.id,
    listings: effort.stints.size,
    advertised_days: by.span.days(),
    true_days: effort.days_on_market(),
    advertised_price: by.listing.opening.price,
    first_price: effort.first_price(),
    price,
  }
}

pub fn sales_of(efforts: [PlacedEffort]) -> List<Sale> { efforts.filter_map(it => sale_of(it)) }

pub fn Sale.hidden_days(self) -> Int { @true_days - @advertised_days }

// The days and the cuts are medians, which one very slow sale can't drag. Cuts are in percent.
pub data Summary {
  sales: Int,
  understated: Int,
  advertised_days: F64,
  true_days: F64,
  advertised_cut: F64,
  true_cut: F64,
}

pub fn summarize(sales: [Sale]) -> Summary? {
  Summary {
    sales: sales.size,
    understated: sales.count(it => it.hidden_days() > 0),
    advertised_days: try median(sales.map(it => F64(it.advertised_days))),
    true_days: try median(sales.map(it => F64(it.true_days))),
    advertised_cut: try median(sales.map(it => percent_off(it.advertised_price, it.price))),
    true_cut: try median(sales.map(it => percent_off(it.first_price, it.price))),
  }
}

// Only neighborhoods that have had a sale are given.
pub fn by_neighborhood(sales: [Sale]) -> List<(Text, Summary)> {
  var summaries = List<(Text, Summary)>()
  for name, group in sales.group_by(it => it.place.neighborhood) {
    if summarize(group) is some(summary) { summaries.push((name, summary)) }
  }

  summaries
}

fn percent_off(asked: Price, paid: Price) -> F64 { F64(asked - paid) * 100.0 / F64(asked) }

fn median(take values: List<F64>) -> F64? {
  if values.is_empty() { return none }
  values.sort_with((a, b) => a < b)
  (values[(values.size - 1) / 2] + values[values.size / 2]) / 2.0
}

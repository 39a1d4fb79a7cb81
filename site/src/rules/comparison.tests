import ./builders { posted, repriced, sold, withdrawn }
import ./effort { efforts_of }
import ./home { HomeId }
import ./listing { AgentId, Listing }

fn sales_in(neighborhood: Str, listings: [Listing]) -> List<Sale> {
  place = Place { home: HomeId(1), part: :whole, address: "1 Elm Street", neighborhood }
  efforts = efforts_of(listings, :whole, 90, 1000)
  sales_of(efforts.map(effort => PlacedEffort { place, origin: :first, effort }))
}

test "a median is the middle value, or halfway between the middle two" {
  expect median([]) is none
  expect median([9.0, 1.0, 2.0]) == 2.0
  expect median([100.0, 1.0, 4.0, 3.0]) == 3.5
}

test "a sale that both agents record counts once, and an unsold effort not at all" {
  both = [posted(0, 500, [sold(50)]), posted(30, 500, [sold(50)]), posted(60, 500, [withdrawn(70)])]
  expect sales_in("Harbor", both).map(it => (it.advertised_days, it.true_days)) == [(50, 50)]
}

test "the advertised cut runs from the selling listing's first price, and not from its last" {
  listings = [
    posted(0, 500, [withdrawn(90)]),
    posted(100, 400, [repriced(105, 320), sold(110, 300)]),
  ]
  summary = summarize(sales_in("Harbor", listings)) else panic("it sold")
  expect (summary.advertised_cut, summary.true_cut) == (25.0, 40.0)
}

test "each neighborhood is summarized from its own sales" {
  relisted = [posted(0, 500, [withdrawn(90)]), posted(100, 400, [sold(110, 380)])]
  sales = sales_in("Harbor", relisted)
    + sales_in("Hill", [posted(0, 200, [sold(7, 210)])])
    + sales_in("Harbor", [posted(0, 100, [sold(21, 100)])])
  expect by_neighborhood(sales) == [
    (
      "Harbor",
      Summary {
        sales: 2,
        understated: 1,
        advertised_days: 15.5,
        true_days: 60.5,
        advertised_cut: 2.5,
        true_cut: 12.0,
      },
    ),
    (
      "Hill",
      Summary {
        sales: 1,
        understated: 0,
        advertised_days: 7.0,
        true_days: 7.0,
        advertised_cut: -5.0,
        true_cut: -5.0,
      },
    ),
  ]
}

test "a second sale that's dated after the first isn't counted" {
  late = [posted(0, 500, [sold(60, 480)]), posted(30, 500, [sold(50, 470)])]
  expect sales_in("Harbor", late).map(it => (it.day, it.price)) == [(50, 470)]
}

type Few = Int where 0 <= it <= 2
data Plan { start: Few, lasts: Few, asks: Few, sells_for: Few? }

// Each has an agent of its own.
fn Plan.listing(self, agent: Int) -> Listing {
  end = @start + @lasts + 1
  ending = @sells_for.map(more => sold(end, 400 + more)) else withdrawn(end)
  Listing { ..posted(@start, 500 + @asks, [ending]), id: ListingId(agent), agent: AgentId(agent) }
}

test "the order in which listings were entered changes no price or sale" (plans: List<Plan>) {
  listings = List.filled_by(plans.size, at => plans[at].listing(at))
  prices = [listings, listings.reversed()].map(entered => {
    efforts_of(entered, :whole, 90, 1000).map(it => (it.first_price(), it.latest_price()))
  })

  expect prices[0] == prices[1]
  expect sales_in("Harbor", listings) == sales_in("Harbor", listings.reversed())
}

import ./builders { in_apartment, offered, posted, sold, withdrawn }
import ./listing { ApartmentId, Event }

fn days_by_effort(listings: [Listing], gap: Size = 60, part: Part = :whole) -> List<Int> {
  efforts_of(listings, part, gap, 1000).map(effort => effort.days_on_market())
}

test "a relisting joins its effort up to the last day of the gap" {
  first = posted(0, 500, [withdrawn(100)])
  expect days_by_effort([first, posted(160, 500, [sold(170)])]) == [110]
  expect days_by_effort([first, posted(161, 500, [sold(171)])]) == [100, 10]
  expect days_by_effort([posted(100, 500, [sold(110)]), first], gap: 0) == [110]
}

test "the gap is measured from the last listing to end, and not the last to be posted" {
  listings = [
    posted(0, 500, [withdrawn(300)]),
    posted(10, 500, [withdrawn(20)]),
    posted(350, 500, [withdrawn(360)]),
  ]
  expect days_by_effort(listings) == [310]
}

test "an offer that fell through holds the effort open" {
  listings = [posted(0, 500, [offered(30, 120), withdrawn(30)]), posted(150, 500, [sold(155)])]
  expect days_by_effort(listings) == [35]
  expect days_by_effort(listings, gap: 29) == [30, 5]
}

test "a sale ends the effort, whatever the gap, though a second agent's listing is still up" {
  listings = [posted(0, 500, [sold(50)]), posted(20, 500, []), posted(50, 600, [])]
  efforts = efforts_of(listings, :whole, 365, 1000)
  expect efforts.map(effort => effort.days_on_market()) == [50, 950]
  expect efforts[0].outcome() is :sold(_, 450) and efforts[1].outcome() == :on_market
}

test "a sale after a withdrawal holds the effort open until it completes, and then ends it" {
  first = posted(0, 500, [withdrawn(20), sold(100)])
  between = posted(90, 500, [])
  expect days_by_effort([first, between], gap: 0) == [30]
  expect efforts_of([first, between], :whole, 0, 1000)[0].end() == 100
  expect days_by_effort([first, posted(100, 500, [withdrawn(105)])], gap: 365) == [20, 5]
  expect efforts_of([first, between], :whole, 0, 99).map(it => it.days_on_market()) == [20, 9]
}

test "each apartment has efforts of its own" {
  listings = [
    posted(0, 900, [withdrawn(100)]),
    in_apartment(1, posted(110, 400, [sold(130)])),
    in_apartment(2, posted(110, 400, [withdrawn(140)])),
    in_apartment(2, posted(150, 400, [withdrawn(155)])),
  ]
  expect days_by_effort(listings) == [100]
  expect days_by_effort(listings, part: :apartment(ApartmentId(1))) == [20]
  expect days_by_effort(listings, part: :apartment(ApartmentId(2))) == [35]
}

test "selling the whole house ends the effort to sell an apartment" {
  listings = [posted(0, 900, [sold(40)]), in_apartment(1, posted(10, 400, []))]
  [effort] = efforts_of(listings, :apartment(ApartmentId(1)), 60, 1000) else panic("there's one")
  expect effort.days_on_market() == 30 and effort.outcome() == :overtaken
}

type Few = Int where 0 <= it <= 12
type Fate = stays_up | is_withdrawn | is_sold
type Place = house | upstairs | downstairs

data Plan {
  place: Place,
  start: Few,
  length: Few,
  fate: Fate,
  offer_lasts: Few?,
  sells_after: Few?,
}

fn Plan.first_day(self) -> Day { @start * 3 }

fn Plan.last_day(self) -> Day { @first_day() + @length + 1 }

// A withdrawn listing's sale comes once any offer has fallen through.
fn Plan.sale_day(self) -> Day? {
  match @fate {
    :stays_up => none
    :is_sold => @last_day()
    :is_withdrawn => @last_day() + (@offer_lasts else 0) + try @sells_after
  }
}

fn Plan.listing(self) -> Listing {
  var events = List<Event>()
  if @fate == :is_withdrawn {
    events.push(withdrawn(@last_day()))
    if @offer_lasts is some(days) { events.push(offered(@last_day(), @last_day() + days)) }
  }

  if @sale_day() is some(day) { events.push(sold(day)) }
  whole = posted(@first_day(), 500, events)
  if @place == :house { whole } else { in_apartment(Int(@place), whole) }
}

// Lives through the calendar a day at a time, and gives each effort's listings and days.
fn live_through(plans: [Plan], place: Place, gap: Int, today: Int) -> List<(Int, Int)> {
  var efforts = List<(Int, Int)>(), current = List<Plan>()
  sales = plans
    .filter(it => it.place == place or it.place == :house or place == :house)
    .filter_map(it => it.sale_day())
  for day in 0..=today {
    is_sale = sales.has(day)

    is_lapsed = current.all(it => {
      held_for = if it.fate == :is_withdrawn { it.offer_lasts else 0 } else { 0 }
      awaits_sale = it.sale_day() is some(own)
        and own <= today
        and not sales.any(other => it.first_day() < other < own)
      it.fate != :stays_up and day > it.last_day() + held_for + gap and not awaits_sale
    })

    if is_sale or is_lapsed { current.clear() }

    for plan in plans {
      if plan.place != place or plan.first_day() != day { continue }
      if current.is_empty() { efforts.push((0, 0)) }
      current.push(plan)
      efforts[efforts.size - 1].0 += 1
    }

    is_up = current.any(it => it.fate == :stays_up or day < it.last_day())
    if is_up and day < today { efforts[efforts.size - 1].1 += 1 }
  }

  efforts
}

test "efforts agree with living through the calendar" (plans: List<Plan>, gap: Few, weeks: Few) {
  listings = plans.map(plan => plan.listing())
  for place in Place.all {
    part: Part = if place == :house { :whole } else { :apartment(ApartmentId(Int(place))) }
    for today in [weeks * 7, 60, 80] {
      found = efforts_of(listings, part, gap, today)
      expect found.map(it => (it.stints.size, it.days_on_market()))
        == live_through(plans, place, gap, today)
    }
  }
}

test "a wider gap never takes days away from the latest effort" (plans: List<Plan>, gap: Few) {
  listings = plans.map(plan => plan.listing())
  narrow = days_by_effort(listings, gap: gap).last() else 0
  wide = days_by_effort(listings, gap: gap + 3).last() else 0
  expect narrow <= wide
}

test "a withdrawn effort's latest price is that of the last listing to come down" {
  listings = [
    posted(0, 500, [withdrawn(10)]),
    posted(5, 520, [withdrawn(40)]),
    posted(6, 480, [withdrawn(20)]),
  ]
  expect efforts_of(listings, :whole, 60, 1000)[0].latest_price() == 520
}

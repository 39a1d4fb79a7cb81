import ./builders { offered, posted, repriced, sold, withdrawn }

fn flaw_after_day_10(events: [Event]) -> Flaw? { posted(10, 500, events).flaw() }

test "a history whose dates agree has no flaw" {
  expect flaw_after_day_10([]) is none
  expect flaw_after_day_10([withdrawn(10)]) is none
  expect flaw_after_day_10([repriced(11, 480), offered(10, 20), repriced(20, 470), sold(20)])
    is none
  expect flaw_after_day_10([offered(15, 90), withdrawn(15)]) is none
}

test "each contradiction is named" {
  expect flaw_after_day_10([withdrawn(9)]) == :ends_too_soon
  expect flaw_after_day_10([sold(10)]) == :sold_too_soon
  expect flaw_after_day_10([repriced(10, 480)]) == :change_too_soon
  expect flaw_after_day_10([repriced(12, 480), repriced(12, 470)]) == :changes_out_of_turn
  expect flaw_after_day_10([repriced(21, 480), withdrawn(20)]) == :change_too_late
  expect flaw_after_day_10([offered(9, 12)]) == :offer_outside
  expect flaw_after_day_10([offered(21, 25), withdrawn(20)]) == :offer_outside
  expect flaw_after_day_10([offered(15, 14)]) == :offer_backward
  expect flaw_after_day_10([offered(15, 21), sold(20)]) == :offer_outlasts_sale
}

test "price changes are kept in order, whichever is recorded first" {
  listing = posted(10, 500, [repriced(30, 470), repriced(20, 480)])
  expect listing.prices().map(it => it.price) == [500, 480, 470]
  expect listing.prices_until(20).map(it => it.price) == [500, 480]
}

test "a listing is up from the day it's posted, and gone on the day it ends" {
  listing = posted(10, 500, [withdrawn(12)])
  expect not listing.is_up(9) and listing.is_up(10)
  expect listing.is_up(11) and not listing.is_up(12)
}

test "erasing an event leaves the others" {
  var listing = posted(10, 500, [repriced(20, 480), offered(12, 15), offered(12, 15), sold(30)])
  expect listing.events().map(it => it.day()) == [12, 12, 20, 30]
  listing.erase(offered(12, 15))
  listing.erase(repriced(20, 480))
  expect listing == posted(10, 500, [offered(12, 15), sold(30)])
  listing.erase(sold(30))
  expect listing == posted(10, 500, [offered(12, 15)])
}

test "a withdrawn listing can sell on that day or later, with its other dates in order" {
  expect flaw_after_day_10([withdrawn(20), sold(20)]) is none
  expect flaw_after_day_10([withdrawn(10), sold(11)]) is none
  expect flaw_after_day_10([offered(15, 40), withdrawn(20), sold(40)]) is none
  expect flaw_after_day_10([withdrawn(20), sold(19)]) == :sold_before_withdrawal
  expect flaw_after_day_10([withdrawn(10), sold(10)]) == :sold_too_soon
  expect flaw_after_day_10([repriced(21, 480), withdrawn(20), sold(40)]) == :change_too_late
  expect flaw_after_day_10([offered(21, 25), withdrawn(20), sold(40)]) == :offer_outside
  expect flaw_after_day_10([offered(15, 41), withdrawn(20), sold(40)]) == :offer_outlasts_sale
}

test "a later sale needs a withdrawal" {
  listing = if each(true, false) { posted(10, 500, []) } else { posted(10, 500, [sold(20)]) }
  expect Listing { ..listing, later_sale: Completion { day: 30, price: 450 } }.flaw()
    == :never_withdrawn
}

test "a withdrawal and its sale are both on record, and erasing either leaves the other" {
  both = [withdrawn(20), sold(each(20, 40))]
  var listing = posted(10, 500, both)
  expect listing.events() == both
  unwanted = each(0, 1)
  listing.erase(both[unwanted])
  expect listing == posted(10, 500, [both[1 - unwanted]])
}

import ./builders { in_apartment, offered, posted, repriced, sold, withdrawn }
import ./listing { ApartmentId }

test "a listing counts until it ends, or until today" {
  ended = posted(10, 500, [withdrawn(30)])
  expect stint_of(ended, [], 50)
    is Stint { span: Span { start: 10, end: 30 }, state: :withdrawn, .. }
  expect stint_of(ended, [], 30).state == :withdrawn
  expect stint_of(ended, [], 29) is Stint { span: Span { start: 10, end: 29 }, state: :live, .. }
}

test "another agent's sale ends a listing that was left up" {
  stint = stint_of(posted(10, 500, [repriced(45, 400)]), [70, 40, 5], 100)
  expect stint.span == Span { start: 10, end: 40 } and stint.state == :overtaken
  expect stint.asking().price == 500
}

test "a sale that a second agent reports later isn't that agent's sale" {
  expect stint_of(posted(10, 500, [sold(43)]), [40, 43], 100).state == :overtaken
  expect stint_of(posted(10, 500, [sold(40, 490)]), [40], 100).state == :sold(490)
}

test "a listing that's posted on the day of a sale belongs to the next owner" {
  expect stint_of(posted(40, 500, []), [40], 100).state == :live
}

test "an offer keeps a withdrawn listing active, but adds no days" {
  stint = stint_of(posted(10, 500, [offered(20, 80), withdrawn(20)]), [], 100)
  expect stint.span.days() == 10 and stint.active_until == 80
}

test "an apartment is ended by its own sale and the whole house's, but not by a neighbor's" {
  listings = [
    posted(0, 500, [sold(10)]),
    in_apartment(1, posted(20, 200, [sold(30)])),
    in_apartment(2, posted(20, 200, [sold(40)])),
    in_apartment(2, posted(50, 200, [withdrawn(60)])),
  ]
  expect sale_days(listings, :apartment(ApartmentId(1)), 100) == [10, 30]
  expect sale_days(listings, :whole, 100) == [10, 30, 40]
  expect sale_days(listings, :whole, 39) == [10, 30]
}

test "the gap after a listing starts once its offer has fallen, and stops short of a sale" {
  stint = stint_of(posted(10, 500, [offered(20, 40), withdrawn(20)]), [], 100)
  expect stint.gap_after(30, [5]) == Span { start: 40, end: 70 }
  expect stint.gap_after(30, [60]) == Span { start: 40, end: 59 }
  expect stint.gap_after(30, [25]) is none
  expect stint_of(posted(10, 500, [sold(20)]), [20], 100).gap_after(30, [20]) is none
}

test "a listing that sells after it's withdrawn counts until the withdrawal" {
  listing = posted(10, 500, [withdrawn(20), sold(40, 490)])
  expect stint_of(listing, [40], 40)
    is Stint { span: Span { start: 10, end: 20 }, state: :sold(490), closed_on: 40, .. }
  expect stint_of(listing, [], 39)
    is Stint { span: Span { start: 10, end: 20 }, state: :withdrawn, closed_on: 20, .. }
}

test "it's only withdrawn if another sale came first" {
  expect stint_of(posted(10, 500, [withdrawn(20), sold(40)]), [30, 40], 100)
    is Stint { state: :withdrawn, closed_on: 20, .. }
}

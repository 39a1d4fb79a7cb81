// Tells the editor what the rules will make of an entry, before it's saved.
import ../rules/badges { standing }
import ../rules/cuts { price_needed }
import ../rules/days { Day, Span, count_once }
import ../rules/effort { Effort }
import ../rules/home { Home }
import ../rules/listing { Asking, Listing }
import ../rules/policy { Policy }
import ./format { date, day_count, dollars }

// The effort that this listing would be in, if it were saved as it's given here. That goes by the
// day that will be on show, and not by the entry's own, since a later sale can hold an effort open.
fn effort_with(draft: Listing, home: Home, gap: Size, shown: Day) -> Effort? {
  var listings = home.listings
  listings[draft.id] = draft
  efforts = effort.efforts_of(listings.values(), draft.part, gap, shown)
  efforts.first_where(it => it.stints.any(stint => stint.listing.id == draft.id))
}

pub fn posting_forecast(draft: Listing, home: Home, gap: Size, shown: Day) -> Text? {
  joined = try effort_with(draft, home, gap, shown)
  so_far = joined.spans()
    .filter(it => it.start <= draft.posted())
    .map(it => Span { start: it.start, end: min(it.end, draft.posted()) })
  if so_far.size == 1 { return "This starts a new selling effort." }
  "This joins the effort that began on {date(joined.start())}, so it starts with {day_count(count_once(so_far))} on the market."
}

pub fn price_forecast(
  asking: Asking,
  draft: Listing,
  home: Home,
  policy: Policy,
  shown: Day,
) -> Text? {
  joined = try effort_with(draft, home, policy.gap, shown)
  prices = joined.prices().filter(it => it.day <= asking.day)
  if not prices.has(asking) { return none }
  comparison = try about_standing(asking, prices)
  needed = price_needed(asking, prices, policy.least_cut) else return comparison
  "{comparison} The cut is too small to earn Reduced, which takes {dollars(needed)} or less."
}

fn about_standing(asking: Asking, prices: [Asking]) -> Text? {
  match standing(asking, prices) {
    :first_price => none
    :not_lower(lowest) => "It isn't a true cut unless it goes below {dollars(lowest.price)}, which was asked on {date(lowest.day)}."
    :undercut(lower) =>
      "It isn't a true cut, since another listing asks {dollars(lower.price)} that day."
    :true_cut(lowest) =>
      "It's a true cut, {dollars(lowest.price - asking.price)} below the lowest earlier price."
  }
}

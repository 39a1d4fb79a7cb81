// Describes an effort, and the events of its listings.
import ../rules/effort { Effort }
import ../rules/listing { Event }
import ../rules/survey { Origin }
import ./format { date, day_count, dollars }

pub table Status | label: Str {
  on_market      | "On the market"
  sold           | "Sold"
  overtaken      | "Ended by another sale"
  withdrawn      | "Withdrawn"
  unlisted       | "Not listed"
}

pub fn status_of(effort: Effort) -> Status {
  match effort.outcome() {
    :on_market => :on_market
    :sold(_, _) => :sold
    :overtaken => :overtaken
    :withdrawn => :withdrawn
  }
}

pub fn period(effort: Effort) -> Text {
  if effort.outcome() == :on_market { return "Since {date(effort.start())}" }
  "{date(effort.start())} to {date(effort.end())}"
}

pub fn origin_note(origin: Origin, gap: Int) -> Text? {
  match origin {
    :first => none
    :after_sale(day) =>
      "It starts afresh, because a sale on {date(day)} ended the effort before it."
    :after_gap(days) => "It starts afresh, because it came {day_count(days)} after the effort before it, and the gap is {day_count(gap)}."
  }
}

pub fn overlap_note(effort: Effort) -> Text? {
  listed = effort.stints.sum(it => it.span.days())
  if listed == effort.days_on_market() { return none }
  "Its listings add up to {day_count(listed)}, but a day that they share counts once."
}

pub fn event_text(event: Event) -> Text {
  match event {
    :price(asking) => "Price changed to {dollars(asking.price)}"
    :offer(offer) => {
      reason = if offer.reason.is_empty() { "" } else { ": {offer.reason}" }
      "Offer accepted, which fell through on {date(offer.fell)}{reason}"
    }
    :end(ending) => ending.sold_for.map(price => "Sold for {dollars(price)}") else "Withdrawn"
  }
}

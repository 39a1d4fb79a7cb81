// How days, dates and prices are written on the page.
import locale
import ../rules/days { Day, date_of }
import ../rules/listing { Price }

pub fn dollars(amount: Int) -> Text { "${amount.with_commas()}" }

// Such as "$649k", for a label in a drawing.
pub fn short_dollars(amount: Int) -> Text {
  if amount < 10_000 { return dollars(amount) }
  if amount < 999_500 { return "${(amount + 500) / 1000}k" }
  "${(F64(amount) / 1_000_000.0).to_fixed(2)}M"
}

pub fn date(day: Day) -> Text { locale.date(date_of(day)) }

pub fn day_count(days: Int) -> Text { days.with_noun("day", "days") }

// A median can lie halfway between two whole numbers.
pub fn tenths(number: F64) -> Text { locale.number(number, max_decimals: 1) }

pub fn median_days(days: F64) -> Text {
  if days == 1.0 { "1 day" } else { "{tenths(days)} days" }
}

pub fn percent(number: F64) -> Text { "{locale.number(number, decimals: 1)}%" }

pub fn listing_count(listings: Int) -> Text { listings.with_noun("listing", "listings") }

// A change in price, such as "−$40,000 (5.8%)".
pub fn price_change(from: Price, to: Price) -> Text {
  if from == to { return "None" }
  share = F64((to - from).abs()) * 100.0 / F64(from)
  "{if to < from { "−" } else { "+" }}{dollars((to - from).abs())} ({share.to_fixed(1)}%)"
}

// Where something lies between two others, as a percentage for a style.
pub fn percent_along(value: Int, from: Int, to: Int) -> F64 {
  if to <= from { return 0.0 }
  (F64(value - from) * 10_000.0 / F64(to - from)).round() / 100.0
}

expect dollars(1_250_000) == "$1,250,000" and day_count(1) == "1 day"
expect percent_along(15, 10, 30) == 25.0 and percent_along(3, 3, 3) == 0.0
expect price_change(400, 390) == "−$10 (2.5%)" and price_change(400, 500) == "+$100 (25.0%)"
expect short_dollars(648_500) == "$649k" and short_dollars(1_080_000) == "$1.08M"

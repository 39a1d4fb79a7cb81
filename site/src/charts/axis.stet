// Places days along a drawing's width, as percentages.
import time
import ../rules/days { Day, Span, date_of, day_of }
import ../rules/listing { Listing }
import ../words/format { percent_along }

const most_ticks = 7

pub data Axis { first: Int, last: Int }

// The days on which anything happened to these listings, up to today if one is still up.
pub fn lifetime(listings: [Listing], today: Day) -> Span? {
  start = try listings.map(it => it.posted()).min()
  ends = listings.flat_map(
    it => [it.sale_day() else it.ending?.day else today] + it.offers.map(offer => offer.fell)
  )
  Span { start, end: max(start, try ends.max()) }
}

// There's a margin at each end, so that the first and the last labels have room.
pub fn Axis.around(span: Span) -> Axis {
  margin = max(span.days() / 16, 2)
  Axis { first: span.start - margin, last: span.end + margin }
}

pub fn Axis.x(self, day: Int) -> F64 {
  percent_along(day.clamp(@first, max(@first, @last)), @first, @last)
}

pub fn Axis.width(self, start: Int, end: Int) -> F64 {
  percent_along(max(min(end, @last) - max(start, @first), 0), 0, @last - @first)
}

// The days to label: Mondays on a short axis, and otherwise the first of every so many months.
pub fn Axis.ticks(self) -> List<Day> {
  first: Day = max(@first, 0)
  if @is_short() {
    var mondays = List<Day>()
    for day in first..min(@last, days.end_of_calendar) {
      if date_of(day).weekday() == 1 { mondays.push(day) }
    }

    return mondays
  }

  months = (@last - @first) / 30
  step = [1, 2, 3, 6].first_where(it => months <= it * most_ticks)
    else months.ceil_div(12 * most_ticks) * 12
  start = date_of(first)
  var ticks = List<Day>(), month = (start.year * 12 + start.month).ceil_div(step) * step
  while time.Date.of(month / 12, month % 12 + 1, 1) is some(date)
      and day_of(date) is some(day)
      and day < @last {
    ticks.push(day)
    month += step
  }

  ticks
}

pub fn Axis.is_short(self) -> Bool { @last - @first <= 7 * most_ticks }

fn tick_dates(first: Int, last: Int) -> Text {
  Axis { first, last }.ticks().map(day => "{date_of(day)}").join(" ")
}

expect tick_dates(0, 20) == "1970-01-05 1970-01-12 1970-01-19"
expect tick_dates(-2, 100) == "1970-02-01 1970-03-01 1970-04-01"
expect tick_dates(40, 500) == "1970-04-01 1970-07-01 1970-10-01 1971-01-01 1971-04-01"
expect tick_dates(40, 3000) == "1972-01-01 1974-01-01 1976-01-01 1978-01-01"
expect Axis { first: 100, last: 300 }.x(150) == 25.0
expect Axis { first: 100, last: 300 }.width(250, 400) == 25.0

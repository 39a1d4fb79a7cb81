// Days, and how to count those in several spans without counting any twice.
import time

// A day is numbered from 1 January 1970, so that the time between two is a subtraction.
pub type Day = Int where 0 <= it <= 2_932_896

// The days from `start` up to `end`. The last isn't included, so a listing that's posted on Monday
// and withdrawn on Wednesday spans two days.
pub data Span { start: Day, end: Day } where start <= end

pub fn day_of(date: time.Date) -> Day? { Day.of(date.day_number()) }

pub fn date_of(day: Day) -> time.Date { time.Date.from_day_number(day) }

pub fn Span.days(self) -> Int { @end - @start }

pub spec fn covers(spans: [Span], day: Int) -> Bool {
  any span in spans { span.start <= day < span.end }
}

// Goes through the calendar a day at a time, and counts those before `limit` that a span covers.
pub spec fn days_covered(spans: [Span], limit: Int) -> Int {
  if limit <= 0 { return 0 }
  days_covered(spans, limit - 1) + if covers(spans, limit - 1) { 1 } else { 0 }
}

pub const end_of_calendar = 2_932_896

// Counts each day once, however many of the spans it's in.
pub fn count_once(spans: [Span]) -> Int {
  claim result == days_covered(spans, end_of_calendar)
  claim every span in spans { span.days() <= result }

  in_order = spans.sorted_by(span => span.start)
  var total = 0, counted_until: Day = 0
  for at, span in in_order {
    invariant total == days_covered(spans, counted_until)
    invariant every done in in_order[..at] { done.end <= counted_until and done.days() <= total }
    invariant every later in in_order[at..] { counted_until - later.start <= total }

    first_new = max(span.start, counted_until)
    if span.end < first_new { continue }
    proof skip_uncovered(spans, counted_until, first_new)
    proof add_covered(spans, first_new, span.end)
    total += span.end - first_new
    counted_until = span.end
  }

  // Every span has ended by now, so the rest of the calendar adds nothing.
  proof skip_uncovered(spans, counted_until, end_of_calendar)
  total
}

proof fn skip_uncovered(spans: [Span], from: Day, to: Day) {
  require from <= to
  require every span in spans { span.end <= from or to <= span.start or from == to }
  claim days_covered(spans, to) == days_covered(spans, from)

  if from < to { skip_uncovered(spans, from, to - 1) }
}

proof fn add_covered(spans: [Span], from: Day, to: Day) {
  require from <= to
  require any span in spans { span.start <= from and to <= span.end }
  claim days_covered(spans, to) == days_covered(spans, from) + to - from

  if from < to { add_covered(spans, from, to - 1) }
}

// Joins the spans that touch or overlap, which gives the stretches that `count_once` counts.
pub fn merge(spans: [Span]) -> List<Span> {
  var merged = List<Span>()
  for span in spans.sorted_by(span => span.start) {
    if edit merged.last() is some(last) and span.start <= last.end {
      last.end = max(last.end, span.end)
    } else {
      merged.push(span)
    }
  }

  merged
}

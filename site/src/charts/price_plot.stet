// Lays out the asking prices of one part of a home, as percentages of the drawing's size.
import ../rules/badges
import ../rules/days { Day }
import ../rules/effort { Effort }
import ../rules/listing { Listing, Price }
import ../rules/stint { Stint }
import ../words/format { percent_along }
import ./axis { Axis }

const label_width = 7.0

pub data Scale { lowest: Int, highest: Int }

// It fits every price on record, so the drawing holds still while the day is being moved.
pub fn Scale.of(listings: [Listing]) -> Scale {
  prices = listings.flat_map(it => it.prices().map(asked => asked.price))
    + listings.filter_map(it => it.sale()?.price)
  Scale { lowest: prices.min() else 0, highest: prices.max() else 0 }
}

pub fn Scale.y(self, price: Price) -> F64 {
  if @lowest == @highest { 50.0 } else { percent_along(@highest - price, 0, @highest - @lowest) }
}

pub type Kind = asked | true_cut | sale

pub data Point { day: Day, price: Price, kind: Kind, x: F64, y: F64, has_label: Bool = false }

// A label is left off if it would touch a later point's, since the latest prices matter most.
pub fn points(efforts: [Effort], axis: Axis, scale: Scale, label_height: F64) -> List<Point> {
  var placed = efforts.flat_map(it => points_of(it, axis, scale)).sorted_by(it => it.day)
  for at in reverse 0..placed.size {
    (x, y) = (placed[at].x, placed[at].y)
    placed[at].has_label = not placed[at + 1..].any(it => {
      it.has_label and (it.x - x).abs() < label_width and (it.y - y).abs() < label_height
    })
  }

  placed
}

fn points_of(effort: Effort, axis: Axis, scale: Scale) -> List<Point> {
  prices = effort.prices()
  var found = prices.map(it => {
    kind: Kind = if badges.was_true_cut(it, prices) { :true_cut } else { :asked }
    Point { day: it.day, price: it.price, kind, x: axis.x(it.day), y: scale.y(it.price) }
  })

  if effort.outcome() is :sold(by, price) {
    day = by.closed_on
    found.push(Point { day, price, kind: :sale, x: axis.x(day), y: scale.y(price) })
  }

  found
}

// The corners of a listing's price line.
pub fn asking_line(stint: Stint, axis: Axis, scale: Scale) -> List<(F64, F64)> {
  steps(stint.prices().map(it => (it.day, it.price)), stint.span.end, axis, scale)
}

// The corners of the line that a price has to go below to be a true cut.
pub fn lowest_line(effort: Effort, axis: Axis, scale: Scale) -> List<(F64, F64)> {
  var lows = List<(Day, Price)>()
  for asked in effort.prices().sorted_by(it => it.day) {
    if not (lows.last() is some((_, low)) and low <= asked.price) {
      lows.push((asked.day, asked.price))
    }
  }

  steps(lows, effort.end(), axis, scale)
}

fn steps(levels: [(Day, Price)], end: Day, axis: Axis, scale: Scale) -> List<(F64, F64)> {
  var corners = List<(F64, F64)>()
  for at, (day, price) in levels {
    until = levels.get(at + 1)?.0 else end
    corners.push((axis.x(day), scale.y(price)))
    corners.push((axis.x(until), scale.y(price)))
  }

  corners
}

// The asking prices of one part of a home, drawn above its listings in the timeline.
import ../charts/axis { Axis }
import ../charts/price_plot { Point, Scale, asking_line, lowest_line }
import ../rules/effort { Effort }
import ../words/format { date, dollars, short_dollars }

pub view PriceChart(efforts: List<Effort>, axis: Axis, scale: Scale, is_low: Bool) {
  label_height = if is_low { 40.0 } else { 14.0 }

  <div class="prices" class.low={is_low}>
    <svg viewBox="0 0 100 100" preserveAspectRatio="none" aria-hidden="true">
      for at, effort in efforts key at {
        <polyline class="lowest" points={svg_points(lowest_line(effort, axis, scale))}/>
        for stint in effort.stints key stint.listing.id {
          <polyline
            class="asking"
            class.current={stint.is_current()}
            points={svg_points(asking_line(stint, axis, scale))}
          />
        }
      }
    </svg>
    for at, point in price_plot.points(efforts, axis, scale, label_height) key at {
      <span
        class="point point-{point.kind.name}"
        style.left="{point.x}%"
        style.top="{point.y}%"
        data-tip={tip(point)}
      >
        if point.has_label { <b>{short_dollars(point.price)}</b> }
      </span>
    }
  </div>
}

fn svg_points(corners: [(F64, F64)]) -> Text { corners.map(((x, y)) => "{x},{y}").join(" ") }

fn tip(point: Point) -> Text {
  what = match point.kind {
    :asked => "Asked"
    :true_cut => "A true cut, to"
    :sale => "Sold for"
  }

  "{what} {dollars(point.price)} on {date(point.day)}"
}

// A home's listings along one calendar, with the days that count toward each effort beneath them.
import locale
import ../charts/axis { Axis, lifetime }
import ../charts/price_plot { Scale }
import ../rules/days { Day, Span, date_of }
import ../rules/effort { Effort }
import ../rules/home { Home }
import ../rules/listing { Part }
import ../rules/stint { Stint, own_end, sale_days }
import ../rules/survey { PlacedEffort }
import ../state/calendar
import ../state/desk
import ../words/format { date, day_count, dollars, listing_count }
import ../words/history { event_text }
import ./price_chart { PriceChart }

pub view Timeline(home: Home, efforts: List<PlacedEffort>) {
  life = lifetime(home.listings.values(), calendar.today) else return
  axis = Axis.around(life)

  <figure class="timeline" aria-label="Timeline">
    <div class="plot">
      <Calendar axis={axis}/>
      for part in home.parts() if not home.listings_of(part).is_empty() key part {
        <PartRows
          home={home}
          part={part}
          axis={axis}
          efforts={efforts.filter(it => it.place.part == part).map(it => it.effort)}
        />
      }
    </div>
    <Replay life={life} axis={axis}/>
    <Key/>
  </figure>
}

view Calendar(axis: Axis) {
  <div class="calendar" aria-hidden="true">
    for day in axis.ticks() {
      <span class="tick" style.left="{axis.x(day)}%">
        if axis.x(day) < 92.0 { <span>{tick_name(day, axis)}</span> }
      </span>
    }
    if axis.first <= calendar.viewed_day <= axis.last {
      <span class="now" style.left="{axis.x(calendar.viewed_day)}%"></span>
    }
  </div>
}

fn tick_name(day: Day, axis: Axis) -> Text {
  named = date_of(day)
  if axis.is_short() { return locale.date(named, :month_and_day) }
  "{locale.month_name(named.month, short: true)} ’{(named.year % 100).zero_pad(2)}"
}

view PartRows(home: Home, part: Part, axis: Axis, efforts: List<Effort>) {
  live is_divided = not home.apartments.is_empty()
  live listings = home.listings_of(part)
  live stints = efforts.flat_map(it => it.stints)
  live sales = sale_days(home.listings.values(), part, calendar.viewed_day)

  <div class="rows">
    <Row label={if @is_divided { home.part_name(part) } else { "Asking price" }} class="title">
      <PriceChart efforts={efforts} axis={axis} scale={Scale.of(@listings)} is_low={@is_divided}/>
    </Row>
    // A listing has a row even before it's posted, so that nothing moves during a replay.
    for listing in @listings {
      <Row label={desk.agent_name(listing.agent)}>
        if @stints.first_where(it => it.listing.id == listing.id) is some(stint) {
          <Lane stint={stint} sales={@sales} axis={axis}/>
        }
      </Row>
    }
    <Row label="Days counted" class="total">
      for at, effort in efforts key at { <Counted effort={effort} axis={axis}/> }
    </Row>
  </div>
}

view Row(label: Str, children: view(), ...div) {
  <div class="line" ...>
    <span class="label">{label}</span>
    <div class="track">children()</div>
  </div>
}

view Bar(axis: Axis, start: Int, end: Int, ...span) {
  <span
    class="bar"
    style.left="{axis.x(start)}%"
    style.width="{axis.width(start, end)}%"
    ...
  ></span>
}

view Lane(stint: Stint, sales: List<Day>, axis: Axis) {
  (start, end, today) = (stint.span.start, stint.span.end, calendar.viewed_day)

  if stint.gap_after(desk.policy.gap, sales) is some(open) {
    <Bar
      axis={axis}
      start={open.start}
      end={open.end}
      class="gap"
      data-tip="A relisting by {date(open.end)} joins this one"
    />
  }
  if stint.state == :overtaken {
    <Bar
      axis={axis}
      start={end}
      end={own_end(stint.listing, today)}
      class="left-up"
      data-tip="Left up after the sale, and not counted"
    />
  }
  <Bar
    axis={axis}
    start={start}
    end={end}
    class="listed"
    class.current={stint.is_current()}
    data-tip="{date(start)} to {date(end)}: {day_count(stint.span.days())}"
  />
  if stint.state is :sold(price) and stint.listing.later_sale is not none {
    <Bar
      axis={axis}
      start={end}
      end={stint.closed_on}
      class="awaiting"
      data-tip="Withdrawn on {date(end)}, and sold for {dollars(price)} on {date(stint.closed_on)}"
    />
  }
  for at, offer in stint.listing.offers if offer.accepted <= today key at {
    <Bar
      axis={axis}
      start={offer.accepted}
      end={min(offer.fell, today)}
      class="offer"
      data-tip={event_text(:offer(offer))}
    />
  }
}

view Counted(effort: Effort, axis: Axis) {
  total = day_count(effort.days_on_market())

  <span
    class="sum"
    style.left="{axis.x(effort.start())}%"
    style.width="{axis.width(effort.start(), effort.end())}%"
    data-tip="One effort: {total} in {listing_count(effort.stints.size)}"
  >
    <b>{total}</b>
  </span>
  for stretch in days.merge(effort.spans()) key stretch.start {
    <Bar axis={axis} start={stretch.start} end={stretch.end} class="counted"/>
  }
}

// The slider lies under the part of the calendar that it moves through.
view Replay(life: Span, axis: Axis) {
  last = min(life.end, calendar.today)

  if last <= life.start { return }

  <Row label="Replay" class="replay">
    <input
      type="range"
      aria-label="Replay the history"
      aria-valuetext={date(calendar.viewed_day)}
      style.left="{axis.x(life.start)}%"
      style.width="calc({axis.width(life.start, last)}% + 1rem)"
      min={life.start}
      max={last}
      value={calendar.viewed_day.clamp(life.start, last)}
      on.input={if value < last { calendar.view_as_of(value) } else { calendar.view_today() }}
    />
  </Row>
}

view Key() {
  <figcaption class="key">
    <span class="key-shown">"Live, or made the sale"</span>
    <span class="key-hidden">"Other listing"</span>
    <span class="key-offer">"Offer that fell through"</span>
    <span class="key-awaiting">"From withdrawal to sale"</span>
    <span class="key-gap">"Gap for a relisting"</span>
    <span class="key-lowest">"Lowest price so far"</span>
    <span class="key-cut">"True cut"</span>
  </figcaption>
}

// Under the neighborhoods' table: the sales behind one row, and how much the gap rule matters
// there.
import ../rules/comparison { Sale, Summary, sales_of, summarize }
import ../rules/policy { Gap, Policy }
import ../rules/survey
import ../state/calendar
import ../state/desk
import ../words/format { day_count, median_days, tenths }
import ./day_bar { DayBar, share }

const most_sales_shown = 8
const gaps_to_try: List<Gap> = [0, 7, 14, 30, 60, 90, 120, 180, 365]

// An area is a neighborhood's name, or "" for the whole town.
fn in_area(sales: [Sale], area: Str) -> List<Sale> {
  sales.filter(it => area.is_empty() or it.place.neighborhood == area)
}

pub view CloserLook(sales: List<Sale>, areas: List<Text>) {
  var chosen = ""

  // The chosen neighborhood may have had no sales by the day on show.
  live area = if areas.has(@chosen) { @chosen } else { "" }

  <div class="row closer">
    <h2>"A closer look at"</h2>
    <select aria-label="Area" value={@area} on.change={@chosen = value}>
      <option value="">"The whole town"</option>
      for name in areas { <option value={name}>{name}</option> }
    </select>
  </div>
  <div class="columns">
    <Understated sales={in_area(sales, @area)}/>
    <GapColumns area={@area}/>
  </div>
}

view Understated(sales: List<Sale>) {
  live worst = sales.filter(it => it.hidden_days() > 0).sorted_by(it => -it.hidden_days())
  live shown = @worst.first_items(most_sales_shown).list()
  live longest = F64(@shown.map(it => it.true_days).max() else 0)

  <div class="panel stack">
    <h3>"The sales that left out the most days"</h3>
    if @shown.is_empty() {
      <p class="muted">"Every sale here took as long as it advertised."</p>
    }
    <ol class="understated">
      for sale in @shown key (sale.place.home, sale.listing) {
        <li>
          <a href="/homes/{Int(sale.place.home)}">{sale.place.address}</a>
          " "
          <DayBar
            advertised={F64(sale.advertised_days)}
            actual={F64(sale.true_days)}
            longest={@longest}
          />
          <span class="number">"{sale.advertised_days} → " <strong>{sale.true_days}</strong></span>
        </li>
      }
    </ol>
  </div>
}

view GapColumns(area: Str) {
  // This doesn't depend on the current gap, so it isn't worked out again while the slider moves.
  live sales_by_gap = gaps_to_try.map(gap => {
    (gap, sales_of(survey.all_efforts(desk.register, gap, calendar.viewed_day)))
  })

  live trials = @sales_by_gap.filter_map(((gap, sales)) => {
    summarize(in_area(sales, area)).map(summary => (gap, summary))
  })

  // A wider gap can only join more, so the last column is the tallest.
  live tallest = @trials.last()?.1.true_days else 0.0

  <div class="panel stack">
    <h3>"True days to sell, under other gaps"</h3>
    <div class="gap-columns">
      for (gap, summary) in @trials key gap {
        <GapColumn gap={gap} summary={summary} tallest={@tallest}/>
      }
    </div>
    <small class="muted">"Each column is a gap, in days. Press one to use it."</small>
  </div>
}

view GapColumn(gap: Gap, summary: Summary, tallest: F64) {
  <button
    class="plain"
    aria-label="Gap of {day_count(gap)}: {median_days(summary.true_days)} to sell"
    aria-pressed={desk.policy.gap == gap}
    on.click={desk.set_policy(Policy { ..desk.policy, gap })}
  >
    <span class="column" aria-hidden="true">
      <span class="true" style.height="{share(summary.true_days, tallest)}%">
        <b>{tenths(summary.true_days)}</b>
      </span>
      <span class="advertised" style.height="{share(summary.advertised_days, tallest)}%"></span>
    </span>
    "{gap}"
  </button>
}

// One selling effort: its true figures, and then the listings that it joins.
import ../rules/effort { Outcome }
import ../rules/home { Home }
import ../rules/survey { PlacedEffort }
import ../state/desk
import ../words/format { day_count, dollars, listing_count, price_change }
import ../words/history { Status, origin_note, overlap_note, period, status_of }
import ./listing_record { StintRecord }

pub view EffortCard(home: Home, placed: PlacedEffort) {
  live effort = placed.effort
  live outcome = @effort.outcome()
  live notes =
    [origin_note(placed.origin, desk.policy.gap), overlap_note(@effort)].filter_map(it => it)

  <article class="effort">
    <header>
      <div>
        <StatusBadge status={status_of(@effort)}/>
        <h3>{period(@effort)}</h3>
      </div>
      <dl class="figures">
        <div>
          <dt>"On the market, in {listing_count(@effort.stints.size)}"</dt>
          <dd>{day_count(@effort.days_on_market())}</dd>
        </div>
        <div><dt>{price_name(@outcome)}</dt><dd>{dollars(@effort.latest_price())}</dd></div>
        <div>
          <dt>"Change from its first price"</dt>
          <dd>{price_change(@effort.first_price(), @effort.latest_price())}</dd>
        </div>
      </dl>
      if not @notes.is_empty() { <p class="notes">{@notes.join(" ")}</p> }
    </header>
    <ol>
      for stint in @effort.stints.reversed() key stint.listing.id {
        <StintRecord home={home} stint={stint} within={placed}/>
      }
    </ol>
  </article>
}

fn price_name(outcome: Outcome) -> Str {
  match outcome {
    :on_market => "Asking price"
    :sold(_, _) => "Sale price"
    else => "Last asking price"
  }
}

pub view StatusBadge(status: Status) {
  <span class="badge outcome" class.primary={status == :on_market} class.success={status == :sold}>
    {status.label}
  </span>
}

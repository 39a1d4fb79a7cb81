// One listing that's on the site, with what it advertises set beside what's true.
import ../rules/badges { Audit }
import ../rules/days { Span }
import ../rules/survey { PlacedAudit }
import ../state/calendar
import ../state/desk
import ../words/format { day_count, dollars, percent_along }
import ./verdicts { Badges, Findings }
import ./facade { Facade }

pub view ListingCard(listed: PlacedAudit) {
  (place, audit) = (listed.place, listed.audit)
  home = desk.register.homes[place.home]

  <li class="listing">
    <div class="picture">
      <Facade home={place.home} is_divided={place.part != :whole}/>
      <Badges audit={audit} home={home}/>
    </div>
    <hgroup>
      <h2><a href="/homes/{Int(place.home)}">{place.address}</a></h2>
      <p>
        "{place.neighborhood} · {desk.agent_name(audit.stint.listing.agent)}"
        if audit.stint.listing.reference is some(reference) { " · {reference}" }
      </p>
    </hgroup>
    <p class="price">
      <strong>{dollars(audit.asking.price)}</strong>" "<small>{price_note(audit)}</small>
    </p>
    <div class="days">
      <dl>
        <div><dt>"Advertised"</dt><dd>{day_count(audit.advertised_days)}</dd></div>
        <div class.longer={audit.hidden_days() > 0}>
          <dt>"True"</dt><dd>{day_count(audit.true_days)}</dd>
        </div>
      </dl>
      <Strip audit={audit}/>
    </div>
    <Findings audit={audit} origin={listed.origin} home={home}/>
  </li>
}

fn price_note(audit: Audit) -> Text {
  cut = audit.total_cut()
  if cut == 0 { return "" }
  "{dollars(cut.abs())} {if cut > 0 { "below" } else { "above" }} its first price"
}

// The effort from its first day to today, with this listing drawn over the days of the others.
view Strip(audit: Audit) {
  <div class="strip" aria-hidden="true">
    for span in days.merge(audit.effort.spans()) key span.start {
      <Piece span={span} from={audit.effort.start()} class="other"/>
    }
    <Piece span={audit.stint.span} from={audit.effort.start()} class="own"/>
  </div>
}

view Piece(span: Span, from: Int, ...div) {
  <div
    style.left="{percent_along(span.start, from, calendar.viewed_day)}%"
    style.width="{percent_along(span.days(), 0, calendar.viewed_day - from)}%"
    ...
  ></div>
}

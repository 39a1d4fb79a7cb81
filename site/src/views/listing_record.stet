// One listing on its home's screen, with everything that has been recorded about it.
import ../rules/badges
import ../rules/days { Day }
import ../rules/home { Home }
import ../rules/listing { Asking, Listing }
import ../rules/stint { Stint }
import ../rules/survey { PlacedEffort }
import ../state/calendar
import ../state/desk
import ../words/format { date, day_count, dollars }
import ../words/history { event_text }
import ./listing_actions { EraseButton, ListingActions }
import ./verdicts { Badges, Findings }

pub view StintRecord(home: Home, stint: Stint, within: PlacedEffort) {
  live is_up = stint.listing.is_up(calendar.viewed_day)
  live audit = badges.audit(stint, within.effort, desk.policy, calendar.viewed_day)

  <ListingRecord home={home} listing={stint.listing} counted_prices={within.effort.prices()}>
    <p class="standing">"{day_count(stint.span.days())}, {state_name(stint)}"</p>
    if @is_up {
      <Badges audit={@audit} home={home}/>
      <Findings audit={@audit} origin={within.origin} home={home}/>
    }
  </ListingRecord>
}

fn state_name(stint: Stint) -> Str {
  match stint.state {
    :live => "still up"
    :withdrawn => "withdrawn"
    :sold(_) => if stint.listing.later_sale is none { "sold" } else { "withdrawn and then sold" }
    :overtaken => "until another listing's sale"
  }
}

// `counted_prices` are those of the listing's effort, against which each of its own is judged.
pub view ListingRecord(
  home: Home,
  listing: Listing,
  counted_prices: List<Asking>,
  children: view(),
) {
  <li class="record">
    <div class="about">
      <h4>{desk.agent_name(listing.agent)}</h4>
      if listing.reference is some(reference) { <p class="reference">"Reference {reference}"</p> }
      children()
    </div>
    <div>
      <ol class="events">
        <EventLine day={listing.posted()}>
          <span>
            "Posted at {dollars(listing.opening.price)}"
            <CutMark asking={listing.opening} among={counted_prices}/>
          </span>
        </EventLine>
        for at, happened in listing.events() key "{at} {event_text(happened)}" {
          <EventLine day={happened.day()}>
            <span>
              {event_text(happened)}
              if happened is :price(asking) { <CutMark asking={asking} among={counted_prices}/> }
            </span>
            <EraseButton home={home} listing={listing} happened={happened}/>
          </EventLine>
        }
      </ol>
      <ListingActions key={listing.id} home={home} listing={listing}/>
    </div>
  </li>
}

view EventLine(day: Day, children: view()) {
  <li class.later={day > calendar.viewed_day}><time>{date(day)}</time>" " children()</li>
}

view CutMark(asking: Asking, among: List<Asking>) {
  if badges.was_true_cut(asking, among) { " " <span class="badge success">"True cut"</span> }
}

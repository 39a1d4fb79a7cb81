// Records something that happened to a listing after it was posted.
import time
import ../rules/days { Day, date_of }
import ../rules/home { Home }
import ../rules/listing { Asking, Ending, Event, FallenOffer, Listing }
import ../rules/names
import ../state/calendar
import ../state/desk
import ../words/forecast { price_forecast }
import ../words/format { date, dollars }
import ./entries { parse_price, past_day, problem_with, read_day, read_price }
import ./form_dialog { Forecast, FormDialog, PriceField }

pub table EventKind | button: Str          | title: Str                          | day_label: Str {
  price             | "Change price"       | "Record a price change"             | "Changed on"
  offer             | "Offer fell through" | "Record an offer that fell through" | "Accepted on"
  withdrawal        | "Withdraw"           | "Withdraw the listing"              | "Withdrawn on"
  sale              | "Mark sold"          | "Record the sale"                   | "Completed on"
}

pub view EventForm(home: Home, listing: Listing, kind: EventKind, on.close) {
  var happened: time.Date? = date_of(usual_day(listing, kind))
  var fell: time.Date? = date_of(usual_day(listing, kind))
  var price = ""
  var reason = ""
  var problem: Text? = none

  fn read_event() -> Event {
    day = read_day(@happened, "the date", calendar.today)
    match kind {
      :price => :price(Asking { day, price: read_price(@price) })
      :offer => :offer(FallenOffer {
        accepted: day,
        fell: read_day(@fell, "the day it fell through", calendar.today),
        reason: names.tidy(@reason) else "",
      })
      :withdrawal => :end(Ending { day })
      :sale => :end(Ending { day, sold_for: read_price(@price) })
    }
  }

  fn forecast() -> Text? {
    if kind != :price { return consequence(kind) }
    asking = Asking { day: try past_day(@happened, calendar.today), price: try parse_price(@price) }
    var draft = listing
    draft.record(:price(asking))
    if draft.flaw() is not none { return none }
    price_forecast(asking, draft, home, desk.policy, calendar.shown_after(asking.day))
  }

  fn save() {
    (home_id, id, entered) = (home.id, listing.id, read_event())
    desk.change(it => it.record(home_id, id, entered))
    calendar.reveal_day(entered.day())
    on.close()
  }

  <FormDialog
    title={kind.title}
    accept="Save"
    problem={@problem}
    on.submit={@problem = problem_with(() => save())}
    on.close={on.close()}
  >
    <p class="muted">
      "{desk.agent_name(listing.agent)} posted it on {date(listing.posted())}, and its latest price is {dollars(listing.asking_on(calendar.today).price)}."
    </p>
    <div class="field-pair">
      if kind == :price { <PriceField label="New price" typed={edit @price}/> }
      if kind == :sale { <PriceField label="Sale price" typed={edit @price}/> }
      <label>{kind.day_label} <input type="date" value={edit @happened}/></label>
      if kind == :offer {
        <label>"Fell through on" <input type="date" value={edit @fell}/></label>
      }
    </div>
    if kind == :offer {
      <label>"Reason, if it's known" <input value={edit @reason}/></label>
    }
    <Forecast sentences={[forecast(), withdrawal_note(listing, kind)]}/>
  </FormDialog>
}

// The day on show, or the nearest one to it on which this could have happened.
fn usual_day(listing: Listing, kind: EventKind) -> Day {
  if kind == :sale and listing.ending is some(ending) {
    return max(ending.day, calendar.viewed_day)
  }

  max(listing.posted(), min(calendar.viewed_day, listing.ending?.day else calendar.viewed_day))
}

fn consequence(kind: EventKind) -> Text? {
  match kind {
    :price => none
    :offer => "The effort goes on. If the listing was withdrawn meanwhile, the gap is counted from the day the offer fell through."
    :withdrawal =>
      "Withdrawing doesn't reset the count. A relisting within the gap joins this effort."
    :sale => "A sale ends the effort for every agent. Any listing after it starts afresh."
  }
}

fn withdrawal_note(listing: Listing, kind: EventKind) -> Text? {
  if kind != :sale or not listing.is_only_withdrawn() { return none }
  "This listing's days still stop at its withdrawal on {date((try listing.ending).day)}."
}

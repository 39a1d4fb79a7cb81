// Adds a listing, or corrects what it was posted with.
import time
import ../rules/days { date_of }
import ../rules/home { Home }
import ../rules/listing { AgentId, ApartmentId, Asking, Listing, ListingId, Part }
import ../rules/names
import ../rules/register { Terms }
import ../state/calendar
import ../state/desk
import ../words/forecast { posting_forecast, price_forecast }
import ./entries { parse_price, past_day, problem_with, read_day, read_name, read_price }
import ./form_dialog { Forecast, FormDialog, PriceField }

// No saved listing has this id, so a forecast can add its draft to those of the home.
const draft_id = ListingId(-1)

pub view ListingForm(home: Home, listing: read Listing? = none, on.close) {
  var apartment: Int? = if listing?.part is some(:apartment(id)) { Int(id) } else { none }
  var agent: Int? = listing.map(it => Int(it.agent)) else usual_agent(home)
  var new_agent = ""
  var posted: time.Date? = date_of(listing?.posted() else calendar.viewed_day)
  var price = listing?.opening.price.with_commas() else ""
  var reference: Text = listing?.reference else ""
  var problem: Text? = none

  live part: Part = @apartment.map(id => Part.apartment(ApartmentId(id))) else :whole

  fn forecast() -> List<Text?> {
    day = past_day(@posted, calendar.today) else return []
    typed = parse_price(@price)
    opening = Asking { day, price: typed else 1 }
    draft = Listing { id: listing?.id else draft_id, agent: AgentId(0), part: @part, opening }
    shown = calendar.shown_after(day)
    [
      posting_forecast(draft, home, desk.policy.gap, shown),
      if typed is none { none } else { price_forecast(opening, draft, home, desk.policy, shown) },
    ]
  }

  fn save() {
    (home_id, known, offered, chosen) = (home.id, listing?.id, copy @part, @agent)
    name = if chosen is none { some(read_name(@new_agent, "the new agent's name")) } else { none }
    day = read_day(@posted, "the day it was posted", calendar.today)
    opening = Asking { day, price: read_price(@price) }
    site_name = names.tidy(@reference)
    _ = desk.change(it => {
      agent_id = if name is some(added) {
        it.put_agent(none, added, "")
      } else {
        AgentId(chosen else 0)
      }

      it.put_listing(home_id, known, Terms {
        agent: agent_id,
        part: offered,
        opening,
        reference: site_name,
      })
    })

    calendar.reveal_day(day)
    on.close()
  }

  <FormDialog
    title={if listing is none { "Add a listing" } else { "Correct the listing" }}
    accept="Save listing"
    problem={@problem}
    on.submit={@problem = problem_with(() => save())}
    on.close={on.close()}
  >
    if not home.apartments.is_empty() {
      <label>
        "What's for sale"
        <select value={edit @apartment}>
          <option value="">"The whole house"</option>
          for id, name in home.apartments { <option value={Int(id)}>{name}</option> }
        </select>
      </label>
    }
    <label>
      "Agent"
      <select value={edit @agent}>
        for id, known in desk.register.agents { <option value={Int(id)}>{known.title()}</option> }
        <option value="">"A new agent…"</option>
      </select>
    </label>
    if @agent is none {
      <label>"New agent's name" <input value={edit @new_agent}/></label>
    }
    <div class="field-pair">
      <label>"Posted on" <input type="date" value={edit @posted}/></label>
      <PriceField label="Asking price" typed={edit @price}/>
    </div>
    <label>
      "Reference, if any" <input value={edit @reference} placeholder="A1" autocomplete="off"/>
    </label>
    <Forecast sentences={forecast()}/>
  </FormDialog>
}

// A relisting is most often by whoever listed the home last.
fn usual_agent(home: Home) -> Int? {
  if home.listings.values().max_by(it => it.posted()) is some(latest) { return Int(latest.agent) }
  desk.register.agents.keys().first().map(id => Int(id))
}

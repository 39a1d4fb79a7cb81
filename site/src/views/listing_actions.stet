// The buttons that change a listing, and the forms that they open.
import icons { Icon }
import widgets/menus { Menu, MenuItem }
import ../forms/event_form { EventForm, EventKind }
import ../forms/listing_form { ListingForm }
import ../forms/removal { remove }
import ../rules/home { Home }
import ../rules/listing { Event, Listing }
import ../state/desk
import ../words/format { date }
import ../words/history { event_text }

pub view ListingActions(home: Home, listing: Listing) {
  var recording: EventKind? = none
  var is_correcting = false

  live name = "{desk.agent_name(listing.agent)}'s listing of {date(listing.posted())}"

  fn remove_listing() {
    (home_id, id) = (home.id, listing.id)
    remove(@name, it => it.remove_listing(home_id, id))
  }

  <div class="row listing-actions" role="group" aria-label={@name}>
    if listing.ending is none {
      for kind in EventKind.all {
        <button class="small" on.click={@recording = kind}>{kind.button}</button>
      }
    }
    <Menu aria-label="More for {@name}" class="ghost icon small corner">
      view label() { <Icon name={icons.ellipsis}/> }
      if listing.is_only_withdrawn() {
        <MenuItem on.click={@recording = EventKind.sale}>{EventKind.sale.title}</MenuItem>
      }
      if listing.ending is not none {
        for kind in [EventKind.price, :offer] {
          <MenuItem on.click={@recording = kind}>{kind.title}</MenuItem>
        }
      }
      <MenuItem on.click={@is_correcting = true}>"Correct the listing"</MenuItem>
      <MenuItem class="danger" on.click={remove_listing()}>"Remove the listing"</MenuItem>
    </Menu>
  </div>
  if @recording is some(kind) {
    <EventForm home={home} listing={listing} kind={kind} on.close={@recording = none}/>
  }
  if @is_correcting {
    <ListingForm home={home} listing={listing} on.close={@is_correcting = false}/>
  }
}

pub view EraseButton(home: Home, listing: Listing, happened: Event) {
  fn erase() {
    (home_id, id, unwanted) = (home.id, listing.id, copy happened)
    remove("the entry for {date(unwanted.day())}", it => it.erase(home_id, id, unwanted))
  }

  <button
    class="ghost icon small"
    aria-label="Remove: {event_text(happened)}"
    data-tip="Remove this entry"
    on.click={erase()}
  >
    <Icon name={icons.x}/>
  </button>
}

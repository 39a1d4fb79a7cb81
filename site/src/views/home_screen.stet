// One home's whole history, with a section for each apartment if it's divided.
import ../rules/home { Home, HomeId }
import ../rules/listing { Part }
import ../rules/survey { PlacedEffort }
import ../state/calendar
import ../state/desk
import ../words/format { date }
import ./effort_card { EffortCard }
import ./facade { Facade }
import ./home_actions { ApartmentActions, HomeActions }
import ./layout { Layout }
import ./listing_record { ListingRecord }
import ./timeline { Timeline }

pub view HomeScreen(id: Int) at "/homes/{id}" in Layout {
  if desk.register.homes.get(HomeId(id)) is some(home) {
    <History key={id} home={home}/>
  } else {
    <title>"Not found · Listing Register"</title>
    <div class="empty">
      <h1>"That home isn't in the register"</h1>
      <a href="/">"See what's for sale"</a>
    </div>
  }
}

view History(home: Home) {
  live efforts = survey.efforts_at(home, desk.policy.gap, calendar.viewed_day)

  <title>"{home.address} · Listing Register"</title>
  <div class="heading">
    <Facade home={home.id} is_divided={not home.apartments.is_empty()}/>
    <hgroup>
      <h1>{home.address}</h1>
      <p>{description(home)}</p>
    </hgroup>
    <HomeActions home={home}/>
  </div>
  <Timeline home={home} efforts={@efforts}/>
  for part in home.parts() key part {
    <PartHistory home={home} part={part} efforts={@efforts.filter(it => it.place.part == part)}/>
  }
}

fn description(home: Home) -> Text {
  if home.apartments.is_empty() { return home.neighborhood }
  "{home.neighborhood} · Divided into {home.apartments.size.with_noun("apartment", "apartments")}"
}

view PartHistory(home: Home, part: Part, efforts: List<PlacedEffort>) {
  live later = home.listings_of(part).filter(it => it.posted() > calendar.viewed_day)

  <div class="part stack">
    <div class="row">
      <h2>
        if home.apartments.is_empty() { "Selling efforts" } else { {home.part_name(part)} }
      </h2>
      if part is :apartment(id) { <ApartmentActions home={home} id={id}/> }
    </div>
    if efforts.is_empty() and @later.is_empty() { <p class="muted">"It has never been listed."</p> }
    for placed in efforts.reversed() key placed.effort.stints[0].listing.id {
      <EffortCard home={home} placed={placed}/>
    }
    if not @later.is_empty() {
      <article class="not-yet">
        <h3>"Posted after {date(calendar.viewed_day)}, and so not counted"</h3>
        <ol>
          for listing in @later {
            <ListingRecord home={home} listing={listing} counted_prices={[]}/>
          }
        </ol>
      </article>
    }
  </div>
}

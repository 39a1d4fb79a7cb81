// The first screen: every listing that's on the site, and whether it's telling the truth.
import text_search
import ../rules/survey { BadgeCount, PlacedAudit, Tally }
import ../state/desk
import ../words/format { day_count, listing_count }
import ./layout { Layout }
import ./listing_card { ListingCard }

// Drawing hundreds of cards would make the gap's slider lag.
const cards_at_a_time = 48

table Show   | label: Str {
  everything | "All"
  misleading | "Misleading"
  honest     | "Honest"
}

fn Show.includes(self, listed: PlacedAudit) -> Bool {
  self == :everything or listed.audit.is_misleading() == (self == :misleading)
}

fn is_found(listed: PlacedAudit, search: Str) -> Bool {
  listing = listed.audit.stint.listing
  (agent, reference) = (desk.agent_name(listing.agent), listing.reference else "")
  about = "{listed.place.address} {listed.place.neighborhood} {agent} {reference}"
  search.words().all(word => text_search.contains(about, word))
}

pub view Market(edit show: Show = :everything, edit search: Text = "") at "/" in Layout {
  <title>"For sale · Listing Register"</title>
  <Headline tally={survey.tally(desk.on_site)}/>
  if desk.on_site.is_empty() {
    <div class="empty">
      <p>"No listing is up on this day. Open a home, or add one, and then add its listings."</p>
      <a class="button primary" href="/homes">"Go to the homes"</a>
    </div>
  } else {
    <Listings show={edit @show} search={edit @search}/>
  }
}

view Headline(tally: Tally) {
  <div class="lede">
    <hgroup>
      <h1>{headline(tally)}</h1>
      <p>
        "A stale listing can be withdrawn and posted again, so that it looks new. The register joins a home's listings into one selling effort, and checks every badge against the whole of it."
      </p>
    </hgroup>
    <dl class="figures">
      <BadgeFigure name="New" count={tally.new}/>
      <BadgeFigure name="Reduced" count={tally.reduced}/>
      <div><dt>"Most that a listing leaves out"</dt><dd>{day_count(tally.most_hidden)}</dd></div>
    </dl>
  </div>
}

view Listings(edit show: Show, edit search: Text) {
  var most_cards = cards_at_a_time

  live found = desk.on_site.filter(it => is_found(it, @search))
  live shown = @found.filter(it => @show.includes(it))

  <div class="row">
    <div class="segmented" role="group" aria-label="Listings to show">
      for choice in Show.all {
        <button aria-pressed={@show == choice} on.click={@show = choice}>
          "{choice.label} ({@found.count(it => choice.includes(it))})"
        </button>
      }
    </div>
    <input
      class="finder"
      type="search"
      aria-label="Search the listings"
      placeholder="Address, area, agent or ref."
      value={edit @search}
    />
    <p class="key end">
      <span class="key-shown">"This listing"</span>
      <span class="key-hidden">"The effort's other days"</span>
    </p>
  </div>
  if @shown.is_empty() { <p class="empty">"No listing matches."</p> }
  <ul class="cards">
    for listed in @shown.first_items(@most_cards)
        key (listed.place.home, listed.audit.stint.listing.id) {
      <ListingCard listed={listed}/>
    }
  </ul>
  if @shown.size > @most_cards {
    <button on.click={@most_cards += cards_at_a_time}>
      "Show more ({@shown.size - @most_cards} left)"
    </button>
  }
}

fn headline(tally: Tally) -> Text {
  match (tally.listings, tally.misleading) {
    (0, _) => "Nothing is for sale"
    (_, 0) => "Every listing is what it seems"
    (_, 1) => "1 of {listing_count(tally.listings)} isn't what it seems"
    else => "{tally.misleading} of {tally.listings} listings aren't what they seem"
  }
}

view BadgeFigure(name: Str, count: BadgeCount) {
  <div>
    <dt>"“{name}” badges deserved"</dt>
    <dd>"{count.deserved} of {count.shown}"</dd>
  </div>
}

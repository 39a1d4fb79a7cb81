// The first screen: every listing that's on the site, and whether it's telling the truth.
import ../rules/survey { BadgeCount, PlacedAudit, Tally }
import ../state/desk
import ../words/format { day_count, listing_count }
import ./layout { Layout }
import ./listing_card { ListingCard }

table Show   | label: Str {
  everything | "All"
  misleading | "Misleading"
  honest     | "Honest"
}

fn Show.includes(self, listed: PlacedAudit) -> Bool {
  self == :everything or listed.audit.is_misleading() == (self == :misleading)
}

pub view Market(edit show: Show = :everything) at "/" in Layout {
  live tally = survey.tally(desk.on_site)
  live shown = desk.on_site.filter(it => @show.includes(it))

  <title>"For sale · Listing Register"</title>
  <div class="lede">
    <hgroup>
      <h1>{headline(@tally)}</h1>
      <p>
        "A stale listing can be withdrawn and posted again, so that it looks new. The register joins a home's listings into one selling effort, and checks every badge against the whole of it."
      </p>
    </hgroup>
    <dl class="figures">
      <BadgeFigure name="New" count={@tally.new}/>
      <BadgeFigure name="Reduced" count={@tally.reduced}/>
      <div><dt>"Most that a listing leaves out"</dt><dd>{day_count(@tally.most_hidden)}</dd></div>
    </dl>
  </div>
  if @tally.listings > 0 {
    <div class="row">
      <div class="segmented" role="group" aria-label="Listings to show">
        for choice in Show.all {
          <button aria-pressed={@show == choice} on.click={@show = choice}>
            "{choice.label} ({desk.on_site.count(it => choice.includes(it))})"
          </button>
        }
      </div>
      <p class="key end">
        <span class="key-shown">"This listing"</span>
        <span class="key-hidden">"The effort's other days"</span>
      </p>
    </div>
    if @shown.is_empty() { <p class="empty">"None of the listings is {@show.name}."</p> }
    <ul class="cards">
      for listed in @shown key listed.audit.stint.listing.id { <ListingCard listed={listed}/> }
    </ul>
  } else {
    <div class="empty">
      <p>"No listing is up on this day. Open a home, or add one, and then add its listings."</p>
      <a class="button primary" href="/homes">"Go to the homes"</a>
    </div>
  }
}

fn headline(tally: Tally) -> Text {
  match (tally.listings, tally.misleading) {
    (0, _) => "Nothing is for sale"
    (_, 0) => "Every listing is what it seems"
    (_, 1) => "1 of {listing_count(tally.listings)} isn't what it seems"
    else => "{tally.misleading} of {tally.listings} listings aren't what they seem"
  }
}

view BadgeFigure(name: Str, count: BadgeCount) {
  <div>
    <dt>"“{name}” badges deserved"</dt>
    <dd>
      if count.shown == 0 { "None shown" } else { "{count.deserved} of {count.shown}" }
    </dd>
  </div>
}

// Reads every screen back against the slow model, for made-up towns, settings and days.
import csv
import random { Rng }
import test_tabs { BrowserTab, css }
import ../rules/builders { today }
import ../rules/days { date_of }
import ../rules/home { HomeId }
import ../rules/listing { Listing, Part }
import ../rules/policy { Policy }
import ../rules/register { Register }
import ../sample/author { Author, Broker, Step }
import ./browsing { choose, look_back_to, table_rows }
import ./slow_model { Judged, Lived, asked, has_gone, is_up, live_through }
import ./small_town { open_town }

with test_tabs

// There are few days and prices to choose from, so that ties and near misses are common. A step in
// price is 1% or 2%, so that it may fall either side of the least cut.
fn crowded_town(edit rng: Rng) -> Author {
  var town = Author(today)
  for number in 1..=6 {
    town.begin_home("{number} Dock Road", if number % 2 == 0 { "Harbor" } else { "Hill" })
    for flat in 0..=(if number > 4 { 2 } else { 0 }) {
      if flat > 0 { town.begin_apartment("Flat {flat}") }
      for _ in 0..rng.between(1, 4) { add_drawn_listing(edit town, edit rng) }
    }
  }

  town
}

fn add_drawn_listing(edit town: Author, edit rng: Rng) {
  (ago, opening) = (rng.between(0, 24), rng.between(100, 104))
  end = max(ago - rng.between(0, 10), 0)
  var steps = List<Step>(), price = opening
  for day in reverse end..ago {
    if rng.below(4) > 0 { continue }
    price += [-2, -1, 1][rng.below(3)]
    steps.push(:repriced(day, price))
  }

  match rng.below(7) {
    0 | 1 => steps.push(:withdrawn(end))
    2 => steps.extend([:offered(end, max(end - rng.below(6), 0), ""), :withdrawn(end)])
    3 if end < ago => steps.push(:sold(end, price - 10))
    4 if end < ago => steps.extend([:withdrawn(end), :sold(rng.between(0, end), price - 10)])
    else => {}
  }

  // A listing whose sale clashes with another's is left as it was.
  town.list(Broker.all[rng.below(3)], ago, opening, steps) catch :second_sale_while_up
    | :second_sale_after_withdrawal
    | :sold_later
    | :other_price(_) {}
}

data Modeled { home: HomeId, address: Text, area: Text, efforts: List<Lived> }

data Visit { tab: BrowserTab, register: Register, places: List<Modeled>, policy: Policy, day: Int }

// The screen is opened first, so that it has to follow the settings as they change.
fn visit(address: Str, seed: Int) -> Visit {
  var rng = random.new(seed)
  town = crowded_town(edit rng)
  policy = Policy {
    gap: rng.below(5),
    new_days: rng.between(1, 13),
    reduced_days: rng.between(1, 9),
    least_cut: seed % 4,
  }

  day = today - rng.below(8)
  tab = open_town(town, address)
  tab.click("Badge rules")
  tab.type("Days for New", "{policy.new_days}")
  tab.type("Days for Reduced", "{policy.reduced_days}")
  tab.type("Least cut", "{policy.least_cut}")
  tab.press("escape")
  tab.type("Gap in days", "{policy.gap}")
  look_back_to(tab, "{date_of(day)}")

  var places = List<Modeled>()
  for id, home in town.register.homes {
    flats = home.apartments.map((flat, name) => (Part.apartment(flat), "{home.address}, {name}"))
    for (part, name) in [(Part.whole, copy home.address)] + flats {
      efforts = live_through(home, part, policy.gap, day)
      places.push(Modeled { home: id, address: name, area: home.neighborhood, efforts })
    }
  }

  Visit { tab, register: town.register, places, policy, day }
}

data Up {
  place: Modeled,
  effort: Lived,
  listing: Listing,
  judged: Judged,
  hidden_days: Int,
  has_gone: Bool,
}

fn Visit.on_site(self) -> List<Up> {
  var found = List<Up>()
  for place in @places {
    for effort in place.efforts {
      for listing in effort.listings.filter(it => is_up(it, @day)) {
        judged = effort.judge(listing, @policy, @day)
        found.push(Up {
          place,
          effort,
          listing,
          judged,
          hidden_days: max(effort.days - judged.days, 0),
          has_gone: has_gone(listing, @register.homes[place.home], @day),
        })
      }
    }
  }

  found
}

fn flag(name: Str, is_shown: Bool, is_earned: Bool) -> List<Text> {
  match (is_shown, is_earned) {
    (true, true) => [name]
    (true, false) => ["{name} (not deserved)"]
    (false, true) => ["{name} (earned, but not shown)"]
    (false, false) => []
  }
}

fn flags(up: Up) -> List<Text> {
  it = up.judged
  flag("New", it.shows_new, it.earns_new)
    + flag("Reduced", it.shows_reduced, it.earns_reduced)
    + flag(
      if up.has_gone { "Already sold" } else { "An apartment has sold" },
      it.is_left_up,
      it.is_left_up,
    )
}

fn in_days(days: Int) -> Text { days.with_noun("day", "days") }

fn in_dollars(amount: Int) -> Text { "${amount.with_commas()}" }

const towns = 12

test "each card for sale agrees with the model" {
  seen = visit("/", each(0..towns))
  (tab, listed) = (seen.tab, seen.on_site())
  cards = List.filled_by(tab.count(css(".listing")), at => {
    card = ".listing:nth-child({at + 1})"
    ["h2", ".price strong", "dd", ".flag"].flat_map(it => tab.texts(css("{card} {it}")))
  })

  expected = listed.map(it => {
    price = in_dollars(asked(it.listing, seen.day)[0].price)
    [copy it.place.address, price, in_days(it.judged.days), in_days(it.effort.days)] + flags(it)
  })

  expect cards.sorted() == expected.sorted()

  (new, reduced) =
    (listed.filter(it => it.judged.shows_new), listed.filter(it => it.judged.shows_reduced))
  expect tab.texts(css(".lede dd")) == [
    "{new.count(it => it.judged.earns_new)} of {new.size}",
    "{reduced.count(it => it.judged.earns_reduced)} of {reduced.size}",
    in_days(listed.map(it => it.hidden_days).max() else 0),
  ]
  misleading =
    listed.count(it => it.judged.is_left_up or it.judged.false_badges() > 0 or it.hidden_days > 0)
  expect tab.is_visible("Misleading ({misleading})")
}

test "the spreadsheet agrees with the model" {
  seen = visit("/", each(0..towns))
  choose(seen.tab, "Download the verdicts (CSV)")
  [sheet] = seen.tab.downloads() else panic("one file was downloaded")
  expected = seen.on_site().map(it => {
    (listing, judged) = (it.listing, it.judged)
    names: List<Text> = [
      it.place.address,
      it.place.area,
      seen.register.agents[listing.agent].name,
      "{date_of(listing.opening.day)}",
    ]
    figures = [
      Int(asked(listing, seen.day)[0].price),
      it.effort.prices[0].price,
      judged.days,
      it.effort.days,
    ]
    answers = [judged.earns_new, judged.earns_reduced, judged.is_left_up]
    names
      + figures.map(figure => "{figure}")
      + answers.map(is_so => (if is_so { "yes" } else { "no" }).text())
      + [(listing.reference else "").text()]
  })

  expect sheet.name == "verdicts-{date_of(seen.day)}.csv"
  expect csv.rows(sheet.text(), ',')[1..].sorted() == expected.sorted()
}

test "the table of homes agrees with the model" {
  seen = visit("/homes", each(0..towns))
  expected = seen.places.filter_map(place => {
    last = try place.efforts.last()
    "{place.address} | {place.area} | {last.status(seen.day)} | {last.listings.size} | {last.days}"
  })

  rows = table_rows(seen.tab).filter(row => not row.contains("Not listed"))
  expect rows.map(row => row.split_text(" | ").list()[..5].join(" | ")) == expected
}

test "a home's screen agrees with the model" {
  seen = visit("/homes", each(0..towns))
  for id, _ in seen.register.homes {
    seen.tab.click("Homes")
    rows = css("tbody tr:has(a[href='/homes/{Int(id)}']) a")
    seen.tab.click(css("tbody a", text: seen.tab.texts(rows)[0]))
    places = seen.places.filter(it => it.home == id)
    oldest_first = places.flat_map(it => copy it.efforts)
    newest_first = places.flat_map(it => it.efforts.reversed())
    expect seen.tab.texts(css(".sum")) == oldest_first.map(it => in_days(it.days))
    expect seen.tab.texts(css(".effort .figures > :first-child dd"))
      == newest_first.map(it => in_days(it.days))
    expect seen.tab.texts(css(".outcome")) == newest_first.map(it => it.status(seen.day).text())
    expect seen.tab.texts(css(".flag")).sorted()
      == seen.on_site().filter(it => it.place.home == id).flat_map(it => flags(it)).sorted()
  }
}

fn median(values: [Int]) -> Text {
  in_order = values.sorted()
  twice = in_order[values.size / 2] + in_order.reversed()[values.size / 2]
  "{twice / 2}{if twice % 2 == 1 { ".5" } else { "" }}"
}

test "the neighborhoods agree with the model" {
  seen = visit("/neighborhoods", each(0..towns))
  var expected = List<List<Text>>()
  for area in ["Harbor", "Hill"] {
    sold = seen.places
      .filter(it => it.area == area)
      .flat_map(it => it.efforts.filter(effort => effort.seller() is not none))
    advertised =
      sold.filter_map(it => it.seller()).filter_map(it => (try it.ending).day - it.opening.day)
    if sold.is_empty() { continue }
    expected.push([area, median(advertised), median(sold.map(it => it.days)), "{sold.size}"])
  }

  cells = seen.tab.texts(css("tbody td")).chunks(7)
  expect cells.map(row => [0, 2, 3, 6].map(at => copy row[at])).sorted() == expected
}

test "the agents agree with the model" {
  seen = visit("/agents", each(0..towns))
  efforts = seen.places.flat_map(it => copy it.efforts)
  expected = seen.register.agents.map((id, agent) => {
    up = seen.on_site().filter(it => it.listing.agent == id)
    figures: List<Int> = [
      efforts.sum(effort => effort.listings.count(it => it.agent == id)),
      efforts.sum(effort => effort.relistings.count(it => it.agent == id)),
      efforts.count(effort => effort.seller()?.agent == id),
      up.size,
      up.sum(it => it.judged.false_badges()),
      up.sum(it => it.hidden_days),
    ]
    "{agent.name} | {agent.agency} | {figures.map(it => "{it}").join(" | ")} | "
  })

  expect table_rows(seen.tab).sorted() == expected.sorted()
}

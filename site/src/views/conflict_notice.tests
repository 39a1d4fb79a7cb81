import json { Json }
import test_tabs { css, open_tab }
import ../rules/builders { posted, sold }
import ../rules/home { Home, HomeId }
import ../rules/listing { AgentId, ApartmentId, Listing, ListingId, Part }
import ../rules/names { Name }
import ../rules/register { Agent, Register, Terms }
import ../sample/author { Author }
import ./small_town { open_town, today }

with test_tabs

test "a saved register in which a home is sold twice says so, until one sale is removed" {
  var town = Author(today)
  town.begin_home("1 Dock Road", "Harbor")
  town.list(:dana, 200, 500, [:sold(100, 480)])
  town.list(:tom, 90, 500, [:sold(10, 470)])
  tab = open_town(town, "/")
  tab.store(
    :unsent,
    "register",
    json.encode(town.register).replace("{today - 90}", "{today - 190}"),
  )
  expect tab.texts(css(".conflicts li")) == [
    "1 Dock Road is marked sold on Nov 21, 2026, and again on Feb 19, 2027 by a listing that the first sale had ended. Remove the wrong sale.",
  ]
  tab.click(css(".conflicts a"))

  // Meanwhile, either listing can still be corrected.
  for name in ["Dana Whitlock's listing of Aug 13, 2026", "Tom Brandt's listing of Aug 23, 2026"] {
    tab.click("More for {name}")
    tab.click("Correct the listing")
    tab.type("Asking price", "510k")
    tab.click("Save listing")
  }

  expect tab.count(css(".events span", text: "Posted at $510,000")) == 2
  expect tab.count(css(".conflicts")) == 1
  tab.click("Remove: Sold for $470,000")
  expect tab.count(css(".conflicts")) == 0
}

test "a saved register that has an apartment as a home too says so" {
  var town = Author(today)
  town.begin_home("12 Elm Street", "Harbor")
  town.begin_apartment("Flat 1")
  town.list(:dana, 60, 300, [:withdrawn(10)])
  town.begin_home("14 Elm Street", "Harbor")
  town.list(:tom, 5, 300, [])
  tab = open_town(town, "/")
  tab.store(
    :unsent,
    "register",
    json.encode(town.register).replace("14 Elm Street", "12 Elm St Flat 1"),
  )
  expect tab.texts(css(".conflicts li")) == [
    "12 Elm Street, Flat 1 is also entered as 12 Elm St Flat 1. Enter all its listings under one of them, and remove the other.",
  ]
  tab.click("12 Elm Street, Flat 1")
  expect tab.address() == "/homes/7"
}

// The last three have the same address.
table Spot | house: Int | address: Name       | flat: Name? {
  whole    | 1          | "12 Elm St"         | none
  upstairs | 1          | "12 Elm St"         | "Flat 2"
  neighbor | 2          | "14 Elm St"         | "Flat 1"
  ground   | 1          | "12 Elm St"         | "Flat 1"
  as_home  | 3          | "12 Elm St, Flat 1" | none
  misread  | 4          | "12 Elm St Flat"    | "1"
}

type Few = Int where 0 <= it <= 3
data Entry { spot: Spot, posted: Few, lasts: Few }
type Entries = List<Entry> where it.size <= 4

data Backup { agents: Map<AgentId, Agent>, homes: Map<HomeId, Home>, next_id: Int }
Backup is Json

fn Entry.listing(self) -> Listing { posted(@posted, 500, [sold(@posted + @lasts + 1)]) }

fn written_by_hand(entries: [Entry]) -> Text {
  var homes = Map<HomeId, Home>()
  for at, entry in entries {
    (id, flat) = (HomeId(entry.spot.house), ApartmentId(Int(entry.spot)))
    edit home = homes.get_or_insert(id, Home { id, address: entry.spot.address, neighborhood: "A" })
    if entry.spot.flat is some(name) { home.apartments[flat] = name }
    part: Part = if entry.spot.flat is none { :whole } else { :apartment(flat) }
    home.listings[ListingId(at)] = Listing { ..entry.listing(), id: ListingId(at), part }
  }

  agents = Map.of([AgentId(1)], id => (id, Agent { id, name: "Ann Lee", agency: "" }))
  json.encode(Backup { agents, homes, next_id: 10 })
}

fn enter_by_the_forms(entries: [Entry]) {
  var register = Register(), homes = Map<Int, HomeId>(), parts = Map<Spot, Part>()
  agent = register.put_agent(none, "Ann Lee", "")
  for entry in entries {
    (spot, listing) = (entry.spot, entry.listing())
    if not homes.has(spot.house) {
      homes[spot.house] = register.put_home(none, spot.address, "A")
    }

    home = homes[spot.house]
    if spot.flat is some(name) and not parts.has(spot) {
      parts[spot] = :apartment(register.put_apartment(home, none, name))
    }

    terms = Terms { agent, part: parts.get(spot) else :whole, opening: listing.opening }
    id = register.put_listing(home, none, terms)
    for event in listing.events() { register.record(home, id, event) }
  }
}

test "there's a warning just when the forms would have refused what's saved" (entries: Entries) {
  set_time_limit(120s)
  tab = open_tab("/")
  tab.store(:unsent, "register", written_by_hand(entries))
  expect tab.count(css(".alert.danger")) == 0
  if tab.count(css(".conflicts")) == 0 {
    expect enter_by_the_forms(entries) succeeds
  } else {
    expect enter_by_the_forms(entries) fails _
  }
}

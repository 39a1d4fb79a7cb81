import json { Json }
import ./builders { posted, sold, withdrawn }
import ./home { HomeId }
import ./listing { AgentId, ApartmentId, Listing, ListingId, Part }
import ./names { Name }
import ./register { Agent, Terms }

// The last three have the same address.
table Spot | house: Int | address: Name       | flat: Name? {
  whole    | 1          | "12 Elm St"         | none
  upstairs | 1          | "12 Elm St"         | "Flat 2"
  neighbor | 2          | "14 Elm St"         | "Flat 1"
  ground   | 1          | "12 Elm St"         | "Flat 1"
  as_home  | 3          | "12 Elm St, Flat 1" | none
  misread  | 4          | "12 Elm St Flat"    | "1"
}

type Few = Int where 0 <= it <= 3
data Entry { spot: Spot, posted: Few, lasts: Few, is_withdrawn: Bool, is_dearer: Bool }
type Entries = List<Entry> where it.size <= 4

data Backup { agents: Map<AgentId, Agent>, homes: Map<HomeId, Home>, next_id: Int }
Backup is Json

fn Entry.listing(self) -> Listing {
  sale = sold(@posted + @lasts + 1, if @is_dearer { 470 } else { 450 })
  if @is_withdrawn {
    posted(@posted, 500, [withdrawn(@posted + 1), sale])
  } else {
    posted(@posted, 500, [sale])
  }
}

fn written_by_hand(entries: [Entry]) -> Text {
  var homes = Map<HomeId, Home>()
  for at, entry in entries {
    (id, flat) = (HomeId(entry.spot.house), ApartmentId(Int(entry.spot)))
    edit home = homes.get_or_insert(id, Home { id, address: entry.spot.address, neighborhood: "A" })
    if entry.spot.flat is some(name) { home.apartments[flat] = name }
    part: Part = if entry.spot.flat is none { :whole } else { :apartment(flat) }
    home.listings[ListingId(at)] = Listing { ..entry.listing(), id: ListingId(at), part }
  }

  agents = Map.of([AgentId(1)], id => (id, Agent { id, name: "Ann Lee", agency: "" }))
  json.encode(Backup { agents, homes, next_id: 10 })
}

fn enter_by_the_forms(entries: [Entry]) {
  var register = Register(), homes = Map<Int, HomeId>(), parts = Map<Spot, Part>()
  agent = register.put_agent(none, "Ann Lee", "")
  for entry in entries {
    (spot, listing) = (entry.spot, entry.listing())
    if not homes.has(spot.house) {
      homes[spot.house] = register.put_home(none, spot.address, "A")
    }

    home = homes[spot.house]
    if spot.flat is some(name) and not parts.has(spot) {
      parts[spot] = :apartment(register.put_apartment(home, none, name))
    }

    terms = Terms { agent, part: parts.get(spot) else :whole, opening: listing.opening }
    id = register.put_listing(home, none, terms)
    for event in listing.events() { register.record(home, id, event) }
  }
}

test "there's a conflict just when the forms would have refused what's saved" (entries: Entries) {
  register = json.try_decode<Register>(written_by_hand(entries)) else panic("it can be read")
  if conflicts_in(register).is_empty() {
    expect enter_by_the_forms(entries) succeeds
  } else {
    expect enter_by_the_forms(entries) fails _
  }
}

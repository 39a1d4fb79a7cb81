import ./builders { repriced, sold, withdrawn }
import ./days

data Started { register: Register, home: HomeId, agent: AgentId, listing: ListingId }

fn terms(agent: AgentId, day: days.Day, part: Part = :whole) -> Terms {
  Terms { agent, part, opening: Asking { day, price: 500 } }
}

fn one_listing() -> Started {
  var register = Register()
  agent = register.put_agent(none, "Ann Lee", "Lee Homes")
  home = register.put_home(none, "12 Elm Street", "Old Town")
  listing = register.put_listing(home, none, terms(agent, 10))
  Started { register, home, agent, listing }
}

test "a home can't be entered twice under another spelling" {
  var it = one_listing()
  expect it.register.put_home(none, "12 elm st.", "Harbor") fails Refusal.address_taken(
    "12 Elm Street"
  )
  expect it.register.put_home(it.home, "12 Elm St", "Old Town") == it.home
  expect it.register.homes[it.home].listings.size == 1
}

test "a home can't be moved to another's address" {
  var it = one_listing()
  other = it.register.put_home(none, "14 Elm Street", "Old Town")
  expect it.register.put_home(other, "12 ELM ST", "Old Town") fails Refusal.address_taken(
    "12 Elm Street"
  )
}

test "an apartment can't also be entered as a home, whichever comes first" {
  var it = one_listing()
  _ = it.register.put_apartment(it.home, none, "Flat 1")
  expect it.register.put_home(none, "12 Elm St flat 1", "Old Town") fails Refusal.address_taken(
    "12 Elm Street, Flat 1"
  )

  _ = it.register.put_home(none, "12 Elm St, Flat 2", "Old Town")
  expect it.register.put_apartment(it.home, none, "Flat 2") fails Refusal.address_taken(
    "12 Elm St, Flat 2"
  )

  _ = it.register.put_home(none, "14 Elm St, Flat 1", "Old Town")
  expect it.register.put_home(it.home, "14 Elm Street", "Old Town") fails Refusal.address_taken(
    "14 Elm St, Flat 1"
  )
}

test "a neighborhood keeps its first spelling" {
  var it = one_listing()
  other = it.register.put_home(none, "14 Elm Street", "old town")
  expect it.register.homes[other].neighborhood == "Old Town"
}

test "two agents may share a name only at different agencies" {
  var it = one_listing()
  expect it.register.put_agent(none, "ann lee", "lee homes") fails Refusal.name_taken("Ann Lee")
  expect it.register.put_agent(none, "Ann Lee", "Key Realty") != it.agent
}

test "an agent or an apartment stays while it has listings" {
  var it = one_listing()
  flat = it.register.put_apartment(it.home, none, "Flat 1")
  expect it.register.put_apartment(it.home, none, "flat 1") fails Refusal.name_taken("Flat 1")
  _ = it.register.put_listing(it.home, it.listing, terms(it.agent, 10, part: :apartment(flat)))
  expect it.register.remove_agent(it.agent) fails Refusal.has_listings("Ann Lee")
  expect it.register.remove_apartment(it.home, flat) fails Refusal.has_listings("Flat 1")

  it.register.remove_listing(it.home, it.listing)
  it.register.remove_agent(it.agent)
  it.register.remove_apartment(it.home, flat)
  expect it.register.agents.is_empty() and it.register.homes[it.home].parts() == [:whole]
}

test "an event or a correction that contradicts the record is refused" {
  var it = one_listing()
  it.register.record(it.home, it.listing, withdrawn(30))
  expect it.register.record(it.home, it.listing, withdrawn(40)) fails Refusal.already_ended
  expect it.register.record(it.home, it.listing, sold(29)) fails Refusal.flawed(
    :sold_before_withdrawal
  )
  expect it.register.record(it.home, it.listing, repriced(20, 500)) fails Refusal.same_price
  expect it.register.record(it.home, it.listing, repriced(31, 400)) fails Refusal.flawed(
    :change_too_late
  )
  expect it.register.put_listing(it.home, it.listing, terms(it.agent, 31)) fails Refusal.flawed(
    :ends_too_soon
  )
}

test "a listing that has sold can't end again" {
  var it = one_listing()
  if each(true, false) { it.register.record(it.home, it.listing, withdrawn(30)) }
  it.register.record(it.home, it.listing, sold(40))
  for event in [sold(40), sold(50), withdrawn(35)] {
    expect it.register.record(it.home, it.listing, event) fails Refusal.already_ended
  }
}

test "a register reads back from JSON, unless it has been made inconsistent" {
  var it = one_listing()
  it.register.record(it.home, it.listing, withdrawn(30))
  saved = json.encode(it.register)
  expect json.try_decode<Register>(saved) == it.register
  expect json.try_decode<Register>(saved.replace(`"day":30`, `"day":3`)) is none
  expect json.try_decode<Register>(saved.replace(`"agent":1`, `"agent":2`)) is none
}

// As it was written before a withdrawn listing could sell.
const older_backup = concat([
  `{"agents":[[1,{"id":1,"name":"Ann Lee","agency":""}]],"homes":[[2,{"id":2,`,
  `"address":"1 Dock Road","neighborhood":"Harbor","apartments":[],"listings":[`,
  `[3,{"id":3,"agent":1,"part":"whole","opening":{"day":10,"price":500},"changes":[],`,
  `"offers":[],"ending":{"day":30}}],`,
  `[4,{"id":4,"agent":1,"part":"whole","opening":{"day":40,"price":490},"changes":[],`,
  `"offers":[],"ending":{"day":60,"sold_for":470}}]]}]],"next_id":5}`,
])

test "an older backup opens as it did" {
  register = json.try_decode<Register>(older_backup.utf8_lossy()) else panic("it can be read")
  expect register.homes[HomeId(2)].listings.values().map(it => it.events())
    == [[withdrawn(30)], [sold(60, 470)]]
  expect json.encode(register) == older_backup.utf8_lossy()
}

test "a second agent can share a sale's day, but can't sell the home again afterward" {
  var it = one_listing()
  second = it.register.put_listing(it.home, none, terms(it.agent, 20))
  next_owners = it.register.put_listing(it.home, none, terms(it.agent, 30))
  it.register.record(it.home, it.listing, sold(30))
  expect it.register.record(it.home, second, sold(31)) fails Refusal.second_sale_while_up
  it.register.record(it.home, second, sold(30))
  it.register.record(it.home, next_owners, sold(31))
}

test "two records of one sale agree on the price, whether or not either was withdrawn" {
  var it = one_listing()
  second = it.register.put_listing(it.home, none, terms(it.agent, 20))
  if each(true, false) { it.register.record(it.home, it.listing, withdrawn(25)) }
  if each(true, false) { it.register.record(it.home, second, withdrawn(25)) }
  it.register.record(it.home, it.listing, sold(30, 470))
  expect it.register.record(it.home, second, sold(30, 407)) fails Refusal.other_price(470)
  it.register.record(it.home, second, sold(30, 470))
}

test "a house and its apartments sell at their own prices, which a correction can't mix" {
  var it = one_listing()
  parts =
    ["Flat 1", "Flat 2"].map(name => Part.apartment(it.register.put_apartment(it.home, none, name)))
  flats = parts.map(part => it.register.put_listing(it.home, none, terms(it.agent, 10, part: part)))
  it.register.record(it.home, it.listing, sold(30, 470))
  it.register.record(it.home, flats[0], sold(30, 200))
  it.register.record(it.home, flats[1], sold(30, 270))
  for (part, recorded) in [(Part.whole, 470), (parts[0], 200)] {
    moved = terms(it.agent, 10, part: part)
    expect it.register.put_listing(it.home, flats[1], moved) fails Refusal.other_price(recorded)
  }
}

test "a neighbor's sale doesn't stop an apartment's, but it does stop the whole house's" {
  var it = one_listing()
  listings = ["Flat 1", "Flat 2"].map(name => {
    flat = it.register.put_apartment(it.home, none, name)
    it.register.put_listing(it.home, none, terms(it.agent, 10, part: :apartment(flat)))
  })

  it.register.record(it.home, listings[0], sold(20))
  it.register.record(it.home, listings[1], sold(30))
  expect it.register.record(it.home, it.listing, sold(25)) fails Refusal.second_sale_while_up
}

type Flat = Int where 0 <= it <= 2
type Early = Int where 0 <= it <= 5
data Sold { flat: Flat, posted: Early, lasts: Early, withdrawn_after: Early? }

// Flat 0 is the whole house.
fn Sold.clashes_with(self, other: Sold) -> Bool {
  (@flat == other.flat or @flat == 0 or other.flat == 0)
    and @posted < other.sale_day() < @sale_day()
}

fn Sold.sale_day(self) -> days.Day { @posted + @lasts + 1 }

test "a sale is refused just when it and one on record can't both stand" (sales: List<Sold>) {
  var it = one_listing(), accepted = List<Sold>()
  parts = [Part.whole]
    + ["A", "B"].map(name => Part.apartment(it.register.put_apartment(it.home, none, name)))
  for sale in sales {
    id = it.register.put_listing(
      it.home,
      none,
      terms(it.agent, sale.posted, part: parts[sale.flat]),
    )
    if sale.withdrawn_after is some(after) {
      it.register.record(it.home, id, withdrawn(min(sale.posted + after, sale.sale_day())))
    }

    if accepted.any(other => sale.clashes_with(other) or other.clashes_with(sale)) {
      expect it.register.record(it.home, id, sold(sale.sale_day())) fails _
    } else {
      it.register.record(it.home, id, sold(sale.sale_day()))
      accepted.push(sale)
    }
  }
}

test "no two listings share a reference, until one gives it up" {
  var it = one_listing()
  named = Terms { ..terms(it.agent, 10), reference: "Lot A-1" }
  _ = it.register.put_listing(it.home, it.listing, named)
  _ = it.register.put_listing(it.home, it.listing, named)
  home = each(it.home, it.register.put_home(none, "14 Elm Street", "Old Town"))
  other = each(none, some(it.register.put_listing(home, none, terms(it.agent, 20))))
  again = Terms { ..named, reference: "lot\u{a0}a\u{2013}1" }
  expect it.register.put_listing(home, other, again) fails Refusal.reference_taken(
    "Lot A-1",
    "12 Elm Street",
  )

  _ = it.register.put_listing(it.home, it.listing, terms(it.agent, 10))
  expect it.register.put_listing(home, other, again) succeeds
}

test "a backup keeps references, and is refused if two are the same" {
  var it = one_listing()
  for (address, reference) in [("1 Dock Road", "A1"), ("2 Dock Road", "B2")] {
    home = it.register.put_home(none, address, "Harbor")
    _ = it.register.put_listing(home, none, Terms { ..terms(it.agent, 10), reference })
  }

  saved = json.encode(it.register)
  expect json.try_decode<Register>(saved) == it.register
  expect json.try_decode<Register>(saved.replace("B2", "a1")) is none
}

// All that the editor has recorded. A change that would leave it inconsistent is refused.
import json { Json }
import ./growth { has_grown }
import ./home { Home, HomeId }
import ./listing {
  AgentId, ApartmentId, Asking, Event, Flaw, Listing, ListingId, Part, Price, is_second_price,
}
import ./names { Name, address_key, name_key }
import ./places { PlaceKey, apartment_address, apartment_key, house_key }
import ./references { key_of }
import ./repeats
import ./stint { is_second_sale }

pub data Agent { key id: AgentId, name: Name, agency: Text }

pub fn Agent.title(self) -> Text {
  if @agency.is_empty() { @name } else { "{@name}, {@agency}" }
}

pub type Register {
  pub readonly agents: Map<AgentId, Agent>,
  pub readonly homes: Map<HomeId, Home>,
  next_id: Int,
}
  claim every id, agent in @agents { agent.id == id and Int(id) < @next_id }
  claim every id, home in @homes { home.id == id and Int(id) < @next_id }
  claim every _, home in @homes {
    every id, _ in home.apartments { Int(id) < @next_id }
  }
  claim every _, home in @homes {
    every id, it in home.listings { it.id == id and Int(id) < @next_id }
  }
  // Every listing has an agent, is for a part of its home, and has dates that agree.
  claim every _, home in @homes {
    every _, it in home.listings {
      @agents.has(it.agent) and home.has_part(it.part) and it.flaw() is none
    }
  }
  // No home or apartment is here twice, which would split its history.
  claim every a, one in @homes {
    every b, other in @homes {
      a == b or address_key(one.address) != address_key(other.address)
    }
  }
  claim every _, home in @homes {
    every a, one in home.apartments {
      every b, other in home.apartments { a == b or address_key(one) != address_key(other) }
    }
  }
  claim references.are_distinct(@homes)

pub Register is Json

// A home that a backup holds twice is joined and not refused, since such backups were once
// restored as they stood, and a browser may still have one saved.
pub Register is StandIn {
  fn stand_in(self) -> Records {
    Records { agents: @agents, homes: @homes, next_id: @next_id }
  }

  fn from_stand_in(take records: Records) -> Register? {
    var next_id = records.next_id
    homes = repeats.join_homes(records.homes, edit next_id)
    if references.index(homes) is none { return none }
    Register { agents: records.agents, homes, next_id }
  }
}

// A register as it's saved. These claims are tested whenever one is read.
pub type Records { agents: Map<AgentId, Agent>, homes: Map<HomeId, Home>, next_id: Int }
  claim every id, agent in @agents { agent.id == id and Int(id) < @next_id }
  claim every id, home in @homes { home.id == id and Int(id) < @next_id }
  claim every _, home in @homes {
    every id, _ in home.apartments { Int(id) < @next_id }
  }
  claim every _, home in @homes {
    every id, it in home.listings { it.id == id and Int(id) < @next_id }
  }
  claim every _, home in @homes {
    every _, it in home.listings {
      @agents.has(it.agent) and home.has_part(it.part) and it.flaw() is none
    }
  }

pub Records is Json

pub type Refusal =
  | gone
  | address_taken(Text)
  | name_taken(Text)
  | reference_taken(reference: Text, address: Text)
  | has_listings(Text)
  | already_ended
  | already_sold
  | sold_by_another
  | sold_later
  | other_price(Price)
  | same_price
  | flawed(Flaw)

pub fn Refusal.message(self) -> Text {
  match self {
    :gone => "Something that this needs is no longer in the register."
    :address_taken(address) => "{address} is already in the register. Add the listing there, so that its history stays in one place."
    :name_taken(name) => "{name} is already in the register."
    :reference_taken(reference, address) =>
      "A listing of {address} already has the reference {reference}."
    :has_listings(name) => "{name} has listings, and so can't be removed."
    :already_ended => "This listing has already ended."
    :already_sold => "Another listing's sale had already ended this one. Withdraw it, so that the home isn't sold twice."
    :sold_by_another => "Another listing's sale had already ended this one. Leave it as only withdrawn, so that the home isn't sold twice."
    :sold_later => "This sale would end another listing, which is marked sold on a later day. Remove that sale first, so that the home isn't sold twice."
    :other_price(price) => "Another listing already records this sale at ${price.with_commas()}. One sale can't have two prices, so check which is right."
    :same_price => "The listing was already asking that price."
    :flawed(flaw) => flaw.message
  }
}

pub fn Register.new() -> Register { Register { agents: Map(), homes: Map(), next_id: 1 } }

pub fn Register.is_empty(self) -> Bool { @homes.is_empty() and @agents.is_empty() }

pub fn Register.neighborhoods(self) -> List<Text> {
  var found = Set<Text>()
  for _, home in @homes { found.add(home.neighborhood) }
  found.keys().sorted()
}

fn Register.fresh_id(edit self) -> Int {
  @next_id += 1
  @next_id - 1
}

// Adds an agent, or changes the one that has this id.
pub fn Register.put_agent(edit self, id: AgentId?, name: Name, agency: Str) -> AgentId {
  if id is some(known) and not @agents.has(known) { fail Refusal.gone }
  for _, other in @agents {
    is_same = names.are_same(other.name, name) and names.are_same(other.agency, agency)
    if is_same and id != other.id { fail Refusal.name_taken(other.name) }
  }

  chosen = id else AgentId(@fresh_id())
  @agents[chosen] = Agent { id: chosen, name, agency }
  chosen
}

// This and the other `add_` functions don't search the register for a clash, since their callers
// have proved that there's none.
pub fn Register.add_agent(edit self, name: Name) -> AgentId {
  proved require every _, other in @agents { name_key(other.name) != name_key(name) }

  added = AgentId(@fresh_id())
  @agents[added] = Agent { id: added, name, agency: "" }
  added
}

pub fn Register.remove_agent(edit self, id: AgentId) {
  agent = @agents.get(id) else fail Refusal.gone
  if @homes.any((_, home) => home.listings.any((_, it) => it.agent == id)) {
    fail Refusal.has_listings(agent.name)
  }

  @agents.retain((other, _) => other != id)
}

pub spec fn Register.keeps_listings_of(self, before: Register) -> Bool {
  every id, home in before.homes { @homes.get(id)?.listings == home.listings }
}

// Adds a home, or changes the address of the one that has this id. A neighborhood keeps the
// spelling that other homes give it, so that it's compared as one.
pub fn Register.put_home(edit self, id: HomeId?, address: Name, typed_area: Name) -> HomeId {
  claim if fails { identical(self, old self) } else { @homes[result].address == address }
  claim @keeps_listings_of(old self)

  @refuse_taken(house_key(address), id)
  if id is some(known) and @homes.get(known) is some(home) {
    for _, name in home.apartments { @refuse_taken(apartment_key(address, name), id) }
  }

  var neighborhood = typed_area
  for _, other in @homes {
    if id != other.id and names.are_same(other.neighborhood, typed_area) {
      neighborhood = other.neighborhood
    }
  }

  if id is some(known) {
    edit home = @homes.get(known) else fail Refusal.gone
    (home.address, home.neighborhood) = (address, neighborhood)
    return known
  }

  @add_home(address, neighborhood)
}

pub fn Register.add_home(edit self, address: Name, neighborhood: Name) -> HomeId {
  proved require @is_vacant(PlaceKey { address: address_key(address) }, none)

  added = HomeId(@fresh_id())
  @homes[added] = Home { id: added, address, neighborhood }
  added
}

// "2 Orchard Row, Upper flat" can be typed as a home's address, so apartments are compared too.
// Claims spell out `house_key`, since the prover can't tell that a call of it returns.
pub spec fn Register.is_vacant(self, place: PlaceKey, own: HomeId?) -> Bool {
  every id, home in @homes {
    own == id
      or (PlaceKey { address: address_key(home.address) } != place
        and every _, name in home.apartments { apartment_key(home.address, name) != place })
  }
}

fn Register.refuse_taken(self, place: PlaceKey, own: HomeId?) {
  claim if succeeds { @is_vacant(place, own) }

  for id, other in @homes {
    if own == id { continue }
    if house_key(other.address) == place { fail Refusal.address_taken(other.address) }
    for _, name in other.apartments {
      if apartment_key(other.address, name) == place {
        fail Refusal.address_taken(apartment_address(other.address, name))
      }
    }
  }
}

pub fn Register.remove_home(edit self, id: HomeId) {
  claim every at: HomeId {
    @homes.get(at) == if at == id { none } else { (old @homes).get(at) }
  }

  @homes.retain((other, _) => other != id)
}

// Adds an apartment to a home, or renames the one that has this id.
pub fn Register.put_apartment(
  edit self,
  home_id: HomeId,
  id: ApartmentId?,
  name: Name,
) -> ApartmentId {
  claim if fails { identical(self, old self) } else { @homes[home_id].apartments[result] == name }
  claim @keeps_listings_of(old self)

  home = @homes.get(home_id) else fail Refusal.gone
  if id is some(known) and not home.apartments.has(known) { fail Refusal.gone }
  refuse_taken_name(home, id, name)
  @refuse_taken(apartment_key(home.address, name), home_id)
  chosen = id else ApartmentId(@fresh_id())
  @homes[home_id].apartments[chosen] = name
  chosen
}

pub fn Register.add_apartment(edit self, home_id: HomeId, name: Name) -> ApartmentId {
  proved require if @homes.get(home_id) is some(it) {
    @is_vacant(apartment_key(it.address, name), home_id)
  }

  claim has_grown(self, old self)

  refuse_taken_name(@homes.get(home_id) else fail Refusal.gone, none, name)
  added = ApartmentId(@fresh_id())
  @homes[home_id].apartments[added] = name
  added
}

fn refuse_taken_name(home: Home, own: ApartmentId?, name: Name) {
  claim if succeeds {
    every id, taken in home.apartments { own == id or address_key(taken) != address_key(name) }
  }

  for other, taken in home.apartments {
    if own != other and address_key(taken) == address_key(name) { fail Refusal.name_taken(taken) }
  }
}

pub fn Register.remove_apartment(edit self, home_id: HomeId, id: ApartmentId) {
  claim @keeps_listings_of(old self)
  claim if succeeds {
    every part: Part {
      @homes[home_id].has_part(part)
        == ((old @homes)[home_id].has_part(part) and part != :apartment(id))
    }
  }

  edit home = @homes.get(home_id) else fail Refusal.gone
  if home.listings.any((_, it) => it.part == :apartment(id)) {
    fail Refusal.has_listings(home.part_name(:apartment(id)))
  }

  home.apartments.retain((other, _) => other != id)
}

// Whether the two hold the same homes and listings, apart from this one listing.
pub spec fn Register.differs_only_in(
  self,
  before: Register,
  home_id: HomeId,
  id: ListingId,
) -> Bool {
  every at: HomeId {
    @homes.has(at) == before.homes.has(at) and every other: ListingId {
      (at == home_id and other == id)
        or @homes.get(at)?.listings.get(other) == before.homes.get(at)?.listings.get(other)
    }
  }
}

// Whether every sale on a listing that another sale had ended was already so in `before`, which
// may have been read from a backup.
pub spec fn Register.adds_no_second_sale(self, before: Register, home_id: HomeId) -> Bool {
  if @homes.get(home_id) is some(home) {
    every a, later in home.listings {
      every b, first in home.listings {
        if is_second_sale(later, first) {
          before.homes.get(home_id) is some(was)
            and was.listings.get(a) is some(later_was)
            and was.listings.get(b) is some(first_was)
            and is_second_sale(later_was, first_was)
        }
      }
    }
  }
}

// Whether any two listings that sell one house or apartment on one day agree on the price, unless
// `before` already had just those two sales.
pub spec fn Register.adds_no_second_price(self, before: Register, home_id: HomeId) -> Bool {
  if @homes.get(home_id) is some(home) {
    every a, one in home.listings {
      every b, other in home.listings {
        if one.part == other.part
            and one.sale() is some(own)
            and other.sale() is some(theirs)
            and own.day == theirs.day
            and own.price != theirs.price {
          before.homes.get(home_id) is some(was)
            and was.listings.get(a) is some(one_was)
            and was.listings.get(b) is some(other_was)
            and (one_was.part, one_was.sale()) == (one.part, one.sale())
            and (other_was.part, other_was.sale()) == (other.part, other.sale())
        }
      }
    }
  }
}

// What's known of a listing when it's posted.
pub data Terms { agent: AgentId, part: Part, opening: Asking, reference: Name? = none }

// Whether no listing has this reference, unless it's the one that has this id.
pub spec fn Register.is_free(self, reference: Name?, home_id: HomeId, own: ListingId?) -> Bool {
  if key_of(reference) is some(wanted) {
    every at, home in @homes {
      every id, it in home.listings {
        (at == home_id and own == id) or key_of(it.reference) != wanted
      }
    }
  }
}

// Adds a listing to a home, or corrects the terms of the one that has this id.
pub fn Register.put_listing(edit self, home_id: HomeId, id: ListingId?, terms: Terms) -> ListingId {
  claim if fails { identical(self, old self) }
  claim if succeeds {
    @homes[home_id].listings.get(result) is some(it)
      and it.agent == terms.agent
      and it.part == terms.part
      and it.opening == terms.opening
      and it.reference == terms.reference
  }

  claim if succeeds { @differs_only_in(old self, home_id, result) }
  claim @adds_no_second_sale(old self, home_id)
  claim @adds_no_second_price(old self, home_id)

  // A new listing is never refused for the history before it, and never takes another's place.
  claim if id is none {
    succeeds
      == ((old @agents).has(terms.agent)
        and (old @homes).get(home_id) is some(home)
        and home.has_part(terms.part)
        and (old self).is_free(terms.reference, home_id, none))
  }

  claim if id is none and succeeds { not (old @homes)[home_id].listings.has(result) }

  // A correction keeps all that has happened to the listing.
  claim if id is some(known) and succeeds {
    (was, now) = ((old @homes)[home_id].listings[known], @homes[home_id].listings[known])
    result == known
      and now.changes == was.changes
      and now.offers == was.offers
      and now.ending == was.ending
      and now.later_sale == was.later_sale
  }

  @refuse_taken_reference(terms.reference, home_id, id)
  known = id else return @add_listing(home_id, terms)
  Terms { agent, part, opening, reference } = terms
  @store(home_id, Listing { ..@listing(home_id, known), agent, part, opening, reference })
  known
}

pub fn Register.add_listing(edit self, home_id: HomeId, terms: Terms) -> ListingId {
  proved require @is_free(terms.reference, home_id, none)
  claim succeeds
    == ((old @agents).has(terms.agent)
      and (old @homes).get(home_id) is some(home)
      and home.has_part(terms.part))
  claim if fails {
    identical(self, old self)
  } else {
    not (old @homes)[home_id].listings.has(result)
      and @homes[home_id].listings[result].reference == terms.reference
      and @differs_only_in(old self, home_id, result)
  }

  Terms { agent, part, opening, reference } = terms
  added = ListingId(@next_id)
  @store(home_id, Listing { id: added, agent, part, opening, reference })
  added
}

pub fn Register.add_reference(edit self, home_id: HomeId, id: ListingId, reference: Name) {
  proved require @is_free(reference, home_id, id)
  claim if fails {
    identical(self, old self)
  } else {
    @homes[home_id].listings[id].reference == reference
  }

  claim @differs_only_in(old self, home_id, id)
  claim if (old @homes).get(home_id)?.listings.get(id)?.reference is none {
    has_grown(self, old self)
  }

  @store(home_id, Listing { ..@listing(home_id, id), reference })
}

fn Register.refuse_taken_reference(self, reference: Name?, home_id: HomeId, own: ListingId?) {
  claim succeeds == @is_free(reference, home_id, own)

  wanted = key_of(reference) else return
  for at, home in @homes {
    for id, it in home.listings {
      if at == home_id and own == id { continue }
      if key_of(it.reference) == wanted and it.reference is some(taken) {
        fail Refusal.reference_taken(taken, home.full_address(it.part))
      }
    }
  }
}

pub fn Register.remove_listing(edit self, home_id: HomeId, id: ListingId) {
  claim if succeeds { not @homes[home_id].listings.has(id) }
  claim @differs_only_in(old self, home_id, id)

  edit home = @homes.get(home_id) else fail Refusal.gone
  home.listings.retain((other, _) => other != id)
}

pub fn Register.record(edit self, home_id: HomeId, id: ListingId, event: Event) {
  claim if fails { identical(self, old self) }
  claim @differs_only_in(old self, home_id, id)
  claim @adds_no_second_sale(old self, home_id)
  claim @adds_no_second_price(old self, home_id)
  claim if succeeds {
    @homes[home_id].listings[id].is_after(event, (old @homes)[home_id].listings[id])
  }

  var changed = @listing(home_id, id)
  if event is :end(ending) and not changed.can_end_with(ending) { fail Refusal.already_ended }
  if event is :price(asking) and changed.asking_on(asking.day).price == asking.price {
    fail Refusal.same_price
  }

  changed.record(event)
  prove changed.is_after(event, @homes[home_id].listings[id])
  @store(home_id, changed)
}

pub fn Register.erase(edit self, home_id: HomeId, id: ListingId, event: Event) {
  claim @differs_only_in(old self, home_id, id)
  claim @adds_no_second_sale(old self, home_id)
  claim @adds_no_second_price(old self, home_id)

  // Of a withdrawal and its sale, removing one leaves the other.
  claim if succeeds and event is :end(ending) {
    (was, now) = ((old @homes)[home_id].listings[id], @homes[home_id].listings[id])
    if was.later_sale is not none {
      if ending.sold_for is none { now.sale() == was.later_sale } else { now.ending == was.ending }
    }
  }

  var changed = @listing(home_id, id)
  changed.erase(event)
  @store(home_id, changed)
}

fn Register.listing(self, home_id: HomeId, id: ListingId) -> Listing {
  claim if succeeds { @is_free(result.reference, home_id, result.id) }

  @homes.get(home_id)?.listings.get(id) else fail Refusal.gone
}

fn Register.store(edit self, home_id: HomeId, listing: Listing) {
  proved require @is_free(listing.reference, home_id, listing.id)
  claim if fails {
    identical(self, old self)
  } else {
    identical(@homes[home_id].listings[listing.id], listing)
  }

  claim @differs_only_in(old self, home_id, listing.id)
  claim @adds_no_second_sale(old self, home_id)
  claim @adds_no_second_price(old self, home_id)

  home = @homes.get(home_id) else fail Refusal.gone
  if not @agents.has(listing.agent) or not home.has_part(listing.part) { fail Refusal.gone }
  if listing.flaw() is some(flaw) { fail Refusal.flawed(flaw) }
  refuse_second_sale(listing, home)
  refuse_second_price(listing, home)
  @next_id = max(@next_id, Int(listing.id) + 1)
  @homes[home_id].listings[listing.id] = listing
}

// A second sale, on a listing that was left up, would end the next owner's effort. A pair that came
// in a backup is let through, so that its listings can still be put right.
fn refuse_second_sale(listing: Listing, home: Home) {
  was: read Listing? = home.listings.get(listing.id)
  for id, other in home.listings {
    if id == listing.id { continue }
    if is_second_sale(listing, other) and not (was is some(it) and is_second_sale(it, other)) {
      fail if listing.later_sale is none { Refusal.already_sold } else { Refusal.sold_by_another }
    }

    if is_second_sale(other, listing) and not (was is some(it) and is_second_sale(other, it)) {
      fail Refusal.sold_later
    }
  }
}

// As with a second sale, a pair that came in a backup is let through.
fn refuse_second_price(listing: Listing, home: Home) {
  was: read Listing? = home.listings.get(listing.id)
  if was is some(it) and it.part == listing.part and it.sale() == listing.sale() { return }

  for id, other in home.listings {
    if id != listing.id and other.sale() is some(recorded) and is_second_price(listing, other) {
      fail Refusal.other_price(recorded.price)
    }
  }
}

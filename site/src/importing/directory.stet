// A register with all its names looked up ahead. The forms search the whole register for each
// entry, which would take minutes for a file of thousands.
import ../forms/entries { Mistake }
import ../rules/growth { has_grown }
import ../rules/home { Home, HomeId }
import ../rules/listing { AgentId, Asking, Event }
import ../rules/names { Name, address_key, name_key }
import ../rules/places { PlaceId, PlaceKey, PlaceName, apartment_address, apartment_key, house_key }
import ../rules/references { Holder, key_of }
import ../rules/refusal { Refusal }
import ../rules/register { Register, Terms, refuse_taken_name }
import ./rows { least_price, price_of }

// Each Map is by the key that its names are compared by. A place has several ids only if a
// backup entered it twice.
pub type Directory {
  pub readonly register: Register,
  agents: Map<Text, List<AgentId>>,
  neighborhoods: Map<Text, Name>,
  places: Map<PlaceKey, List<PlaceId>>,
  holders: Map<Text, Holder>,
}
  // A name that isn't found here is new to the register, so the forms would accept it.
  claim every _, agent in @register.agents { @agents.has(name_key(agent.name)) }
  claim every _, home in @register.homes { is_listed(home, @places) }
  claim references.are_indexed(@register.homes, @holders)
  claim references.are_held(@register.homes, @holders)

spec fn is_listed(home: Home, places: Map<PlaceKey, List<PlaceId>>) -> Bool {
  places.has(PlaceKey { address: address_key(home.address) })
    and every _, name in home.apartments { places.has(apartment_key(home.address, name)) }
}

pub fn Directory.new(take register: Register) -> Directory {
  claim identical(result.register, old register)

  var agents = Map<Text, List<AgentId>>()
  for id, agent in register.agents { agents.get_or_insert(name_key(agent.name), []).push(id) }

  var neighborhoods = Map<Text, Name>(), places = Map<PlaceKey, List<PlaceId>>()
  for _, home in register.homes {
    invariant every done, it in register.homes { _rest.has(done) or is_listed(it, places) }

    neighborhoods[name_key(home.neighborhood)] = home.neighborhood
    list_places(edit places, home)
  }

  holders = references.index(register.homes) else panic("no two listings share a reference")
  Directory { register, agents, neighborhoods, places, holders }
}

fn list_places(edit places: Map<PlaceKey, List<PlaceId>>, home: Home) {
  claim is_listed(home, places)
  claim every key, _ in old places { places.has(key) }

  places.get_or_insert(house_key(home.address), []).push(PlaceId { home: home.id, part: :whole })
  for id, name in home.apartments {
    key = apartment_key(home.address, name)
    places.get_or_insert(key, []).push(PlaceId { home: home.id, part: :apartment(id) })
  }
}

pub fn Directory.holder(self, reference: Name) -> Holder? { @holders.get(try key_of(reference)) }

pub fn Directory.homes_at(self, place: PlaceKey) -> List<HomeId> {
  ids = @places.get(place) else return []
  ids.map(it => it.home)
}

pub fn Directory.address_at(self, place: PlaceKey) -> Text? {
  id = (try @places.get(place))[0]
  @register.homes[id.home].full_address(id.part)
}

// Finds the agent, or else adds them.
pub fn Directory.agent(edit self, name: Name) -> AgentId {
  claim has_grown(@register, old @register)
  claim if fails { identical(@register, old @register) }

  key = name_key(name)
  if @agents.get(key) is some(namesakes) {
    [only] = namesakes else fail Mistake {
      message: "{namesakes.size} agents are named {name}, so there's no telling which is meant.",
    }

    return only
  }

  added = @register.add_agent(name)
  @agents[key] = [added]
  added
}

// Finds the home or the apartment, or else adds it.
pub fn Directory.place(edit self, place: PlaceName, neighborhood: Name?) -> PlaceId {
  claim has_grown(@register, old @register)

  house = @house(place, neighborhood)
  if @find(place) is some(id) { return id }

  name = place.apartment else panic("a whole house has been found by now")
  address = @register.homes[house].address
  key = apartment_key(address, name)
  if @places.has(key) { fail Refusal.address_taken(apartment_address(address, name)) }
  refuse_taken_name(@register.homes[house], none, name)
  added = PlaceId { home: house, part: :apartment(@register.add_apartment(house, name)) }
  @places[key] = [added]
  added
}

// The home that this place is in, which is added if need be.
fn Directory.house(edit self, place: PlaceName, neighborhood: Name?) -> HomeId {
  claim has_grown(@register, old @register)

  if @find(place) is some(id) { return id.home }
  if @find(place.house()) is some(id) {
    if id.part == :whole { return id.home }
    fail Refusal.address_taken(@register.homes[id.home].full_address(id.part))
  }

  typed = neighborhood else fail Mistake { message: "Enter the neighborhood of this new home." }
  area = copy @neighborhoods.get_or_insert(name_key(typed), typed)
  added = @register.add_home(place.address, area)
  @places[house_key(place.address)] = [PlaceId { home: added, part: :whole }]
  added
}

fn Directory.find(self, place: PlaceName) -> PlaceId? {
  ids = try @places.get(place.key)
  if ids.any(it => it.home != ids[0].home) {
    fail Mistake { message: "{place.in_full()} is in the register twice. Put that right first." }
  }

  ids[0]
}

pub fn Directory.add_listing(
  edit self,
  place: PlaceId,
  agent: AgentId,
  opening: Asking,
  reference: Name,
) {
  proved require opening.price >= least_price
  require @holder(reference) is none
  claim has_grown(@register, old @register)
  claim if fails { identical(@register, old @register) }

  listing = @register.add_listing(place.home, Terms { agent, part: place.part, opening, reference })
  prove has_grown(@register, old @register)
  holder = Holder { home: place.home, listing }
  prove lacks_only(@holders, holder, reference, @register.homes)
  if key_of(reference) is some(key) { @holders[key] = holder }
}

pub fn Directory.add_reference(edit self, holder: Holder, reference: Name) {
  require @holder(reference) is none
  require @register.homes[holder.home].listings[holder.listing].reference is none
  claim has_grown(@register, old @register)
  claim if fails { identical(@register, old @register) }

  @register.add_reference(holder.home, holder.listing, reference)
  prove lacks_only(@holders, holder, reference, @register.homes)
  if key_of(reference) is some(key) { @holders[key] = holder }
}

// Whether `holders` leads to every listing that has a reference, but for the one that has just been
// given this reference.
spec fn lacks_only(
  holders: Map<Text, Holder>,
  newest: Holder,
  reference: Name,
  homes: Map<HomeId, Home>,
) -> Bool {
  every at, home in homes {
    every id, it in home.listings {
      if at == newest.home and id == newest.listing {
        key_of(it.reference) == key_of(reference)
      } else {
        if key_of(it.reference) is some(key) {
          holders.get(key) == Holder { home: at, listing: id }
        }
      }
    }
  }
}

pub fn Directory.record(edit self, holder: Holder, event: Event) {
  proved require if price_of(event) is some(price) { price >= least_price }
  claim has_grown(@register, old @register)

  @register.record(holder.home, holder.listing, event)
}

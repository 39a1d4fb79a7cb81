// A register with all its names looked up ahead. The forms search the whole register for each
// entry, which would take minutes for a file of thousands.
import ../forms/entries { Mistake }
import ../rules/home { HomeId, apartment_address }
import ../rules/listing { AgentId, Asking, Event, Part }
import ../rules/names { Name, address_key, name_key }
import ../rules/references { Holder }
import ../rules/register { Refusal, Register, Terms }
import ./rows { Spelling }

pub data Site { home: HomeId, part: Part }

// Each Map is by the key that its names are compared by. A place has several sites only if a
// backup entered it twice.
pub type Directory {
  pub readonly register: Register,
  agents: Map<Text, List<AgentId>>,
  neighborhoods: Map<Text, Name>,
  places: Map<Text, List<Site>>,
  holders: Map<Text, Holder>,
}

pub fn Directory.new(take register: Register) -> Directory {
  var agents = Map<Text, List<AgentId>>()
  for id, agent in register.agents { agents.get_or_insert(name_key(agent.name), []).push(id) }

  var neighborhoods = Map<Text, Name>(), places = Map<Text, List<Site>>()
  for id, home in register.homes {
    neighborhoods[name_key(home.neighborhood)] = home.neighborhood
    for part in home.parts() {
      places.get_or_insert(address_key(home.full_address(part)), []).push(Site { home: id, part })
    }
  }

  holders = references.index(register.homes) else panic("no two listings share a reference")
  Directory { register, agents, neighborhoods, places, holders }
}

pub fn Directory.holder(self, reference: Str) -> Holder? { @holders.get(name_key(reference)) }

pub fn Directory.homes_at(self, address: Str) -> List<HomeId> {
  sites = @places.get(address_key(address)) else return []
  sites.map(it => it.home)
}

// Finds the agent, or else adds them.
pub fn Directory.agent(edit self, name: Name) -> AgentId {
  key = name_key(name)
  if @agents.get(key) is some(namesakes) {
    [only] = namesakes else fail Mistake {
      message: "{namesakes.size} agents are named {name}, so there's no telling which is meant.",
    }

    return only
  }

  added = @register.add_agent(name)
  @agents[key] = [added]
  added
}

// Finds the home or the apartment, or else adds it.
pub fn Directory.site(edit self, place: Spelling, neighborhood: Name?) -> Site {
  house = @house(place, neighborhood)
  if @find(place.in_full()) is some(site) { return site }

  name = place.apartment else panic("a whole house has been found by now")
  address = apartment_address(@register.homes[house].address, name)
  if @places.has(address_key(address)) { fail Refusal.address_taken(address) }
  site = Site { home: house, part: :apartment(@register.add_apartment(house, name)) }
  @places[address_key(address)] = [site]
  site
}

// The home that this place is in, which is added if need be.
fn Directory.house(edit self, place: Spelling, neighborhood: Name?) -> HomeId {
  if @find(place.in_full()) is some(site) { return site.home }
  if @find(place.address) is some(site) {
    if site.part == :whole { return site.home }
    fail Refusal.address_taken(@register.homes[site.home].full_address(site.part))
  }

  typed = neighborhood else fail Mistake { message: "Enter the neighborhood of this new home." }
  area = copy @neighborhoods.get_or_insert(name_key(typed), typed)
  added = @register.add_home(place.address, area)
  @places[address_key(place.address)] = [Site { home: added, part: :whole }]
  added
}

fn Directory.find(self, address: Str) -> Site? {
  sites = try @places.get(address_key(address))
  if sites.any(it => it.home != sites[0].home) {
    fail Mistake { message: "{address} is in the register twice. Put that right first." }
  }

  sites[0]
}

pub fn Directory.add_listing(
  edit self,
  site: Site,
  agent: AgentId,
  opening: Asking,
  reference: Name,
) {
  require @holder(reference) is none

  listing = @register.add_listing(site.home, Terms { agent, part: site.part, opening, reference })
  @holders[name_key(reference)] = Holder { home: site.home, listing }
}

pub fn Directory.add_reference(edit self, holder: Holder, reference: Name) {
  require @holder(reference) is none

  @register.add_reference(holder.home, holder.listing, reference)
  @holders[name_key(reference)] = holder
}

pub fn Directory.record(edit self, holder: Holder, event: Event) {
  @register.record(holder.home, holder.listing, event)
}

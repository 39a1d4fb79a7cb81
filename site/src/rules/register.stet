// All that the editor has recorded. A change that would leave it inconsistent is refused.
//
// Each `put_` function is for the forms, and searches the whole register for a clash before it
// adds or corrects anything. It leaves the adding to its `add_` twin, which doesn't search, since
// its callers have to prove that there's no clash. An import calls the twins for that reason.
import json { Json }
import ./growth { has_grown }
import ./home { Home, HomeId }
import ./listing { AgentId, ApartmentId, Asking, Event, Listing, ListingId, Part, is_second_price }
import ./names { Name, address_key, name_key }
import ./places { PlaceKey, apartment_address, apartment_key, house_key }
import ./references { key_of }
import ./refusal { Refusal }
import ./repeats
import ./stint { is_second_sale }

// The changes are in the first three of these.
part register/agents, register/homes, register/listings, register/saved, register/specs

pub data Agent { key id: AgentId, name: Name, agency: Text }

pub fn Agent.title(self) -> Text {
  if @agency.is_empty() { @name } else { "{@name}, {@agency}" }
}

pub type Register {
  pub readonly agents: Map<AgentId, Agent>,
  pub readonly homes: Map<HomeId, Home>,
  next_id: Int,
}
  claim every id, agent in @agents { agent.id == id and Int(id) < @next_id }
  claim every id, home in @homes { home.id == id and Int(id) < @next_id }
  claim every _, home in @homes {
    every id, _ in home.apartments { Int(id) < @next_id }
  }
  claim every _, home in @homes {
    every id, it in home.listings { it.id == id and Int(id) < @next_id }
  }
  // Every listing has an agent, is for a part of its home, and has dates that agree.
  claim every _, home in @homes {
    every _, it in home.listings {
      @agents.has(it.agent) and home.has_part(it.part) and it.flaw() is none
    }
  }
  // No home or apartment is here twice, which would split its history.
  claim every a, one in @homes {
    every b, other in @homes {
      a == b or address_key(one.address) != address_key(other.address)
    }
  }
  claim every _, home in @homes {
    every a, one in home.apartments {
      every b, other in home.apartments { a == b or address_key(one) != address_key(other) }
    }
  }
  claim references.are_distinct(@homes)

pub fn Register.new() -> Register { Register { agents: Map(), homes: Map(), next_id: 1 } }

pub fn Register.is_empty(self) -> Bool { @homes.is_empty() and @agents.is_empty() }

pub fn Register.neighborhoods(self) -> List<Text> {
  var found = Set<Text>()
  for _, home in @homes { found.add(home.neighborhood) }
  found.keys().sorted()
}

fn Register.fresh_id(edit self) -> Int {
  @next_id += 1
  @next_id - 1
}

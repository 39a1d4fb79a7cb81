// The changes to a register's agents.
part of register

// Adds an agent, or changes the one that has this id.
pub fn Register.put_agent(edit self, id: AgentId?, name: Name, agency: Str) -> AgentId {
  if id is some(known) and not @agents.has(known) { fail Refusal.gone }
  for _, other in @agents {
    is_same = names.are_same(other.name, name) and names.are_same(other.agency, agency)
    if is_same and id != other.id { fail Refusal.name_taken(other.name) }
  }

  known = id else return @add_agent(name, agency: agency)
  @agents[known] = Agent { id: known, name, agency }
  known
}

// An import knows of no agency, and then the name alone has to be new.
pub fn Register.add_agent(edit self, name: Name, agency: Str? = none) -> AgentId {
  proved require every _, other in @agents {
    name_key(other.name) != name_key(name)
      or (agency is some(own) and name_key(other.agency) != name_key(own))
  }

  added = AgentId(@fresh_id())
  @agents[added] = Agent { id: added, name, agency: agency else "" }
  added
}

pub fn Register.remove_agent(edit self, id: AgentId) {
  agent = @agents.get(id) else fail Refusal.gone
  if @homes.any((_, home) => home.listings.any((_, it) => it.agent == id)) {
    fail Refusal.has_listings(agent.name)
  }

  @agents.retain((other, _) => other != id)
}

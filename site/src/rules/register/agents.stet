// The changes to a register's agents.
part of register

// Adds an agent, or changes the one that has this id.
pub fn Register.put_agent(edit self, id: AgentId?, name: Name, agency: Str) -> AgentId {
  if id is some(known) and not @agents.has(known) { fail Refusal.gone }
  for _, other in @agents {
    is_same = names.are_same(other.name, name) and names.are_same(other.agency, agency)
    if is_same and id != other.id { fail Refusal.name_taken(other.name) }
  }

  chosen = id else AgentId(@fresh_id())
  @agents[chosen] = Agent { id: chosen, name, agency }
  chosen
}

// This and the other `add_` functions don't search the register for a clash, since their callers
// have proved that there's none.
pub fn Register.add_agent(edit self, name: Name) -> AgentId {
  proved require every _, other in @agents { name_key(other.name) != name_key(name) }

  added = AgentId(@fresh_id())
  @agents[added] = Agent { id: added, name, agency: "" }
  added
}

pub fn Register.remove_agent(edit self, id: AgentId) {
  agent = @agents.get(id) else fail Refusal.gone
  if @homes.any((_, home) => home.listings.any((_, it) => it.agent == id)) {
    fail Refusal.has_listings(agent.name)
  }

  @agents.retain((other, _) => other != id)
}

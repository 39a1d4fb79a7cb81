// How a register is saved, and read back from the browser or a backup.
part of register

pub Register is Json

// A home that a backup or a browser holds twice is joined, since refusing it would lock the editor
// out of the whole register.
pub Register is StandIn {
  fn stand_in(self) -> Records {
    Records { agents: @agents, homes: @homes, next_id: @next_id }
  }

  fn from_stand_in(take records: Records) -> Register? {
    var next_id = records.next_id
    homes = repeats.join_homes(records.homes, edit next_id)
    if references.index(homes) is none { return none }
    Register { agents: records.agents, homes, next_id }
  }
}

// A register as it's saved. These claims are tested whenever one is read.
pub type Records { agents: Map<AgentId, Agent>, homes: Map<HomeId, Home>, next_id: Int }
  claim every id, agent in @agents { agent.id == id and Int(id) < @next_id }
  claim every id, home in @homes { home.id == id and Int(id) < @next_id }
  claim every _, home in @homes {
    every id, _ in home.apartments { Int(id) < @next_id }
  }
  claim every _, home in @homes {
    every id, it in home.listings { it.id == id and Int(id) < @next_id }
  }
  claim every _, home in @homes {
    every _, it in home.listings {
      @agents.has(it.agent) and home.has_part(it.part) and it.flaw() is none
    }
  }

pub Records is Json

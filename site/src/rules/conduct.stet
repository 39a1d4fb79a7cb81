// What the register shows about one agent's listings.
import ./effort { Effort }
import ./listing { AgentId }
import ./survey { PlacedAudit, PlacedEffort }

// The last three are about the listings that are on the site now.
pub data Conduct {
  listings: Int = 0,
  relistings: Int = 0,
  sales: Int = 0,
  on_site: Int = 0,
  false_badges: Int = 0,
  hidden_days: Int = 0,
}

// It has no entry for an agent who has posted nothing.
pub fn by_agent(
  efforts: [PlacedEffort],
  on_site: [PlacedAudit],
  gap: Size,
) -> Map<AgentId, Conduct> {
  var found = Map<AgentId, Conduct>()
  for placed in efforts {
    for at, stint in placed.effort.stints {
      edit conduct = found.get_or_insert(stint.listing.agent, Conduct {})
      conduct.listings += 1
      if is_relisting(placed.effort, at, gap) { conduct.relistings += 1 }
    }

    if placed.effort.outcome() is :sold(by, _) { found[by.listing.agent].sales += 1 }
  }

  for listed in on_site {
    edit conduct = found.get_or_insert(listed.audit.stint.listing.agent, Conduct {})
    conduct.on_site += 1
    conduct.false_badges += listed.audit.false_badges()
    conduct.hidden_days += listed.audit.hidden_days()
  }

  found
}

// A second agent who joins a home that's on the market isn't relisting it, and nor is one who
// comes after the gap, to an effort that only a later sale has held open.
fn is_relisting(effort: Effort, at: Size, gap: Size) -> Bool {
  (agent, start) = (effort.stints[at].listing.agent, effort.stints[at].span.start)
  if effort.stints[..at].any(it => it.listing.agent == agent) { return true }
  older = effort.stints.filter(it => it.span.start < start)
  older.any(it => start - it.active_until <= gap) and not older.any(it => it.listing.is_up(start))
}

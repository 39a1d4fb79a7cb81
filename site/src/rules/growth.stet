// What it means for a register to have only been added to, as an import leaves it.
import ./home { Home, HomeId }
import ./listing { Listing }
import ./register { Register }

pub spec fn keeps_listing(now: Listing, was: Listing) -> Bool {
  now.agent == was.agent
    and now.part == was.part
    and now.opening == was.opening
    and (every it in was.changes { now.changes.has(it) })
    and (every it in was.offers { now.offers.has(it) })
    and (was.ending is none or now.ending == was.ending)
    and (was.later_sale is none or now.later_sale == was.later_sale)
    and (was.reference is none or now.reference == was.reference)
}

pub spec fn keeps_home(now: Home, was: Home) -> Bool {
  now.address == was.address
    and now.neighborhood == was.neighborhood
    and (every id, name in was.apartments { now.apartments.get(id) == name })
    and every id, listing in was.listings {
      now.listings.get(id) is some(it) and keeps_listing(it, listing)
    }
}

// Whether all that was on record still is, just as it was.
pub spec fn keeps_all(now: Register, was: Register) -> Bool {
  (every id, agent in was.agents { now.agents.get(id) == agent })
    and every id, home in was.homes { now.homes.get(id) is some(it) and keeps_home(it, home) }
}

// The forms refuse these, though a register that came from a backup may hold them.
pub spec fn adds_no_conflict(now: Register, was: Register) -> Bool {
  every id: HomeId {
    now.adds_no_second_sale(was, id) and now.adds_no_second_price(was, id)
  }
}

pub spec fn has_grown(now: Register, was: Register) -> Bool {
  keeps_all(now, was) and adds_no_conflict(now, was)
}

pub proof fn growth_adds_up(first: Register, second: Register, third: Register) {
  require has_grown(second, first) and has_grown(third, second)
  claim has_grown(third, first)
}

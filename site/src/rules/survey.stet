// Applies the rules to the whole register, for the screens that show more than one home.
import ./badges { Audit }
import ./days { Day }
import ./effort { Effort }
import ./home { Home, HomeId }
import ./listing { Part }
import ./policy { Policy }
import ./register { Register }
import ./stint

// A home or an apartment, with the names that it's shown by.
pub data Place { home: HomeId, part: Part, address: Text, neighborhood: Text }

// Why an effort isn't part of the one before it.
pub type Origin = first | after_sale(Day) | after_gap(days: Int)

pub data PlacedEffort { place: Place, origin: Origin, effort: Effort }

pub data PlacedAudit { place: Place, origin: Origin, audit: Audit }

pub fn efforts_at(home: Home, gap: Size, today: Day) -> List<PlacedEffort> {
  home.parts().flat_map(part => {
    place = Place {
      home: home.id,
      part,
      address: home.full_address(part),
      neighborhood: home.neighborhood,
    }

    efforts = home.efforts(part, gap, today)
    sales = stint.sale_days(home.listings.values(), part, today)
    List.filled_by(efforts.size, at => {
      PlacedEffort {
        place,
        origin: origin_of(efforts[at], efforts[..at], sales),
        effort: efforts[at],
      }
    })
  })
}

fn origin_of(effort: Effort, earlier: [Effort], sales: [Day]) -> Origin {
  last = earlier.last() else return :first
  if sales.filter(day => last.start() < day <= effort.start()).max() is some(day) {
    return :after_sale(day)
  }

  :after_gap(effort.start() - last.active_until())
}

pub fn all_efforts(register: Register, gap: Size, today: Day) -> List<PlacedEffort> {
  register.homes.values().flat_map(home => efforts_at(home, gap, today))
}

// Every listing that's on the site. Those with the most undeserved badges come first, and then
// those that hide the most days.
pub fn on_site(efforts: [PlacedEffort], policy: Policy, today: Day) -> List<PlacedAudit> {
  audits = efforts.flat_map(it => {
    badges.audits(it.effort, policy, today)
      .map(audit => PlacedAudit { place: it.place, origin: it.origin, audit })
  })

  audits.sorted_by(it => {
    (
      not it.audit.is_misleading(),
      -it.audit.false_badges(),
      -it.audit.hidden_days(),
      it.audit.true_days,
    )
  })
}

// How many of one kind of badge are on show, and how many of those are deserved.
pub data BadgeCount { shown: Int, deserved: Int }

pub data Tally {
  listings: Int,
  misleading: Int,
  new: BadgeCount,
  reduced: BadgeCount,
  most_hidden: Int,
}

pub fn tally(listed: [PlacedAudit]) -> Tally {
  Tally {
    listings: listed.size,
    misleading: listed.count(it => it.audit.is_misleading()),
    new: count_badges(listed.map(it => it.audit.new)),
    reduced: count_badges(listed.map(it => it.audit.reduced)),
    most_hidden: listed.map(it => it.audit.hidden_days()).max() else 0,
  }
}

fn count_badges(verdicts: [badges.Verdict]) -> BadgeCount {
  deserved = verdicts.count(it => it == :deserved)
  BadgeCount { shown: deserved + verdicts.count(it => it == :undeserved), deserved }
}

// What importing a file would make of the register. A home gets all of its rows or none, since
// half a history can give a false New.
import ../rules/growth { has_grown }
import ../rules/home { HomeId }
import ../rules/names { name_key }
import ../rules/places { PlaceKey }
import ../rules/register { Register }
import ./attempt { Outcome, is_in, take_rows }
import ./directory { Directory }
import ./rows { Row }

// There's an outcome for each row, by its number.
pub data Plan { register: Register, outcomes: Map<Int, Outcome> }

pub spec fn Plan.takes(self, row: Row) -> Bool {
  @outcomes.get(row.number) is some(outcome) and not outcome.is_held()
}

pub fn plan_import(register: Register, rows: [Row]) -> Plan {
  claim has_grown(result.register, register)

  // Rows for one home are taken together. Those go in, and the others make no difference.
  claim every a in rows {
    every b in rows {
      if are_tied(a, b, Directory(register), placed_in(rows)) { result.takes(a) == result.takes(b) }
    }
  }

  claim every row in rows {
    if result.takes(row) { is_in(row, result.register) }
  }

  claim result.register
    == take_rows(Directory(register), rows.filter(it => result.takes(it))).register
  claim if rows.all(row => is_in(row, register) or not result.takes(row)) {
    identical(result.register, register)
  }

  start = Directory(register)
  placed = placed_in(rows)
  ties = rows.map(row => ties_of(row, start, placed))
  var held = Set<Tie>(), outcomes = Map<Int, Outcome>()
  for row in rows { outcomes[row.number] = :held_back }

  // An attempt that has a problem is thrown away, so what's held back leaves no trace.
  loop {
    invariant every _, outcome in outcomes { outcome.is_held() }
    invariant every own in ties { is_whole(own, held) }

    open = rows.filter(row => not held.has(:row(row.number)))
    tried = take_rows(start, open)
    if not tried.outcomes.any(it => it.is_held()) {
      for at, row in open {
        invariant every done in open[..at] {
          outcomes.get(done.number) is some(it) and not it.is_held()
        }

        invariant every number, it in outcomes { it.is_held() or not held.has(:row(number)) }

        outcomes[row.number] = tried.outcomes[at]
      }

      plan = Plan { register: tried.register, outcomes }
      prove every row in rows { plan.takes(row) == not held.has(:row(row.number)) }
      prove identical(rows.filter(it => plan.takes(it)), open)
      prove every row in open { plan.takes(row) and rows.has(row) }
      return plan
    }

    for at, row in open {
      if not tried.outcomes[at].is_held() { continue }
      outcomes[row.number] = tried.outcomes[at]
      held.add(:row(row.number))
    }

    spread(edit held, ties)
  }
}

// Rows that share a tie are about the same home. An address stands for a home or an apartment that
// isn't in the register yet.
type Tie = row(Int) | reference(Text) | home(HomeId) | address(PlaceKey)

// The keys of the references that a file posts with an address, and of those places.
data Placed { references: Set<Text>, places: Set<PlaceKey> }

fn placed_in(rows: [Row]) -> Placed {
  var placed = Placed { references: Set(), places: Set() }
  for row in rows {
    if row.kind == :posted and row.place is some(place) {
      if row.reference is some(reference) { placed.references.add(name_key(reference)) }
      for it in place.and_house() { placed.places.add(it.key()) }
    }
  }

  placed
}

spec fn are_tied(a: Row, b: Row, directory: Directory, placed: Placed) -> Bool {
  any tie in ties_of(a, directory, placed) { ties_of(b, directory, placed).has(tie) }
}

fn ties_of(row: Row, directory: Directory, placed: Placed) -> List<Tie> {
  claim result.has(:row(row.number))

  var ties: List<Tie> = [:row(row.number)], leads_to_home = false
  if row.reference is some(reference) {
    (key, holder) = (name_key(reference), directory.holder(reference))
    ties.push(:reference(key))
    if holder is some(known) { ties.push(:home(known.home)) }
    leads_to_home = holder is not none or placed.references.has(key)
  }

  // A place that's known is in its own home, and any other goes into the house at its address.
  place = row.place else return ties
  for named in place.and_house() {
    address = named.key()
    homes = directory.homes_at(address)
    if not homes.is_empty() { return ties + homes.map(id => Tie.home(id)) }

    // A later event that has a home ignores an address that's never posted. An event that can't be
    // read may have been meant for a posting.
    if not (row.is_later() and leads_to_home) {
      ties.push(:address(address))
    } else if placed.places.has(address) {
      return ties + [Tie.address(address)]
    }
  }

  ties
}

// Whether all of a row's ties are held, or none.
fn is_whole(ties: [Tie], held: Set<Tie>) -> Bool {
  ties.all(it => held.has(it)) or not ties.any(it => held.has(it))
}

// Once one of a row's ties is held, so are all the others.
fn spread(edit held: Set<Tie>, ties: [List<Tie>]) {
  claim every own in ties { is_whole(own, held) }

  loop {
    partly_held = ties.filter(own => not is_whole(own, held))
    if partly_held.is_empty() { return }
    for own in partly_held {
      for tie in own { held.add(tie) }
    }
  }
}

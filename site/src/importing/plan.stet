// What importing a file would make of the register. A home gets all of its rows or none, since
// half a history can give a false New.
import ../rules/growth { has_grown }
import ../rules/home { HomeId }
import ../rules/names { name_key }
import ../rules/places { PlaceKey }
import ../rules/register { Register }
import ./attempt { RowOutcome, is_in, take_rows }
import ./directory { Directory }
import ./postings { Postings }
import ./rows { Row }

// There's an outcome for each row, by its number.
pub data Plan { register: Register, outcomes: Map<Int, RowOutcome> }

pub spec fn Plan.takes(self, row: Row) -> Bool {
  @outcomes.get(row.number) is some(outcome) and not outcome.is_held()
}

pub fn plan_import(register: Register, rows: [Row]) -> Plan {
  claim has_grown(result.register, register)

  // Rows for one home are taken together. Those go in, and the others make no difference.
  claim every a in rows {
    every b in rows {
      if are_tied(a, b, Directory(register), Postings(rows)) { result.takes(a) == result.takes(b) }
    }
  }

  claim every row in rows {
    if result.takes(row) { is_in(row, result.register) }
  }

  claim result.register
    == take_rows(Directory(register), rows.filter(it => result.takes(it))).register
  claim if rows.all(row => is_in(row, register) or not result.takes(row)) {
    identical(result.register, register)
  }

  start = Directory(register)
  postings = Postings(rows)
  ties = rows.map(row => ties_of(row, start, postings))
  var held = Set<Tie>(), outcomes = Map<Int, RowOutcome>()
  for row in rows { outcomes[row.number] = :held_back }

  // An attempt that has a problem is thrown away, so what's held back leaves no trace.
  loop {
    invariant every _, outcome in outcomes { outcome.is_held() }
    invariant every own in ties { is_whole(own, held) }

    open = rows.filter(row => not held.has(:row(row.number)))
    tried = take_rows(start, open)
    if not tried.outcomes.any(it => it.is_held()) {
      for at, row in open {
        invariant every done in open[..at] {
          outcomes.get(done.number) is some(it) and not it.is_held()
        }

        invariant every number, it in outcomes { it.is_held() or not held.has(:row(number)) }

        outcomes[row.number] = tried.outcomes[at]
      }

      plan = Plan { register: tried.register, outcomes }
      prove every row in rows { plan.takes(row) == not held.has(:row(row.number)) }
      prove identical(rows.filter(it => plan.takes(it)), open)
      prove every row in open { plan.takes(row) and rows.has(row) }
      return plan
    }

    for at, row in open {
      if not tried.outcomes[at].is_held() { continue }
      outcomes[row.number] = tried.outcomes[at]
      held.add(:row(row.number))
    }

    spread(edit held, ties)
  }
}

// Rows that share a tie are about the same home. An address stands for a home or an apartment that
// isn't in the register yet.
type Tie = row(Int) | reference(Text) | home(HomeId) | address(PlaceKey)

spec fn are_tied(a: Row, b: Row, directory: Directory, postings: Postings) -> Bool {
  any tie in ties_of(a, directory, postings) { ties_of(b, directory, postings).has(tie) }
}

fn ties_of(row: Row, directory: Directory, postings: Postings) -> List<Tie> {
  claim result.has(:row(row.number))

  var ties: List<Tie> = [:row(row.number)], leads_to_home = false
  if row.reference() is some(reference) {
    holder = directory.holder(reference)
    ties.push(:reference(name_key(reference)))
    if holder is some(known) { ties.push(:home(known.home)) }
    leads_to_home = holder is not none or postings.has_address_for(reference)
  }

  // A later event that has a home is also tied to any place that it names.
  if row.is_later() and leads_to_home {
    named = postings.place_named(row, directory) else return ties
    return ties + ties_at(named.key, directory)
  }

  // Any other row is tied as a posting is, since it may have been meant for one. An apartment that
  // isn't on record would go into the house at its address.
  place = row.place() else return ties
  own = ties_at(place.key, directory)
  if place.apartment is not none and own is [:address(_)] {
    ties + own + ties_at(place.house().key, directory)
  } else {
    ties + own
  }
}

fn ties_at(place: PlaceKey, directory: Directory) -> List<Tie> {
  homes = directory.homes_at(place)
  if homes.is_empty() { [Tie.address(place)] } else { homes.map(id => Tie.home(id)) }
}

// Whether all of a row's ties are held, or none.
fn is_whole(ties: [Tie], held: Set<Tie>) -> Bool {
  ties.all(it => held.has(it)) or not ties.any(it => held.has(it))
}

// Once one of a row's ties is held, so are all the others.
fn spread(edit held: Set<Tie>, ties: [List<Tie>]) {
  claim every own in ties { is_whole(own, held) }

  loop {
    partly_held = ties.filter(own => not is_whole(own, held))
    if partly_held.is_empty() { return }
    for own in partly_held {
      for tie in own { held.add(tie) }
    }
  }
}

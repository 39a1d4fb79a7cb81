// What importing a file would make of the register. A home gets all of its rows or none, since
// half a history can give a false New.
import ../rules/home { HomeId }
import ../rules/names { address_key, name_key }
import ../rules/register { Register }
import ./attempt { Outcome, take_rows }
import ./directory { Directory }
import ./rows { Row }

// There's an outcome for each row, by its number.
pub data Plan { register: Register, outcomes: Map<Int, Outcome> }

pub fn plan_import(register: Register, rows: [Row]) -> Plan {
  start = Directory(register)
  ties = rows.map(row => ties_of(row, start))
  var held = Set<Tie>(), outcomes = Map.of(rows, row => (row.number, Outcome.held_back))

  // An attempt that has a problem is thrown away, so what's held back leaves no trace.
  loop {
    open = rows.filter(row => not held.has(:row(row.number)))
    var directory = copy start
    tried = take_rows(edit directory, open)
    if not tried.any(it => it.is_held()) {
      for at, row in open { outcomes[row.number] = tried[at] }
      return Plan { register: directory.register, outcomes }
    }

    for at, row in open {
      if not tried[at].is_held() { continue }
      outcomes[row.number] = tried[at]
      held.add(:row(row.number))
    }

    spread(edit held, ties)
  }
}

// Rows that share a tie are about the same home. An address stands for a home or an apartment that
// isn't in the register yet.
type Tie = row(Int) | reference(Text) | home(HomeId) | address(Text)

fn ties_of(row: Row, directory: Directory) -> List<Tie> {
  var ties: List<Tie> = [:row(row.number)]
  if row.reference is some(reference) {
    ties.push(:reference(name_key(reference)))
    if directory.holder(reference) is some(holder) { ties.push(:home(holder.home)) }
  }

  // A place that's known is in its own home, and any other goes into the house at its address.
  place = row.place else return ties
  for address in [place.in_full(), place.address] {
    homes = directory.homes_at(address)
    if not homes.is_empty() { return ties + homes.map(id => Tie.home(id)) }
    ties.push(:address(address_key(address)))
  }

  ties
}

// Once one of a row's ties is held, so are all the others.
fn spread(edit held: Set<Tie>, ties: [List<Tie>]) {
  loop {
    partly_held =
      ties.filter(own => own.any(it => held.has(it)) and not own.all(it => held.has(it)))
    if partly_held.is_empty() { return }
    for own in partly_held {
      for tie in own { held.add(tie) }
    }
  }
}

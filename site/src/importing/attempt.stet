// Takes rows into a register one at a time, and says what became of each.
import ../forms/entries { Mistake }
import ../rules/days { date_of }
import ../rules/growth { growth_adds_up, has_grown }
import ../rules/home { Home }
import ../rules/listing { Asking, Event, Flaw, Listing }
import ../rules/names { Name }
import ../rules/references { Holder, key_of }
import ../rules/refusal { Refusal }
import ../rules/register { Agent, Register }
import ../words/format { dollars }
import ./directory { Directory }
import ./postings { Postings }
import ./rows { Entry, Fact, Posting, Row, least_price, price_of }

pub type RowOutcome =
  | new_listing
  | new_reference
  | new_event
  | skipped
  | problem(Text)
  // Another row's problem keeps it out.
  | held_back

pub fn RowOutcome.is_held(self) -> Bool { self is :problem(_) | :held_back }

// There's an outcome for each row, in the same order.
pub data Attempt { register: Register, outcomes: List<RowOutcome> }

// Whether a listing has the row's reference, and already says all that the row does.
pub spec fn is_in(row: Row, register: Register) -> Bool {
  row.as_written() is some(entry) and any _, home in register.homes {
    any _, listing in home.listings {
      key_of(listing.reference) is some(key)
        and key_of(entry.reference) == key
        and register.agents.get(listing.agent) is some(agent)
        and says(home, listing, agent, entry.fact)
    }
  }
}

// It goes on past a problem, so as to find the rest. The register is then only good to throw away.
pub fn take_rows(start: Directory, rows: [Row]) -> Attempt {
  claim has_grown(result.register, start.register)
  claim result.outcomes.size == rows.size
  claim every at, row in rows { result.outcomes[at].is_held() or is_in(row, result.register) }
  claim if rows.all(row => is_in(row, start.register)) {
    identical(result.register, start.register)
  }

  var directory = copy start, postings = Postings(rows), outcomes = List<RowOutcome>()
  for row in rows {
    invariant has_grown(directory.register, start.register)
    invariant if rows.all(it => is_in(it, start.register)) { identical(directory, start) }

    spec before = directory.register
    outcome = take_row(edit directory, row, postings) catch failure {
      match failure {
        Mistake(mistake) => RowOutcome.problem(mistake.message)
        Refusal(refusal) => RowOutcome.problem(refusal.message())
      }
    }

    proof growth_adds_up(start.register, before, directory.register)
    if row.kind == :posted and not outcome.is_held() { postings.mark_taken(row) }
    outcomes.push(outcome)
  }

  // A row that repeated a price is no longer true if a later one changed the price that day.
  for at, row in rows {
    if not outcomes[at].is_held() and not is_on_record(directory, row) {
      outcomes[at] = :problem("Another row for the same day contradicts this one.")
    }
  }

  Attempt { register: directory.register, outcomes }
}

fn take_row(edit directory: Directory, row: Row, postings: Postings) -> RowOutcome {
  claim has_grown(directory.register, old directory.register)
  claim if is_in(row, old directory.register) { identical(directory, old directory) }

  if other_place_problem(directory, row, postings) is some(reason) { return :problem(reason) }
  if is_on_record(directory, row) { return :skipped }

  Entry { reference, fact, .. } = match row.reading {
    :sound(entry) => entry
    :faulty(fault) => return :problem(fault.reason)
  }

  match (fact, directory.holder(reference)) {
    (:posted(posting), none) => post(edit directory, reference, posting, postings)
    (:posted(_), some(holder)) => :problem(already_posted(directory, holder, reference))
    (:later(event, _), some(holder)) => record(edit directory, holder, event)
    (:later(_, _), none) => if postings.has(reference) {
      :held_back
    } else {
      :problem("{reference} is never posted, in this file or in the register.")
    }
  }
}

// A later event that names a known place, which is neither its listing's nor that one's building,
// probably has a slip in its reference.
fn other_place_problem(directory: Directory, row: Row, postings: Postings) -> Text? {
  if not row.is_later() { return none }
  named = try postings.place_named(row, directory)
  reference = try row.reference()
  holder = try directory.holder(reference)
  home = directory.register.homes[holder.home]
  part = home.listings[holder.listing].part
  if named.key == home.place_key(part) or named.key == home.place_key(:whole) { return none }
  "{reference} is a listing of {home.full_address(part)}, but this row names {named.address}. Check its reference."
}

fn is_on_record(directory: Directory, row: Row) -> Bool {
  claim result == is_in(row, directory.register)

  entry = row.as_written() else return false
  holder = directory.holder(entry.reference) else return false
  home = directory.register.homes[holder.home]
  listing = home.listings[holder.listing]
  says(home, listing, directory.register.agents[listing.agent], entry.fact)
}

fn says(home: Home, listing: Listing, agent: Agent, fact: Fact) -> Bool {
  match fact {
    :posted(posting) => listing.opening == posting.opening
      and names.are_same(agent.name, posting.agent)
      and home.place_key(listing.part) == posting.place.key
    :later(:price(asking), _) =>
      misdated(asking, listing) is none and listing.asking_on(asking.day).price == asking.price
    :later(:offer(offer), _) =>
      listing.offers.any(it => it.accepted == offer.accepted and it.fell == offer.fell)
    :later(:end(ending), _) => if ending.sold_for is some(price) {
      listing.sale() is some(sale) and sale.day == ending.day and sale.price == price
    } else {
      listing.ending == ending or (listing.sale_day() is some(day) and day <= ending.day)
    }
  }
}

// No price is being asked before a listing is posted, or after it has ended.
fn misdated(asking: Asking, listing: Listing) -> Flaw? {
  if asking.day < listing.posted() { return :change_too_soon }
  if asking.day > (try listing.ending).day { :change_too_late } else { none }
}

fn post(
  edit directory: Directory,
  reference: Name,
  posting: Posting,
  postings: Postings,
) -> RowOutcome {
  proved require posting.opening.price >= least_price
  claim has_grown(directory.register, old directory.register)

  Posting { place, opening, .. } = posting
  place_id = directory.place(place, postings.neighborhood(place))
  spec with_place = directory.register
  agent = directory.agent(posting.agent)
  spec with_agent = directory.register
  proof growth_adds_up(old directory.register, with_place, with_agent)

  fitting = directory.register.homes[place_id.home].listings.values().filter(it => {
    it.reference is none
      and it.part == place_id.part
      and it.agent == agent
      and it.posted() == opening.day
  })

  typed = fitting.min_by(it => Int(it.id)) else {
    directory.add_listing(place_id, agent, opening, reference)
    return :new_listing
  }

  if typed.opening.price != opening.price {
    return :problem("The register has this listing as posted at {dollars(typed.opening.price)}.")
  }

  directory.add_reference(Holder { home: place_id.home, listing: typed.id }, reference)
  :new_reference
}

fn already_posted(directory: Directory, holder: Holder, reference: Str) -> Text {
  home = directory.register.homes[holder.home]
  listing = home.listings[holder.listing]
  agent = directory.register.agents[listing.agent]
  "{reference} is already posted for {home.full_address(listing.part)} by {agent.name}, on {date_of(listing.posted())} at {dollars(listing.opening.price)}. A relisting needs its own reference."
}

fn record(edit directory: Directory, holder: Holder, event: Event) -> RowOutcome {
  proved require if price_of(event) is some(price) { price >= least_price }
  claim has_grown(directory.register, old directory.register)

  listing = directory.register.homes[holder.home].listings[holder.listing]
  if event is :price(asking) and misdated(asking, listing) is some(flaw) {
    return :problem(flaw.message)
  }

  // The form's own refusal would only say that it has ended.
  if event is :end(_) and listing.sale() is some(sale) {
    return :problem(
      "This listing is already sold, on {date_of(sale.day)} for {dollars(sale.price)}."
    )
  }

  directory.record(holder, event)
  :new_event
}

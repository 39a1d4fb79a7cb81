// README.md's rules for importing once more, as an editor would follow them by hand. This changes
// the register only as the forms do, and calls none of the code that it's there to check.
import ../rules/days { Day }
import ../rules/home { HomeId }
import ../rules/listing { Asking, Event, Listing, Part }
import ../rules/names { Name, address_key, are_same }
import ../rules/register { Register, Terms }

pub data Posted { address: Name, apartment: Name?, agent: Name, opening: Asking }

pub type Said = posted(Posted) | later(Event) | unreadable

// A row that isn't a posting may give an address too, and an apartment with it.
pub data Line { number: Int, reference: Name, day: Day, said: Said, place: (Name, Name?)? = none }

data Found { home: HomeId, listing: Listing }

data Problem {}

fn find(register: Register, reference: Str) -> Found? {
  for id, home in register.homes {
    for _, listing in home.listings {
      if listing.reference is some(own) and are_same(own, reference) {
        return Found { home: id, listing }
      }
    }
  }

  none
}

fn is_same_place(a: Str, b: Str) -> Bool { address_key(a) == address_key(b) }

fn post(edit register: Register, reference: Name, row: Posted) {
  home = register.homes.values().first_where(it => is_same_place(it.address, row.address))?.id
    else register.put_home(none, row.address, "Harbor")
  var part = Part.whole
  if row.apartment is some(name) {
    flats = copy register.homes[home].apartments
    id = flats.keys().first_where(it => is_same_place(flats[it], name))
    part = :apartment(id else register.put_apartment(home, none, name))
  }

  agent = register.agents.values().first_where(it => are_same(it.name, row.agent))?.id
    else register.put_agent(none, row.agent, "")
  if find(register, reference) is some(known) {
    it = known.listing
    if (known.home, it.part, it.agent, it.opening) == (home, part, agent, row.opening) { return }
    fail Problem {}
  }

  if row.opening.price < 1000 { fail Problem {} }
  typed = register.homes[home].listings.values().first_where(it => {
    it.reference is none and (it.part, it.agent, it.opening.day) == (part, agent, row.opening.day)
  })

  if typed is some(it) and it.opening != row.opening { fail Problem {} }
  _ = register.put_listing(home, typed?.id, Terms { agent, part, opening: row.opening, reference })
}

fn is_skipped(event: Event, listing: Listing) -> Bool {
  match event {
    :price(asking) => listing.prices().last_where(it => it.day <= asking.day)?.price == asking.price
      and asking.day <= (listing.ending?.day else asking.day)
    :offer(_) => listing.events().has(event)
    :end(ending) => listing.events().has(event)
      or (ending.sold_for is none and listing.sale() is some(sale) and sale.day <= ending.day)
  }
}

// Whether the register or the file has this house, or with a name, this apartment of it.
fn is_known(address: Str, apartment: Name?, register: Register, lines: [Line]) -> Bool {
  var places = lines.filter_map(it => {
    if it.said is :posted(row) { some((copy row.address, copy row.apartment)) } else { none }
  })

  for _, home in register.homes {
    places.push((home.address, none))
    for _, name in home.apartments { places.push((home.address, name)) }
  }

  places.any(((house, flat)) => {
    is_same_place(house, address)
      and (apartment is none or is_same_place(flat else "", apartment else ""))
  })
}

fn names_another(line: Line, own: Found, register: Register, lines: [Line]) -> Bool {
  (address, apartment) = line.place else return false
  home = register.homes[own.home]
  if not is_same_place(address, home.address) { return is_known(address, none, register, lines) }
  apartment is some(name)
    and is_known(address, name, register, lines)
    and not is_same_place(name, home.part_name(own.listing.part))
}

fn enter(edit register: Register, line: Line, lines: [Line]) {
  match line.said {
    :unreadable => fail Problem {}
    :posted(row) => post(edit register, line.reference, row)
    :later(event) => {
      if event is :price(asking) and lines.any(other => {
        are_same(other.reference, line.reference)
          and other.said is :later(:price(rival))
          and rival.day == asking.day
          and rival.price != asking.price
      }) {
        fail Problem {}
      }

      known = find(register, line.reference) else fail Problem {}
      if names_another(line, known, register, lines) { fail Problem {} }
      if is_skipped(event, known.listing) { return }
      if event is :price(asking) and asking.price < 1000 { fail Problem {} }
      if event is :end(ending) and ending.sold_for is some(price) and price < 1000 {
        fail Problem {}
      }

      register.record(known.home, known.listing.id, event)
    }
  }
}

fn turn(line: Line) -> Int {
  match line.said {
    :posted(_) | :unreadable => 0
    :later(:price(_)) => 1
    :later(:offer(_)) => 2
    :later(:end(ending)) => if ending.sold_for is none { 4 } else { 3 }
  }
}

// Every house that the register or the file gives for this reference.
fn houses(reference: Str, register: Register, lines: [Line]) -> List<Text> {
  var found = List<Text>()
  if find(register, reference) is some(it) { found.push(register.homes[it.home].address) }
  for line in lines {
    if are_same(line.reference, reference) and line.said is :posted(row) { found.push(row.address) }
  }

  found.map(address => address_key(address))
}

// Returns the numbers of the rows that are held back.
pub fn import_by_hand(edit register: Register, lines: [Line]) -> List<Int> {
  in_order = lines.sorted_by(it => (it.day, turn(it)))
  var draft = copy register, held = List<Int>(), troubled = List<Text>()
  for line in in_order {
    enter(edit draft, line, lines) catch _ {
      held.push(line.number)
      led_to = houses(line.reference, register, lines)
      if line.said is not :posted(_) and line.place is some((address, _)) {
        troubled.push(address_key(address))
      }

      troubled.append(led_to)
    }
  }

  for line in lines {
    is_troubled = houses(line.reference, register, lines).any(it => troubled.has(it))
    if is_troubled and not held.has(line.number) { held.push(line.number) }
  }

  for line in in_order {
    if not held.has(line.number) { enter(edit register, line, lines) }
  }

  held.sorted()
}

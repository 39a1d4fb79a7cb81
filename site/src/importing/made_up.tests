// Imports made-up files that overlap, into registers that also have typed listings.
import random { Rng }
import ../rules/builders { offered, repriced, sold, today, withdrawn }
import ../rules/days { Day, date_of }
import ../rules/home { Home, HomeId }
import ../rules/listing { AgentId, Asking, Listing, ListingId, Part, Price }
import ../rules/names { Name, address_key, are_same }
import ../rules/register { Register, Terms }
import ./files { file_of, held_in, plan_for }
import ./slow_import { Line, Posted, Said, import_by_hand }

// The model doesn't know the last of these, in which an apartment is spelled as part of an address.
const places: List<(Name, Name?)> = [
  ("12 Elm Street", none), ("12 elm st.", none), ("5 Oak Road", none), ("1 Dock Road", none),
  ("7 Quay Street", none), ("7 Quay Street", "Apt 2"), ("7 Quay St", "#2"), ("7 Quay St", "Apt 3"),
  ("7 Quay St #2", none), ("7 Quay St #3", "Attic"),
]

const modeled_places = 8
const agents: List<Name> = ["Ann Lee", "ann lee", "Bob Ray", "Cy Dunn"]

fn some_price(edit rng: Rng, choices: Int) -> Price {
  if rng.below(40) == 0 { 999 } else { 1002 - rng.below(choices) }
}

// There are few days and prices to choose from, so that ties and contradictions are common.
fn site_history(edit rng: Rng, place_count: Int) -> List<Line> {
  var lines = List<Line>()
  for listing in 0..7 {
    reference: Name = if rng.below(20) == 0 { "a0" } else { "A{listing}" }
    var day: Day = today - 20 + rng.below(3)
    (address, apartment) = places[rng.below(place_count)]
    opening = Asking { day, price: some_price(edit rng, 2) }
    posted = Posted { address, apartment, agent: agents[rng.below(agents.size)], opening }
    lines.push(Line { number: 0, reference, day, said: :posted(posted) })
    for _ in 0..rng.below(4) {
      day += [-1, 0, 1, 1, 1, 2, 2, 3][rng.below(8)]
      said: Said = match rng.below(16) {
        0..=6 => :later(repriced(day, some_price(edit rng, 3)))
        7..=9 => :later(offered(day - rng.below(2), day))
        10..=12 => :later(withdrawn(day))
        13..=14 => :later(sold(day, some_price(edit rng, 2)))
        else => if rng.below(2) == 0 { Said.unreadable } else { :posted(posted) }
      }

      dated = if said is :posted(_) { opening.day } else { day }
      place: (Name, Name?)? = match rng.below(12) {
        0 => places[rng.below(place_count)]
        1..=2 => (address, apartment)
        3 => (address, none)
        4 => ("40 Nowhere Lane", none)
        else => none
      }

      lines.push(Line { number: 0, reference, day: dated, said, place })
    }
  }

  lines
}

// Most of the history's rows, in any order.
fn day_file(edit rng: Rng, history: [Line]) -> List<Line> {
  var lines = history.filter(_ => rng.below(6) > 0)
  rng.shuffle(edit lines)
  List.filled_by(lines.size, at => Line { ..lines[at], number: at + 2 })
}

fn row_text(line: Line) -> Text {
  place = line.place.map(((address, apartment)) => "{address},{apartment else ""}") else ","
  rest: Text = match line.said {
    :unreadable => "reduced,,{place}"
    :posted(it) => "posted,{it.opening.price},{it.address},{it.apartment else ""},Harbor,{it.agent}"
    :later(:price(it)) => "price,{it.price},{place}"
    :later(:offer(it)) => "fell through,,{place},,,{date_of(it.accepted)}"
    :later(:end(it)) => it.sold_for.map(price => "sold,{price},{place}") else "withdrawn,,{place}"
  }

  "{line.reference},{date_of(line.day)},{rest}"
}

fn file_text(lines: [Line]) -> Text {
  rows = lines.map(row_text)
  file_of(rows.map(it => it[..]))
}

// Leaves some listings as if they had been typed.
fn clear_references(edit rng: Rng, edit register: Register) {
  for id, home in copy register.homes {
    for _, it in home.listings {
      terms = Terms { agent: it.agent, part: it.part, opening: it.opening }
      if rng.below(4) == 0 { _ = register.put_listing(id, it.id, terms) }
    }
  }
}

test "an import does just what an editor would do with the forms" (seed: u32) {
  var rng = random.new(seed), register = Register()
  history = site_history(edit rng, modeled_places)
  for _ in 0..3 {
    lines = day_file(edit rng, history)
    plan = plan_for(register, file_text(lines))
    expect held_in(plan) == import_by_hand(edit register, lines)
    expect described(plan.register) == described(register)
    register = plan.register
    clear_references(edit rng, edit register)
  }
}

// All that a register holds but its ids, which depend on the order in which things were added.
fn described(register: Register) -> List<(Text, List<Listing>)> {
  var found = List<(Text, List<Listing>)>()
  for agent_id, agent in register.agents {
    found.push((agent.title(), []))
    for _, home in register.homes {
      for part in home.parts() {
        own = home.listings_of(part).filter(it => it.agent == agent_id)
        found.push(
          (
            "{agent.name} at {home.full_address(part)} in {home.neighborhood}",
            own.map(it => Listing { ..it, id: ListingId(0), agent: AgentId(0), part: :whole }),
          )
        )
      }
    }
  }

  found.sorted_by(it => it.0[..])
}

test "a second import changes nothing, and holds back the same rows" (seed: u32) {
  var rng = random.new(seed), register = Register()
  history = site_history(edit rng, places.size)
  for _ in 0..3 {
    lines = day_file(edit rng, history)
    first = plan_for(register, file_text(lines))
    second = plan_for(first.register, file_text(lines))
    expect second.register == first.register and held_in(second) == held_in(first)
    expect second.outcomes.all((_, it) => it.is_held() or it == :skipped)
    register = first.register
    clear_references(edit rng, edit register)
  }
}

test "a home that has a row held back is left as it was, or isn't added" (seed: u32) {
  var rng = random.new(seed), register = Register()
  history = site_history(edit rng, places.size)
  for _ in 0..3 {
    lines = day_file(edit rng, history)
    plan = plan_for(register, file_text(lines))
    held = lines.filter(it => plan.outcomes[it.number].is_held())
    for id, home in plan.register.homes {
      if held.any(line => is_for(line, home)) { expect register.homes.get(id) == home }
    }

    register = plan.register
    clear_references(edit rng, edit register)
  }
}

test "no row is taken for one place while it names another that's in the register" (seed: u32) {
  var rng = random.new(seed), register = Register()
  history = site_history(edit rng, places.size)
  for _ in 0..3 {
    lines = day_file(edit rng, history)
    plan = plan_for(register, file_text(lines))
    register = plan.register
    for line in lines {
      if plan.outcomes[line.number].is_held() or line.said is :posted(_) { continue }
      (address, apartment) = line.place else continue
      named =
        find_place(register, "{address} {apartment else ""}") else find_place(register, address)
      (home, part) = named else continue
      expect register.homes[home].listings.any((_, it) => {
        are_same(it.reference else "", line.reference) and (part == :whole or part == it.part)
      })
    }

    clear_references(edit rng, edit register)
  }
}

fn find_place(register: Register, address: Str) -> (HomeId, Part)? {
  for id, home in register.homes {
    for part in home.parts() {
      if address_key(home.full_address(part)) == address_key(address) { return (id, part) }
    }
  }

  none
}

fn is_for(line: Line, home: Home) -> Bool {
  if line.said is :posted(it) {
    key = address_key("{it.address} {it.apartment else ""}")
    if home.parts().any(part => address_key(home.full_address(part)) == key) { return true }
  }

  home.listings.any((_, it) => are_same(it.reference else "", line.reference))
}

// What the forms refuse, but a backup or an older saved register can hold. Only the editor can tell
// which entry is the wrong one, so these are reported and not put right.
import ./days { Day }
import ./home { Home, HomeId }
import ./listing { Part, Price, is_second_price }
import ./places { PlaceKey }
import ./register { Register }
import ./stint { is_second_sale }

// A home or an apartment, by the address that it's shown with.
pub data Located { home: HomeId, address: Text }

pub type Conflict =
  | sold_twice(Located, first: Day, again: Day)
  | priced_twice(Located, day: Day, first: Price, again: Price)
  | entered_twice(Located, Located)

pub fn conflicts_in(register: Register) -> List<Conflict> {
  var found = List<Conflict>(), first_at = Map<PlaceKey, Located>()
  for _, home in register.homes {
    if sold_twice(home) is some(conflict) { found.push(conflict) }
    if priced_twice(home) is some(conflict) { found.push(conflict) }
    for part in home.parts() {
      located = locate(home, part)
      first = first_at.get_or_insert(home.place_key(part), located)
      if first.home != home.id { found.push(:entered_twice(first, located)) }
    }
  }

  found
}

fn locate(home: Home, part: Part) -> Located {
  Located { home: home.id, address: home.full_address(part) }
}

// If there are several, the next is found once this one has been put right.
fn sold_twice(home: Home) -> Conflict? {
  for _, later in home.listings {
    again = later.sale_day() else continue
    for _, first in home.listings {
      if first.sale_day() is some(day) and is_second_sale(later, first) {
        return :sold_twice(locate(home, later.part), day, again)
      }
    }
  }

  none
}

fn priced_twice(home: Home) -> Conflict? {
  for _, one in home.listings {
    first = one.sale() else continue
    for _, other in home.listings {
      if other.sale() is some(again) and is_second_price(one, other) {
        return :priced_twice(locate(home, one.part), first.day, first.price, again.price)
      }
    }
  }

  none
}

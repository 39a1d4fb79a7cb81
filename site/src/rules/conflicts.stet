// What the forms refuse, but a backup or a saved register can hold. Only the editor can tell
// which entry is the wrong one, so these are reported and not put right.
import ./days { Day }
import ./home { Home }
import ./listing { Price, is_second_price }
import ./places { Place, PlaceKey }
import ./register { Register }
import ./stint { is_second_sale }

pub type Conflict =
  | sold_twice(Place, first: Day, again: Day)
  | priced_twice(Place, day: Day, first: Price, again: Price)
  | entered_twice(Place, Place)

pub fn conflicts_in(register: Register) -> List<Conflict> {
  var found = List<Conflict>(), first_at = Map<PlaceKey, Place>()
  for _, home in register.homes {
    if sold_twice(home) is some(conflict) { found.push(conflict) }
    if priced_twice(home) is some(conflict) { found.push(conflict) }
    for part in home.parts() {
      place = home.place(part)
      first = first_at.get_or_insert(home.place_key(part), place)
      if first.home != home.id { found.push(:entered_twice(first, place)) }
    }
  }

  found
}

// If there are several, the next is found once this one has been put right.
fn sold_twice(home: Home) -> Conflict? {
  for _, later in home.listings {
    again = later.sale_day() else continue
    for _, first in home.listings {
      if first.sale_day() is some(day) and is_second_sale(later, first) {
        return :sold_twice(home.place(later.part), day, again)
      }
    }
  }

  none
}

fn priced_twice(home: Home) -> Conflict? {
  for _, one in home.listings {
    first = one.sale() else continue
    for _, other in home.listings {
      if other.sale() is some(again) and is_second_price(one, other) {
        return :priced_twice(home.place(one.part), first.day, first.price, again.price)
      }
    }
  }

  none
}

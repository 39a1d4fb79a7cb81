// Tries every pair of places by each way into the register. Which of them are one place is written
// out here, so that no mistake in the page's own comparison is shared.
import ../rules/conflicts { conflicts_in }
import ../rules/names { Name, address_key }
import ../rules/places { PlaceName }
import ../rules/register { Register }
import ./files { file_of, held_in, plan_for }

// Each inner list has the spellings of one place.
fn places() -> List<List<PlaceName>> {
  var all: List<List<PlaceName>> = [
    [PlaceName("1 King St", apartment: "E"), PlaceName("1 King Street", apartment: "east")],
    [PlaceName("1 King St East"), PlaceName("1 King Street, E.")],
    [PlaceName("1 King St", apartment: "West 2"), PlaceName("1 King St.", apartment: "W. 2")],
    [PlaceName("1 King St West", apartment: "2"), PlaceName("1 King St W 2")],
    [PlaceName("1 King St", apartment: "S Apt 2"), PlaceName("1 King St", apartment: "South #2")],
    [PlaceName("1 King St South", apartment: "Apt 2"), PlaceName("1 King St S #2")],
    [PlaceName("4 King St N", apartment: "E")],
    [PlaceName("4 King St", apartment: "N.E.")],
  ]

  points: List<Name> = ["North", "NW", "se", "Southwest", "North–East", "NNE", "west-southwest"]
  for name in points {
    all.extend([[PlaceName("2 King St", apartment: name)], [PlaceName("2 King St {name}")]])
  }

  others: List<Name> = ["Apt E", "E2", "E-1", "Eastside", "New wing", "Flat North", "NS"]
  for name in others {
    all.push([PlaceName("3 King St", apartment: name), PlaceName("3 King St {name}")])
  }

  all
}

data Pair { first: PlaceName, second: PlaceName, are_one: Bool }

fn each_pair() -> Pair {
  all = places()
  (one, other) = (each(0..all.size), each(0..all.size))
  (first, second) = (all[one][each(0..all[one].size)], all[other][each(0..all[other].size)])
  Pair { first, second, are_one: one == other }
}

fn import_into(register: Register, rows: [Str]) -> Register {
  plan = plan_for(register, file_of(rows))
  expect held_in(plan).is_empty()
  plan.register
}

// Its neighborhood is named for its reference.
fn posting(reference: Str, place: PlaceName) -> Text {
  "{reference},2027-02-01,posted,300k,\"{place.address}\",{place.apartment else ""},{reference},Ann"
}

test "two postings share a history just when they're for one place" {
  Pair { first, second, are_one } = each_pair()
  (a, b) = (posting("A", first), posting("B", second))
  register = import_into(Register(), [a, b])
  expect import_into(import_into(Register(), [a]), [b]) == register
  expect import_into(register, [a, b]) == register and conflicts_in(register).is_empty()

  homes = register.homes.values()
  expect homes.sum(home => home.parts().count(it => home.listings_of(it).size == 2)) == Int(are_one)
  for home in homes {
    expect home.listings.values()[0].reference == home.neighborhood
  }
}

fn type_in(edit register: Register, place: PlaceName) {
  apartment = place.apartment else {
    _ = register.put_home(none, place.address, "Harbor")
    return
  }

  known =
    register.homes.values().first_where(it => address_key(it.address) == address_key(place.address))
  house = known?.id else register.put_home(none, place.address, "Harbor")
  _ = register.put_apartment(house, none, apartment)
}

test "the forms refuse a second place just when it's the first again" {
  Pair { first, second, are_one } = each_pair()
  var register = Register()
  type_in(edit register, first)
  if are_one {
    expect type_in(edit register, second) fails _
  } else {
    expect type_in(edit register, second) succeeds
  }
}

test "a house can take a new address unless that makes one of its apartments another home" {
  Pair { first, second, are_one } = each_pair()
  apartment = second.apartment else return
  if first.apartment is not none { return }

  var register = Register()
  type_in(edit register, first)
  house = register.put_home(none, "9 Dock Road", "Harbor")
  _ = register.put_apartment(house, none, apartment)
  if are_one {
    expect register.put_home(house, second.address, "Harbor") fails _
  } else {
    expect register.put_home(house, second.address, "Harbor") succeeds
  }
}

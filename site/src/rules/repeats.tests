import json
import ./builders { posted, withdrawn }
import ./listing { AgentId }
import ./policy { Policy }
import ./register { Register, Terms }
import ./survey

// The whole of 12 Elm Street was withdrawn on day 90, and 14 Elm Street was posted on day 98. The
// same goes for Flats 1 and 2 at 16 Elm Street.
fn backup() -> Text {
  var register = Register()
  agent = register.put_agent(none, "Ann Lee", "")
  homes = [12, 14, 16].map(number => register.put_home(none, "{number} Elm Street", "Old Town"))
  flats =
    [1, 2].map(number => Part.apartment(register.put_apartment(homes[2], none, "Flat {number}")))
  for (home, part, day) in [
    (homes[0], Part.whole, 10),
    (homes[1], Part.whole, 98),
    (homes[2], flats[0], 20),
    (homes[2], flats[1], 98),
  ] {
    id = register.put_listing(home, none, Terms {
      agent,
      part,
      opening: listing.Asking { day, price: 500 },
    })

    if day < 90 { register.record(home, id, withdrawn(90)) }
  }

  json.encode(register)
}

fn on_day_100(saved: Str) -> List<Text> {
  register = json.try_decode<Register>(saved) else panic("it can be read")
  listed = survey.on_site(survey.all_efforts(register, 90, 100), Policy {}, 100)
  listed.map(it => "{it.place.address}: {it.audit.true_days} {it.audit.new.name}").sorted()
}

test "a relisting under a second spelling of an address doesn't earn New" {
  expect on_day_100(backup()) == ["14 Elm Street: 2 deserved", "16 Elm Street, Flat 2: 2 deserved"]
  expect on_day_100(backup().replace("14 Elm Street", each("12 Elm St", "12\u{a0}Elm Street")))
    == ["12 Elm Street: 82 undeserved", "16 Elm Street, Flat 2: 2 deserved"]
}

test "nor does one under a second spelling of an apartment" {
  expect on_day_100(backup().replace("Flat 2", each("flat 1", "Flat. 1")))
    == ["14 Elm Street: 2 deserved", "16 Elm Street, Flat 1: 72 undeserved"]
}

test "two homes that use the same ids keep all their apartments and listings" {
  flat = ApartmentId(1)
  listings = Map.of(
    [Listing { ..posted(10, 500, []), id: ListingId(1), part: :apartment(flat) }],
    it => (it.id, it),
  )
  homes = Map.of(
    [(3, "12 Elm Street", "Cellar"), (4, "12 Elm St", "Attic")],
    ((number, address, name)) => {
      id = HomeId(number)
      (
        id,
        Home {
          id,
          address,
          neighborhood: "Old Town",
          apartments: Map.of([name], it => (flat, it)),
          listings,
        },
      )
    },
  )

  var next_id = 5
  [home] = join_homes(homes, edit next_id).values() else panic("they're joined")
  expect home.listings.values().map(it => home.full_address(it.part))
    == ["12 Elm Street, Cellar", "12 Elm Street, Attic"]
}

test "any register reads back just as it was saved" (register: Register) {
  saved = json.encode(register)
  expect json.try_decode<Register>(saved).map(it => json.encode(it)) == saved
}

test "an apartment that's saved under two of its words is joined, and keeps the first" {
  saved = backup().replace("Flat 1", "Unit 1").replace("Flat 2", each("Apartment 1", "#1"))
  expect on_day_100(saved) == ["14 Elm Street: 2 deserved", "16 Elm Street, Unit 1: 72 undeserved"]
}

test "so is a home, which keeps the first one's neighborhood too" {
  var register = Register()
  _ = register.put_home(none, "12 Elm St #2", "Old Town")
  _ = register.put_home(none, "14 Elm Street", "Harbor")
  saved = json.encode(register).replace("14 Elm Street", "12 Elm Street, Apt 2")
  joined = json.try_decode<Register>(saved) else panic("it can be read")
  expect joined.homes.values().map(it => "{it.address} in {it.neighborhood}")
    == ["12 Elm St #2 in Old Town"]
}

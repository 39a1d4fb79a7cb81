// A place is a whole house or one of its apartments. One that's in the register has a PlaceId, and
// is shown as a Place. One that's written down is a PlaceName, and two of those are the same place
// if they have the same PlaceKey.
import ./home { HomeId }
import ./listing { Part }
import ./names { Name, address_key }

pub data PlaceId { home: HomeId, part: Part }

pub data Place { home: HomeId, part: Part, address: Text, neighborhood: Text }

// Its key is kept with it, since that's slow to work out and an import often needs it.
pub type PlaceName {
  pub readonly address: Name,
  pub readonly apartment: Name?,
  pub readonly key: PlaceKey,
}
  claim if @apartment is none { @key == PlaceKey { address: address_key(@address) } }

pub fn PlaceName.new(address: Name, apartment: Name? = none) -> PlaceName {
  key = if apartment is some(name) { apartment_key(address, name) } else { house_key(address) }
  PlaceName { address, apartment, key }
}

pub fn PlaceName.in_full(self) -> Text {
  if @apartment is some(name) { apartment_address(@address, name) } else { @address }
}

// Just its address, without any apartment.
pub fn PlaceName.house(self) -> PlaceName {
  if @apartment is none { self } else { PlaceName(@address) }
}

// The place itself, and then its house if it's an apartment.
pub fn PlaceName.and_house(self) -> List<PlaceName> {
  if @apartment is none { [copy self] } else { [copy self, @house()] }
}

// An apartment's name is usually read as the end of its address, so that "7 Quay St #2" is Apt 2 of
// 7 Quay Street. It's kept apart if it could be read as the end of the street's name instead.
pub data PlaceKey { address: Text, apartment: Text? = none }

pub fn apartment_address(house: Str, name: Str) -> Text { "{house}, {name}" }

pub fn house_key(address: Str) -> PlaceKey { PlaceKey { address: address_key(address) } }

pub fn apartment_key(house: Str, name: Str) -> PlaceKey {
  if begins_with_compass_point(name) {
    PlaceKey { address: address_key(house), apartment: address_key(name) }
  } else {
    house_key(apartment_address(house, name))
  }
}

const compass_points: List<Text> = [
  "n", "nne", "ne", "ene", "e", "ese", "se", "sse", "s", "ssw", "sw", "wsw", "w", "wnw", "nw",
  "nnw",
]

fn begins_with_compass_point(name: Str) -> Bool {
  key = address_key(name)
  initials = key.cut(' ').0
    .replace("north", "n")
    .replace("south", "s")
    .replace("east", "e")
    .replace("west", "w")
    .replace("-", "")
  compass_points.has(initials)
}

// Tells whether two spellings are of one house or apartment.
import ./names { address_key }

// An apartment's name is usually read as the end of its address, so that "7 Quay St #2" is Apt 2 of
// 7 Quay Street. It's kept apart if it could be read as the end of the street's name instead.
pub data PlaceKey { address: Text, apartment: Text? = none }

pub fn apartment_address(house: Str, name: Str) -> Text { "{house}, {name}" }

pub fn house_key(address: Str) -> PlaceKey { PlaceKey { address: address_key(address) } }

pub fn apartment_key(house: Str, name: Str) -> PlaceKey {
  if begins_with_compass_point(name) {
    PlaceKey { address: address_key(house), apartment: address_key(name) }
  } else {
    house_key(apartment_address(house, name))
  }
}

const compass_points: List<Text> = [
  "n", "nne", "ne", "ene", "e", "ese", "se", "sse", "s", "ssw", "sw", "wsw", "w", "wnw", "nw",
  "nnw",
]

fn begins_with_compass_point(name: Str) -> Bool {
  key = address_key(name)
  initials = key.cut(' ').0
    .replace("north", "n")
    .replace("south", "s")
    .replace("east", "e")
    .replace("west", "w")
    .replace("-", "")
  compass_points.has(initials)
}

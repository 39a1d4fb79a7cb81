// The changes to a register's homes and their apartments.
part of register

// Adds a home, or changes the address of the one that has this id. A neighborhood keeps the
// spelling that other homes give it, so that it's compared as one.
pub fn Register.put_home(edit self, id: HomeId?, address: Name, typed_area: Name) -> HomeId {
  claim if fails { identical(self, old self) } else { @homes[result].address == address }
  claim @keeps_listings_of(old self)

  @refuse_taken(house_key(address), id)
  if id is some(known) and @homes.get(known) is some(home) {
    for _, name in home.apartments { @refuse_taken(apartment_key(address, name), id) }
  }

  var neighborhood = typed_area
  for _, other in @homes {
    if id != other.id and names.are_same(other.neighborhood, typed_area) {
      neighborhood = other.neighborhood
    }
  }

  if id is some(known) {
    edit home = @homes.get(known) else fail Refusal.gone
    (home.address, home.neighborhood) = (address, neighborhood)
    return known
  }

  @add_home(address, neighborhood)
}

pub fn Register.add_home(edit self, address: Name, neighborhood: Name) -> HomeId {
  proved require @is_vacant(PlaceKey { address: address_key(address) }, none)

  added = HomeId(@fresh_id())
  @homes[added] = Home { id: added, address, neighborhood }
  added
}

fn Register.refuse_taken(self, place: PlaceKey, own: HomeId?) {
  claim if succeeds { @is_vacant(place, own) }

  for id, other in @homes {
    if own == id { continue }
    if house_key(other.address) == place { fail Refusal.address_taken(other.address) }
    for _, name in other.apartments {
      if apartment_key(other.address, name) == place {
        fail Refusal.address_taken(apartment_address(other.address, name))
      }
    }
  }
}

pub fn Register.remove_home(edit self, id: HomeId) {
  claim every at: HomeId {
    @homes.get(at) == if at == id { none } else { (old @homes).get(at) }
  }

  @homes.retain((other, _) => other != id)
}

// Adds an apartment to a home, or renames the one that has this id.
pub fn Register.put_apartment(
  edit self,
  home_id: HomeId,
  id: ApartmentId?,
  name: Name,
) -> ApartmentId {
  claim if fails { identical(self, old self) } else { @homes[home_id].apartments[result] == name }
  claim @keeps_listings_of(old self)

  home = @homes.get(home_id) else fail Refusal.gone
  if id is some(known) and not home.apartments.has(known) { fail Refusal.gone }
  refuse_taken_name(home, id, name)
  @refuse_taken(apartment_key(home.address, name), home_id)
  known = id else return @add_apartment(home_id, name)
  @homes[home_id].apartments[known] = name
  known
}

pub fn Register.add_apartment(edit self, home_id: HomeId, name: Name) -> ApartmentId {
  proved require @homes.get(home_id) is some(it)
    and is_unused_name(it, none, name)
    and @is_vacant(apartment_key(it.address, name), home_id)
  claim has_grown(self, old self)

  added = ApartmentId(@fresh_id())
  @homes[home_id].apartments[added] = name
  added
}

pub fn refuse_taken_name(home: Home, own: ApartmentId?, name: Name) {
  claim if succeeds { is_unused_name(home, own, name) }

  for other, taken in home.apartments {
    if own != other and address_key(taken) == address_key(name) { fail Refusal.name_taken(taken) }
  }
}

pub fn Register.remove_apartment(edit self, home_id: HomeId, id: ApartmentId) {
  claim @keeps_listings_of(old self)
  claim if succeeds {
    every part: Part {
      @homes[home_id].has_part(part)
        == ((old @homes)[home_id].has_part(part) and part != :apartment(id))
    }
  }

  edit home = @homes.get(home_id) else fail Refusal.gone
  if home.listings.any((_, it) => it.part == :apartment(id)) {
    fail Refusal.has_listings(home.part_name(:apartment(id)))
  }

  home.apartments.retain((other, _) => other != id)
}

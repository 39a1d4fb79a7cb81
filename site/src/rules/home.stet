// A building, the apartments that it's divided into if there are any, and all their listings.
import ./days { Day }
import ./effort { Effort }
import ./listing { ApartmentId, Listing, ListingId, Part }
import ./names { Name }
import ./places { Place, PlaceKey, apartment_address, apartment_key, house_key }

pub type HomeId = distinct Int

pub data Home {
  key id: HomeId,
  address: Name,
  neighborhood: Name,
  apartments: Map<ApartmentId, Name> = Map(),
  listings: Map<ListingId, Listing> = Map(),
}

pub fn Home.has_part(self, part: Part) -> Bool {
  match part {
    :whole => true
    :apartment(id) => @apartments.has(id)
  }
}

pub fn Home.parts(self) -> List<Part> {
  claim every part: Part { result.has(part) == @has_part(part) }
  claim result.all_distinct(part => part)

  [Part.whole] + @apartments.keys().map(id => Part.apartment(id))
}

pub fn Home.part_name(self, part: Part) -> Text {
  match part {
    :whole => "The whole house"
    :apartment(id) => @apartments.get(id) else "An apartment"
  }
}

// Such as "12 Elm Street" or "12 Elm Street, Garden flat".
pub fn Home.full_address(self, part: Part) -> Text {
  if part == :whole { @address } else { apartment_address(@address, @part_name(part)) }
}

pub fn Home.place(self, part: Part) -> Place {
  Place { home: @id, part, address: @full_address(part), neighborhood: @neighborhood }
}

pub fn Home.place_key(self, part: Part) -> PlaceKey {
  if part == :whole { house_key(@address) } else { apartment_key(@address, @part_name(part)) }
}

pub fn Home.listings_of(self, part: Part) -> List<Listing> {
  @listings.values().filter(it => it.part == part).sorted_by(it => it.posted())
}

pub fn Home.efforts(self, part: Part, gap: Size, today: Day) -> List<Effort> {
  effort.efforts_of(@listings.values(), part, gap, today)
}

// Joins the homes and apartments that a saved register holds twice, keeping all their listings.
import ./home { Home, HomeId }
import ./listing { ApartmentId, Listing, ListingId, Part }
import ./names { Name, address_key }

spec fn has_ids_below(home: Home, next_id: Int) -> Bool {
  (every id, _ in home.apartments { Int(id) < next_id }) and every id, it in home.listings {
    it.id == id and Int(id) < next_id and home.has_part(it.part)
  }
}

spec fn names_differ(apartments: Map<ApartmentId, Name>) -> Bool {
  every a, one in apartments {
    every b, other in apartments { a == b or address_key(one) != address_key(other) }
  }
}

// Whether this home has a listing with the same agent, prices, dates and reference.
spec fn has_like(home: Home, listing: Listing) -> Bool {
  any _, it in home.listings {
    it.agent == listing.agent
      and it.opening == listing.opening
      and it.changes == listing.changes
      and it.offers == listing.offers
      and it.ending == listing.ending
      and it.later_sale == listing.later_sale
      and it.reference == listing.reference
  }
}

spec fn has_all(kept: Home, home: Home) -> Bool {
  every _, listing in home.listings { has_like(kept, listing) }
}

// The first spelling of an address is kept, with its id and its neighborhood. An apartment or a
// listing gets a new id only if its own is taken.
pub fn join_homes(homes: Map<HomeId, Home>, edit next_id: Int) -> Map<HomeId, Home> {
  proved require every _, home in homes { has_ids_below(home, next_id) }
  claim next_id >= old next_id
  claim every id, home in result {
    home.id == id
      and homes.has(id)
      and has_ids_below(home, next_id)
      and names_differ(home.apartments)
  }

  claim every a, one in result {
    every b, other in result {
      a == b or address_key(one.address) != address_key(other.address)
    }
  }

  claim every _, kept in result {
    every _, listing in kept.listings {
      any _, home in homes { has_like(home, listing) }
    }
  }

  // No listing is lost, or moved to another address.
  claim every _, home in homes {
    if address_key(home.address) returns address {
      any _, kept in result { address_key(kept.address) == address and has_all(kept, home) }
    }
  }

  var joined = Map<HomeId, Home>(), first_at = Map<Text, HomeId>()
  for own_id, home in homes {
    invariant next_id >= old next_id
    invariant every id, it in joined {
      it.id == id
        and homes.has(id)
        and not _rest.has(id)
        and has_ids_below(it, next_id)
        and names_differ(it.apartments)
        and first_at.get(address_key(it.address)) == id
    }

    invariant every address, id in first_at {
      joined.get(id) is some(it) and address_key(it.address) == address
    }

    invariant every _, kept in joined {
      every _, listing in kept.listings {
        any _, it in homes { has_like(it, listing) }
      }
    }

    invariant every done, it in homes {
      _rest.has(done)
        or (first_at.get(address_key(it.address)) is some(id)
          and joined.get(id) is some(kept)
          and has_all(kept, it))
    }

    id = first_at.get_or_insert(address_key(home.address), own_id)
    edit kept =
      joined.get_or_insert(id, Home { id, address: home.address, neighborhood: home.neighborhood })
    absorb(edit kept, home, edit next_id)
  }

  joined
}

fn absorb(edit kept: Home, other: Home, edit next_id: Int) {
  proved require has_ids_below(kept, next_id)
    and has_ids_below(other, next_id)
    and names_differ(kept.apartments)
  claim has_ids_below(kept, next_id) and names_differ(kept.apartments) and next_id >= old next_id
  claim kept.id == old kept.id and kept.address == old kept.address
  claim every id, it in kept.listings { (old kept.listings).get(id) == it or has_like(other, it) }
  claim every listing: Listing {
    if has_like(old kept, listing) { has_like(kept, listing) }
  }

  claim has_all(kept, other)

  var parts = Map<Part, Part>()
  parts[:whole] = :whole
  for own, name in other.apartments {
    invariant has_ids_below(kept, next_id)
      and names_differ(kept.apartments)
      and next_id >= old next_id
    invariant every _, part in parts { kept.has_part(part) }

    if named(kept.apartments, name) is some(id) {
      parts[:apartment(own)] = :apartment(id)
    } else {
      id = ApartmentId(free_id(Int(own), n => kept.apartments.has(ApartmentId(n))))
      next_id = max(next_id, Int(id) + 1)
      kept.apartments[id] = name
      parts[:apartment(own)] = :apartment(id)
    }
  }

  for own, listing in other.listings {
    invariant has_ids_below(kept, next_id) and next_id >= old next_id
    invariant every id, it in old kept.listings { kept.listings.get(id) == it }
    invariant every id, it in other.listings { _rest.has(id) or has_like(kept, it) }

    id = ListingId(free_id(Int(own), n => kept.listings.has(ListingId(n))))
    next_id = max(next_id, Int(id) + 1)
    kept.listings[id] = Listing { ..listing, id, part: parts[listing.part] }
  }
}

fn named(apartments: Map<ApartmentId, Name>, name: Name) -> ApartmentId? {
  for id, taken in apartments {
    if address_key(taken) == address_key(name) { return id }
  }

  none
}

fn free_id(own: Int, is_taken: pure fn(Int) -> Bool) -> Int {
  if not is_taken(own) { return own }
  var id = 1
  while is_taken(id) { id += 1 }
  id
}

// Finds a listing by its reference, which no two listings share.
import ./home { Home, HomeId }
import ./listing { ListingId }
import ./names { Name, name_key }

// Two homes' listings can have the same id, so it takes both to say which is meant.
pub data Holder { home: HomeId, listing: ListingId }

pub fn key_of(reference: Name?) -> Text? { name_key(try reference) }

pub spec fn are_distinct(homes: Map<HomeId, Home>) -> Bool {
  every a, home in homes {
    every b, other_home in homes {
      every i, one in home.listings {
        every j, other in other_home.listings {
          (a == b and i == j)
            or key_of(one.reference) is none
            or key_of(one.reference) != key_of(other.reference)
        }
      }
    }
  }
}

// Whether each listing that has a reference is found under its key.
pub spec fn are_indexed(homes: Map<HomeId, Home>, holders: Map<Text, Holder>) -> Bool {
  every at, home in homes {
    every id, it in home.listings {
      if key_of(it.reference) is some(key) { holders.get(key) == Holder { home: at, listing: id } }
    }
  }
}

// Whether each key leads to a listing that has that reference.
pub spec fn are_held(homes: Map<HomeId, Home>, holders: Map<Text, Holder>) -> Bool {
  every key, holder in holders {
    homes.get(holder.home) is some(home)
      and home.listings.get(holder.listing) is some(it)
      and key_of(it.reference) == key
  }
}

// The listing that has each reference, by its key. It's none if two share one.
pub fn index(homes: Map<HomeId, Home>) -> Map<Text, Holder>? {
  claim if result is some(holders) { are_indexed(homes, holders) and are_distinct(homes) }
  claim if result is some(holders) { are_held(homes, holders) }
  claim if are_distinct(homes) { result is not none }

  var holders = Map<Text, Holder>()
  for at, home in homes {
    invariant are_held(homes, holders)
    invariant every _, holder in holders { not _rest.has(holder.home) }
    invariant every done, other in homes {
      _rest.has(done) or every id, it in other.listings {
        if key_of(it.reference) is some(key) {
          holders.get(key) == Holder { home: done, listing: id }
        }
      }
    }

    spec earlier = holders
    for id, it in home.listings {
      invariant are_held(homes, holders)
      invariant every key, holder in earlier { holders.get(key) == holder }
      invariant every done, other in home.listings {
        _rest.has(done)
          or if key_of(other.reference) is some(key) {
            holders.get(key) == Holder { home: at, listing: done }
          }
      }

      invariant every key, holder in holders {
        earlier.get(key) == holder or (holder.home == at and not _rest.has(holder.listing))
      }

      key = key_of(it.reference) else continue
      if holders.has(key) { return none }
      holders[key] = Holder { home: at, listing: id }
    }
  }

  holders
}

// Finds a listing by its reference, which no two listings share.
import ./home { Home, HomeId }
import ./listing { Listing, ListingId }
import ./names { name_key }

// Two homes' listings can have the same id, so it takes both to say which is meant.
pub data Holder { home: HomeId, listing: ListingId }

pub fn key_of(listing: Listing) -> Text? { name_key(try listing.reference) }

pub spec fn are_distinct(homes: Map<HomeId, Home>) -> Bool {
  every a, home in homes {
    every b, other_home in homes {
      every i, one in home.listings {
        every j, other in other_home.listings {
          (a == b and i == j) or key_of(one) is none or key_of(one) != key_of(other)
        }
      }
    }
  }
}

// Whether each listing that has a reference is found under its key.
pub spec fn are_indexed(homes: Map<HomeId, Home>, holders: Map<Text, Holder>) -> Bool {
  every at, home in homes {
    every id, it in home.listings {
      if key_of(it) is some(key) { holders.get(key) == Holder { home: at, listing: id } }
    }
  }
}

// The listing that has each reference, by its key. It's none if two share one.
pub fn index(homes: Map<HomeId, Home>) -> Map<Text, Holder>? {
  claim if result is some(holders) { are_indexed(homes, holders) and are_distinct(homes) }

  var holders = Map<Text, Holder>()
  for at, home in homes {
    for id, it in home.listings {
      key = key_of(it) else continue
      if holders.has(key) { return none }
      holders[key] = Holder { home: at, listing: id }
    }
  }

  holders
}

// The terms that the claims about a register's changes are stated in. None of this runs.
part of register

// Whether each home that `before` had still has just the same listings.
pub spec fn Register.keeps_listings_of(self, before: Register) -> Bool {
  every id, home in before.homes { @homes.get(id)?.listings == home.listings }
}

// Whether no home but `own` is at this place. "2 Orchard Row, Upper flat" can be typed as a home's
// address, so apartments are compared too. Claims spell out `house_key`, since the prover can't
// tell that a call of it returns.
pub spec fn Register.is_vacant(self, place: PlaceKey, own: HomeId?) -> Bool {
  every id, home in @homes {
    own == id
      or (PlaceKey { address: address_key(home.address) } != place
        and every _, name in home.apartments { apartment_key(home.address, name) != place })
  }
}

// Whether no apartment of this home has this name, unless it's the one that has this id.
pub spec fn is_unused_name(home: Home, own: ApartmentId?, name: Name) -> Bool {
  every id, taken in home.apartments { own == id or address_key(taken) != address_key(name) }
}

// Whether no listing has this reference, unless it's the one that has this id.
pub spec fn Register.is_free(self, reference: Name?, home_id: HomeId, own: ListingId?) -> Bool {
  if key_of(reference) is some(wanted) {
    every at, home in @homes {
      every id, it in home.listings {
        (at == home_id and own == id) or key_of(it.reference) != wanted
      }
    }
  }
}

// Whether the two hold the same homes and listings, apart from this one listing.
pub spec fn Register.differs_only_in(
  self,
  before: Register,
  home_id: HomeId,
  id: ListingId,
) -> Bool {
  every at: HomeId {
    @homes.has(at) == before.homes.has(at) and every other: ListingId {
      (at == home_id and other == id)
        or @homes.get(at)?.listings.get(other) == before.homes.get(at)?.listings.get(other)
    }
  }
}

// Whether every sale on a listing that another sale had ended was already so in `before`, which
// may have been read from a backup.
pub spec fn Register.adds_no_second_sale(self, before: Register, home_id: HomeId) -> Bool {
  if @homes.get(home_id) is some(home) {
    every a, later in home.listings {
      every b, first in home.listings {
        if is_second_sale(later, first) {
          before.homes.get(home_id) is some(was)
            and was.listings.get(a) is some(later_was)
            and was.listings.get(b) is some(first_was)
            and is_second_sale(later_was, first_was)
        }
      }
    }
  }
}

// Whether any two listings that sell one house or apartment on one day agree on the price, unless
// `before` already had just those two sales.
pub spec fn Register.adds_no_second_price(self, before: Register, home_id: HomeId) -> Bool {
  if @homes.get(home_id) is some(home) {
    every a, one in home.listings {
      every b, other in home.listings {
        if one.part == other.part
            and one.sale() is some(own)
            and other.sale() is some(theirs)
            and own.day == theirs.day
            and own.price != theirs.price {
          before.homes.get(home_id) is some(was)
            and was.listings.get(a) is some(one_was)
            and was.listings.get(b) is some(other_was)
            and (one_was.part, one_was.sale()) == (one.part, one.sale())
            and (other_was.part, other_was.sale()) == (other.part, other.sale())
        }
      }
    }
  }
}

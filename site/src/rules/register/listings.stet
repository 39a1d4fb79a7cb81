// The changes to a register's listings and their events.
part of register

// What's known of a listing when it's posted.
pub data Terms { agent: AgentId, part: Part, opening: Asking, reference: Name? = none }

// Adds a listing to a home, or corrects the terms of the one that has this id.
pub fn Register.put_listing(edit self, home_id: HomeId, id: ListingId?, terms: Terms) -> ListingId {
  claim if fails { identical(self, old self) }
  claim if succeeds {
    @homes[home_id].listings.get(result) is some(it)
      and it.agent == terms.agent
      and it.part == terms.part
      and it.opening == terms.opening
      and it.reference == terms.reference
  }

  claim if succeeds { @differs_only_in(old self, home_id, result) }
  claim @adds_no_second_sale(old self, home_id)
  claim @adds_no_second_price(old self, home_id)

  // A new listing is never refused for the history before it, and never takes another's place.
  claim if id is none {
    succeeds
      == ((old @agents).has(terms.agent)
        and (old @homes).get(home_id) is some(home)
        and home.has_part(terms.part)
        and (old self).is_free(terms.reference, home_id, none))
  }

  claim if id is none and succeeds { not (old @homes)[home_id].listings.has(result) }

  // A correction keeps all that has happened to the listing.
  claim if id is some(known) and succeeds {
    (was, now) = ((old @homes)[home_id].listings[known], @homes[home_id].listings[known])
    result == known
      and now.changes == was.changes
      and now.offers == was.offers
      and now.ending == was.ending
      and now.later_sale == was.later_sale
  }

  @refuse_taken_reference(terms.reference, home_id, id)
  known = id else return @add_listing(home_id, terms)
  Terms { agent, part, opening, reference } = terms
  @store(home_id, Listing { ..@listing(home_id, known), agent, part, opening, reference })
  known
}

pub fn Register.add_listing(edit self, home_id: HomeId, terms: Terms) -> ListingId {
  proved require @is_free(terms.reference, home_id, none)
  claim succeeds
    == ((old @agents).has(terms.agent)
      and (old @homes).get(home_id) is some(home)
      and home.has_part(terms.part))
  claim if fails {
    identical(self, old self)
  } else {
    not (old @homes)[home_id].listings.has(result)
      and @homes[home_id].listings[result].reference == terms.reference
      and @differs_only_in(old self, home_id, result)
  }

  Terms { agent, part, opening, reference } = terms
  added = ListingId(@next_id)
  @store(home_id, Listing { id: added, agent, part, opening, reference })
  added
}

pub fn Register.add_reference(edit self, home_id: HomeId, id: ListingId, reference: Name) {
  proved require @is_free(reference, home_id, id)
  claim if fails {
    identical(self, old self)
  } else {
    @homes[home_id].listings[id].reference == reference
  }

  claim @differs_only_in(old self, home_id, id)
  claim if (old @homes).get(home_id)?.listings.get(id)?.reference is none {
    has_grown(self, old self)
  }

  @store(home_id, Listing { ..@listing(home_id, id), reference })
}

fn Register.refuse_taken_reference(self, reference: Name?, home_id: HomeId, own: ListingId?) {
  claim succeeds == @is_free(reference, home_id, own)

  wanted = key_of(reference) else return
  for at, home in @homes {
    for id, it in home.listings {
      if at == home_id and own == id { continue }
      if key_of(it.reference) == wanted and it.reference is some(taken) {
        fail Refusal.reference_taken(taken, home.full_address(it.part))
      }
    }
  }
}

pub fn Register.remove_listing(edit self, home_id: HomeId, id: ListingId) {
  claim if succeeds { not @homes[home_id].listings.has(id) }
  claim @differs_only_in(old self, home_id, id)

  edit home = @homes.get(home_id) else fail Refusal.gone
  home.listings.retain((other, _) => other != id)
}

pub fn Register.record(edit self, home_id: HomeId, id: ListingId, event: Event) {
  claim if fails { identical(self, old self) }
  claim @differs_only_in(old self, home_id, id)
  claim @adds_no_second_sale(old self, home_id)
  claim @adds_no_second_price(old self, home_id)
  claim if succeeds {
    @homes[home_id].listings[id].is_after(event, (old @homes)[home_id].listings[id])
  }

  var changed = @listing(home_id, id)
  if event is :end(ending) and not changed.can_end_with(ending) { fail Refusal.already_ended }
  if event is :price(asking) and changed.asking_on(asking.day).price == asking.price {
    fail Refusal.same_price
  }

  changed.record(event)
  prove changed.is_after(event, @homes[home_id].listings[id])
  @store(home_id, changed)
}

pub fn Register.erase(edit self, home_id: HomeId, id: ListingId, event: Event) {
  claim @differs_only_in(old self, home_id, id)
  claim @adds_no_second_sale(old self, home_id)
  claim @adds_no_second_price(old self, home_id)

  // Of a withdrawal and its sale, removing one leaves the other.
  claim if succeeds and event is :end(ending) {
    (was, now) = ((old @homes)[home_id].listings[id], @homes[home_id].listings[id])
    if was.later_sale is not none {
      if ending.sold_for is none { now.sale() == was.later_sale } else { now.ending == was.ending }
    }
  }

  var changed = @listing(home_id, id)
  changed.erase(event)
  @store(home_id, changed)
}

fn Register.listing(self, home_id: HomeId, id: ListingId) -> Listing {
  claim if succeeds { @is_free(result.reference, home_id, result.id) }

  @homes.get(home_id)?.listings.get(id) else fail Refusal.gone
}

fn Register.store(edit self, home_id: HomeId, listing: Listing) {
  proved require @is_free(listing.reference, home_id, listing.id)
  claim if fails {
    identical(self, old self)
  } else {
    identical(@homes[home_id].listings[listing.id], listing)
  }

  claim @differs_only_in(old self, home_id, listing.id)
  claim @adds_no_second_sale(old self, home_id)
  claim @adds_no_second_price(old self, home_id)

  home = @homes.get(home_id) else fail Refusal.gone
  if not @agents.has(listing.agent) or not home.has_part(listing.part) { fail Refusal.gone }
  if listing.flaw() is some(flaw) { fail Refusal.flawed(flaw) }
  refuse_second_sale(listing, home)
  refuse_second_price(listing, home)
  @next_id = max(@next_id, Int(listing.id) + 1)
  @homes[home_id].listings[listing.id] = listing
}

// A second sale, on a listing that was left up, would end the next owner's effort. A pair that came
// in a backup is let through, so that its listings can still be put right.
fn refuse_second_sale(listing: Listing, home: Home) {
  was: read Listing? = home.listings.get(listing.id)
  for id, other in home.listings {
    if id == listing.id { continue }
    if is_second_sale(listing, other) and not (was is some(it) and is_second_sale(it, other)) {
      fail if listing.later_sale is none {
        Refusal.second_sale_while_up
      } else {
        Refusal.second_sale_after_withdrawal
      }
    }

    if is_second_sale(other, listing) and not (was is some(it) and is_second_sale(other, it)) {
      fail Refusal.sold_later
    }
  }
}

// As with a second sale, a pair that came in a backup is let through.
fn refuse_second_price(listing: Listing, home: Home) {
  was: read Listing? = home.listings.get(listing.id)
  if was is some(it) and it.part == listing.part and it.sale() == listing.sale() { return }

  for id, other in home.listings {
    if id != listing.id and other.sale() is some(recorded) and is_second_price(listing, other) {
      fail Refusal.other_price(recorded.price)
    }
  }
}

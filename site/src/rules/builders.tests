// Short ways to write a listing's history in a test, and the day that tests run on.
import ./days { Day }
import ./listing {
  AgentId, ApartmentId, Asking, Ending, Event, FallenOffer, Listing, ListingId, Price,
}

// This is March 1, 2027, when a test's clock starts.
pub const today = 20_878

pub fn posted(day: Day, price: Price, events: [Event]) -> Listing {
  opening = Asking { day, price }
  var made = Listing { id: ListingId(0), agent: AgentId(1), part: :whole, opening }
  for event in events { made.record(event) }
  made
}

pub fn repriced(day: Day, price: Price) -> Event { :price(Asking { day, price }) }

pub fn offered(accepted: Day, fell: Day) -> Event { :offer(FallenOffer { accepted, fell }) }

pub fn withdrawn(day: Day) -> Event { :end(Ending { day }) }

pub fn sold(day: Day, price: Price = 450) -> Event { :end(Ending { day, sold_for: price }) }

pub fn in_apartment(number: Int, whole: Listing) -> Listing {
  Listing { ..whole, part: :apartment(ApartmentId(number)) }
}

// What a file's "posted" rows say, which its other rows are matched against.
import ../rules/names { Name, name_key }
import ../rules/places { PlaceKey, PlaceName }
import ./directory { Directory }
import ./rows { Row }

// A posting of a place, or of one of its apartments.
data Mention { row: Int, address: Text }

pub type Postings {
  // Whether any posting of each reference gives an address, by the reference's key.
  references: Map<Text, Bool> = Map(),
  mentions: Map<PlaceKey, List<Mention>> = Map(),
  // The earliest that's given for each place.
  neighborhoods: Map<PlaceKey, Name> = Map(),
  // The numbers of the rows that are on record by now.
  taken: Set<Int> = Set(),
}

pub fn Postings.new(rows: [Row]) -> Postings {
  var postings = Postings {}
  for row in rows {
    if row.kind == :posted { postings.add(row) }
  }

  postings
}

fn Postings.add(edit self, row: Row) {
  if row.reference() is some(reference) {
    edit has_address = @references.get_or_insert(name_key(reference), false)
    if row.place() is not none { has_address = true }
  }

  if row.place() is some(place) {
    for it in place.and_house() {
      @mentions.get_or_insert(it.key, []).push(Mention { row: row.number, address: it.in_full() })
    }
  }

  if row.as_written()?.fact is some(:posted(posting)) and posting.neighborhood is some(name) {
    for it in posting.place.and_house() { _ = @neighborhoods.get_or_insert(it.key, name) }
  }
}

// From then on, it's the register that says where this posting is. If its apartment turned out to
// be a home of its own, the building that it gave is no place at all.
pub fn Postings.mark_taken(edit self, row: Row) { @taken.add(row.number) }

pub fn Postings.has(self, reference: Name) -> Bool { @references.has(name_key(reference)) }

pub fn Postings.has_address_for(self, reference: Name) -> Bool {
  @references.get(name_key(reference)) == true
}

// The neighborhood for a new home at this place.
pub fn Postings.neighborhood(self, place: PlaceName) -> Name? {
  @neighborhoods.get(place.house().key) else @neighborhoods.get(place.key)
}

pub data Known { key: PlaceKey, address: Text }

// The place that a later event's row names: the one that it spells if that's known, and otherwise
// its building. A place is known if it's on record, or in a posting that hasn't been taken.
pub fn Postings.place_named(self, row: Row, directory: Directory) -> Known? {
  for it in (try row.place()).and_house() {
    address = directory.address_at(it.key) else @awaited_address(it.key) else continue
    return Known { key: it.key, address }
  }

  none
}

fn Postings.awaited_address(self, place: PlaceKey) -> Text? {
  (try @mentions.get(place)).last_where(it => not @taken.has(it.row))?.address
}

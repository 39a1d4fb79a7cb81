// What each row of a file says, read as the forms read what's typed.
import time
import ../forms/entries { Mistake, parse_price, read_day, read_name, read_price }
import ../rules/days { Day }
import ../rules/listing { Asking, Ending, Event, FallenOffer, Price }
import ../rules/names { Name }
import ../rules/places { PlaceName }
import ../words/format { dollars }
import ./sheet { Cells, Sheet }

// They're in the order in which one day's rows are taken. A sale comes before a withdrawal, since
// a site takes a listing down when it sells.
pub table Kind | word: Str {
  posted       | "posted"
  price        | "price"
  fell_through | "fell through"
  sold         | "sold"
  withdrawn    | "withdrawn"
}

pub data Posting { place: PlaceName, neighborhood: Name?, agent: Name, opening: Asking }

// A later event needn't give a place. If it does, that's checked against its listing's.
pub type Fact = posted(Posting) | later(Event, place: PlaceName?)

pub fn Fact.price(self) -> Price? {
  match self {
    :posted(posting) => posting.opening.price
    :later(event, _) => price_of(event)
  }
}

pub fn price_of(event: Event) -> Price? {
  match event {
    :price(asking) => asking.price
    :offer(_) => none
    :end(ending) => ending.sold_for
  }
}

pub data Entry { reference: Name, day: Day, fact: Fact }

// A row that can't go in may still say enough to tell which home has to be held back.
pub data Fault {
  reason: Text,
  reference: Name?,
  likely_place: PlaceName?,
  // What the row says if a price that's too low is taken at its word. Never record it, since its
  // cells may have moved.
  as_written: Entry? = none,
}

pub type Reading = sound(Entry) | faulty(Fault)

pub type Row { pub readonly number: Int, pub readonly kind: Kind?, pub readonly reading: Reading }
  claim if @reading is :sound(entry) and entry.fact.price() is some(price) { price >= least_price }

// Whether it's known to be for an event that comes after a posting.
pub fn Row.is_later(self) -> Bool { @kind is some(kind) and kind != :posted }

pub fn Row.reference(self) -> read Name? {
  match @reading {
    :sound(entry) => entry.reference
    :faulty(fault) => fault.reference
  }
}

// The place to go by in finding which home the row is for.
pub fn Row.place(self) -> read PlaceName? {
  match @reading {
    :sound(entry) => match entry.fact {
      :posted(posting) => posting.place
      :later(_, place) => place
    }
    :faulty(fault) => fault.likely_place
  }
}

// What the row says, whether or not it can go in. Even a faulty one may be on record already.
pub fn Row.as_written(self) -> read Entry? {
  match @reading {
    :sound(entry) => entry
    :faulty(fault) => fault.as_written
  }
}

// The rows in the order that they're taken. Postings go first, so that an event which is dated
// before its posting is refused for that, and not for having no listing.
pub fn rows_of(sheet: Sheet, today: Day) -> List<Row> {
  rows = sheet.numbers().map(number => read_row(number, sheet.row(number), today))
  rows.sorted_by(
    row => (row.kind != :posted, row.as_written()?.day else 0, Int(row.kind else :posted))
  )
}

fn read_row(number: Int, cells: Cells, today: Day) -> Row {
  word = names.name_key(cells.get(:event))
  kind = Kind.all.first_where(it => it.word == word)
  if split_price_fault(cells, kind, today) is some(fault) {
    return Row { number, kind, reading: :faulty(fault) }
  }

  reading = Reading.sound(read_entry(cells, kind, today)) catch mistake {
    Reading.faulty(fault_in(cells, mistake.message))
  }

  Row { number, kind, reading }
}

fn fault_in(cells: Cells, reason: Str) -> Fault {
  Fault { reason, reference: names.tidy(cells.get(:reference)), likely_place: read_place(cells) }
}

fn read_place(cells: Cells) -> PlaceName? {
  address = try names.tidy(cells.get(:address))
  PlaceName(address, apartment: names.tidy(cells.get(:apartment)))
}

fn read_entry(cells: Cells, kind: Kind?, today: Day) -> Entry {
  reference = read_name(cells.get(:reference), "the listing's reference")
  known = kind else fail Mistake {
    message: "Enter one of these events: {Kind.all.map(it => it.word).join(", ")}.",
  }

  day = read_date(cells.get(:date), "the date", today)
  event: Event = match known {
    :posted => return Entry { reference, day, fact: :posted(read_posting(cells, day)) }
    :price => :price(Asking { day, price: read_price(cells.get(:price)) })
    :fell_through => :offer(FallenOffer {
      accepted: read_date(cells.get(:accepted), "the day the offer was accepted", today),
      fell: day,
    })
    :sold => :end(Ending { day, sold_for: read_price(cells.get(:price)) })
    :withdrawn => :end(Ending { day })
  }

  Entry { reference, day, fact: :later(event, read_place(cells)) }
}

fn read_posting(cells: Cells, day: Day) -> Posting {
  Posting {
    place: read_place(cells) else fail Mistake { message: "Enter the address." },
    neighborhood: names.tidy(cells.get(:neighborhood)),
    agent: read_name(cells.get(:agent), "the agent's name"),
    opening: Asking { day, price: read_price(cells.get(:price)) },
  }
}

fn read_date(cell: Str, what: Str, today: Day) -> Day {
  date = time.Date.parse(cell) else fail Mistake { message: "Enter {what} in the form 2027-01-15." }
  read_day(date, what, today)
}

// A price with bare commas is split into several cells, and the first is always less than this.
pub const least_price = 1000

// A price that's so low is taken to have been split. That moves the cells after it, so it's the
// likelier cause of any other mistake in the row, and a posting's place is found further along.
fn split_price_fault(cells: Cells, kind: Kind?, today: Day) -> Fault? {
  if kind is some(:fell_through | :withdrawn) { return none }
  price = try parse_price(cells.get(:price))
  if price >= least_price { return none }

  reason = "The price was read as {dollars(price)}, which is below {dollars(least_price)}. Put quotation marks round a price that has commas."
  var fault = fault_in(cells, reason)
  fault.as_written = some(read_entry(cells, kind, today)) catch _ { none }
  if kind == :posted { fault.likely_place = read_place(without_price_pieces(cells)) }
  fault
}

// Takes out the groups of three digits that follow the price, so that the later cells move back.
fn without_price_pieces(take cells: Cells) -> Cells {
  next = cells.positions[:price] + 1
  rest = cells.texts[next..]
  pieces = rest.find_where(it => it.size != 3 or it.parse_digits(10) is none) else rest.size
  cells.texts.remove_range(next, next + pieces)
  cells
}

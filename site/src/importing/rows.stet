// What each row of a file says, read as the forms read what's typed.
import time
import unicode
import ../forms/entries { Mistake, parse_price, read_day, read_name, read_price }
import ../rules/days { Day }
import ../rules/listing { Asking, Ending, Event, FallenOffer, Price }
import ../rules/names { Name, address_key }
import ../rules/places { PlaceKey, apartment_address, apartment_key, house_key }
import ../words/format { dollars }
import ./sheet { Column, Sheet }

// They're in the order in which one day's rows are taken. A sale comes before a withdrawal, since
// a site takes a listing down when it sells.
pub table Kind | word: Str {
  posted       | "posted"
  price        | "price"
  fell_through | "fell through"
  sold         | "sold"
  withdrawn    | "withdrawn"
}

// A home or an apartment, as a row spells it. Its key is slow to work out, and is often needed.
pub type Spelling {
  pub readonly address: Name,
  pub readonly apartment: Name?,
  pub readonly key: PlaceKey,
}
  claim if @apartment is none { @key == PlaceKey { address: address_key(@address) } }

pub fn Spelling.new(address: Name, apartment: Name? = none) -> Spelling {
  key = if apartment is some(name) { apartment_key(address, name) } else { house_key(address) }
  Spelling { address, apartment, key }
}

pub fn Spelling.in_full(self) -> Text {
  if @apartment is some(name) { apartment_address(@address, name) } else { @address }
}

// Just what the Address cell says.
pub fn Spelling.house(self) -> Spelling {
  if @apartment is none { self } else { Spelling(@address) }
}

// The place itself, and then its house if it's an apartment.
pub fn Spelling.and_house(self) -> List<Spelling> {
  if @apartment is none { [copy self] } else { [copy self, @house()] }
}

pub data Posting { place: Spelling, neighborhood: Name?, agent: Name, opening: Asking }

pub type Fact = posted(Posting) | later(Event)

// A price that's split at its comma is always less than this.
pub const least_price = 1000

pub fn low_price_problem(price: Price?) -> Text? {
  known = try price
  if known >= least_price { return none }
  "The price was read as {dollars(known)}, which is below {dollars(least_price)}. Put quotation marks round a price that has commas."
}

pub fn Fact.price(self) -> Price? {
  match self {
    :posted(posting) => posting.opening.price
    :later(:price(asking)) => asking.price
    :later(:offer(_)) => none
    :later(:end(ending)) => ending.sold_for
  }
}

pub data Entry { reference: Name, day: Day, fact: Fact }

pub type Reading = entry(Entry) | mistake(Text)

// Even a row that can't be read may say enough to tell which home it's for.
pub data Row { number: Int, kind: Kind?, reference: Name?, place: Spelling?, reading: Reading }

// Whether it's known to be for an event that comes after a posting.
pub fn Row.is_later(self) -> Bool { @kind is some(kind) and kind != :posted }

pub fn Row.entry(self) -> read Entry? {
  if @reading is :entry(entry) { entry } else { none }
}

// The rows in the order that they're taken. Postings go first, so that an event which is dated
// before its posting is refused for that, and not for having no listing.
pub fn rows_of(sheet: Sheet, today: Day) -> List<Row> {
  rows = sheet.numbers().map(number => read_row(Cells { sheet, number }, today))
  rows.sorted_by(row => (row.kind != :posted, row.entry()?.day else 0, Int(row.kind else :posted)))
}

data Cells { sheet: read Sheet, number: Int, is_price_split: Bool = false }

fn Cells.get(self, column: Column) -> Text {
  unicode.trim(@sheet.cell(@number, column, is_price_split: @is_price_split))
}

fn read_row(cells: Cells, today: Day) -> Row {
  word = names.name_key(cells.get(:event))
  kind = Kind.all.first_where(it => it.word == word)
  has_price = kind is not some(:fell_through | :withdrawn)
  low_price = if has_price { low_price_problem(parse_price(cells.get(:price))) } else { none }

  // A split price moves the cells after it. So it's the likelier cause of any mistake, and a
  // posting's home, which has to be held back, is found further along.
  place = read_place(Cells { ..cells, is_price_split: kind == :posted and low_price is not none })
  reading = Reading.entry(read_entry(cells, kind, today)) catch mistake {
    Reading.mistake(low_price else mistake.message)
  }

  Row { number: cells.number, kind, reference: names.tidy(cells.get(:reference)), place, reading }
}

fn read_place(cells: Cells) -> Spelling? {
  address = try names.tidy(cells.get(:address))
  Spelling(address, apartment: names.tidy(cells.get(:apartment)))
}

fn read_entry(cells: Cells, kind: Kind?, today: Day) -> Entry {
  reference = read_name(cells.get(:reference), "the listing's reference")
  known = kind else fail Mistake {
    message: "Enter one of these events: {Kind.all.map(it => it.word).join(", ")}.",
  }

  day = read_date(cells.get(:date), "the date", today)
  fact: Fact = match known {
    :posted => :posted(Posting {
      place: read_place(cells) else fail Mistake { message: "Enter the address." },
      neighborhood: names.tidy(cells.get(:neighborhood)),
      agent: read_name(cells.get(:agent), "the agent's name"),
      opening: Asking { day, price: read_price(cells.get(:price)) },
    })
    :price => :later(:price(Asking { day, price: read_price(cells.get(:price)) }))
    :fell_through => :later(:offer(FallenOffer {
      accepted: read_date(cells.get(:accepted), "the day the offer was accepted", today),
      fell: day,
    }))
    :sold => :later(:end(Ending { day, sold_for: read_price(cells.get(:price)) }))
    :withdrawn => :later(:end(Ending { day }))
  }

  Entry { reference, day, fact }
}

fn read_date(cell: Str, what: Str, today: Day) -> Day {
  date = time.Date.parse(cell) else fail Mistake { message: "Enter {what} in the form 2027-01-15." }
  read_day(date, what, today)
}

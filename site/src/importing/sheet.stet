// The cells of a file to import, found by the names of their columns.
import csv
import unicode
import ../forms/entries { Mistake }
import ../rules/names

pub table Column | heading: Str   | is_required: Bool {
  reference      | "Reference"    | true
  date           | "Date"         | true
  event          | "Event"        | true
  price          | "Price"        | false
  address        | "Address"      | false
  apartment      | "Apartment"    | false
  neighborhood   | "Neighborhood" | false
  agent          | "Agent"        | false
  accepted       | "Accepted"     | false
}

pub type Sheet {
  headings: List<Text>,
  positions: Map<Column, Size>,
  // The rows that aren't blank, by the numbers that a spreadsheet shows beside them.
  rows: Map<Int, List<Text>>,
}

pub fn Sheet.read(file: Str) -> Sheet {
  // A spreadsheet saves with semicolons where a comma is the decimal mark.
  separator = csv.guess_separator(file.cut('\n').0)
  text =
    csv.repair(file, separator, csv.Leniency { quotes: :allow_stray, trim_around_quotes: true })

  var reader = csv.reader(text, separator)
  headings = if next_row(edit reader) { copy reader.row } else { List<Text>() }
  var sheet = Sheet { headings, positions: positions_in(headings), rows: Map() }
  while next_row(edit reader) {
    cells = copy reader.row
    if sheet.positions.any((_, at) => names.tidy(cells.get(at) else "") is not none) {
      sheet.rows[reader.row_number] = cells
    }
  }

  sheet
}

// Past a quotation mark that isn't closed there's no telling which homes' rows are missing, so the
// whole file is refused.
fn next_row(edit reader: csv.Reader) -> Bool {
  reader.next() catch error {
    fail Mistake { message: "Line {error.line} isn't CSV: {error.kind.message()}." }
  }
}

fn positions_in(headings: [Text]) -> Map<Column, Size> {
  var positions = Map<Column, Size>()
  for at, heading in headings {
    column = Column.all.first_where(it => names.are_same(it.heading, heading)) else continue
    if positions.has(column) {
      fail Mistake { message: "Row 1 has two {column.heading} columns." }
    }

    positions[column] = at
  }

  missing = Column.all.filter(it => it.is_required and not positions.has(it))
  if not missing.is_empty() {
    lacks = missing.map(it => "no {it.heading} column").join(" and ")
    fail Mistake { message: "Row 1 has {lacks}." }
  }

  positions
}

pub fn Sheet.numbers(self) -> List<Int> { @rows.keys() }

pub fn Sheet.row(self, number: Int) -> Cells {
  Cells { positions: @positions, texts: @rows[number] }
}

// One row's cells as they were written, and where to find each column among them.
pub data Cells { positions: read Map<Column, Size>, texts: List<Text> }

// It's empty if the file has no such column, or the row stops short of it.
pub fn Cells.get(self, column: Column) -> Text {
  at = @positions.get(column) else return ""
  unicode.trim(csv.unescape_formula(@texts.get(at) else ""))
}

// A file of just these rows, as they were written, with each one's problem in a last column. That
// takes the place of any Problem column that this file got in the same way.
pub fn Sheet.with_problems(self, problems: Map<Int, Text>) -> Text {
  width = max(@headings.size, problems.map((number, _) => @rows[number].size).max() else 0)
  kept = List
    .filled_by(width, at => at)
    .filter(at => { not names.are_same(@headings.get(at) else "", "Problem") })

  var file = csv.Writer.for_people(',')
  file.write_row(cells_at(kept, @headings) + ["Problem"])
  for number, cells in @rows {
    if problems.get(number) is some(problem) { file.write_row(cells_at(kept, cells) + [problem]) }
  }

  // Without this mark, Excel would garble accents.
  "\u{feff}{file.take_text()}"
}

fn cells_at(positions: [Int], cells: [Text]) -> List<Text> {
  positions.map(at => csv.unescape_formula(cells.get(at) else ""))
}

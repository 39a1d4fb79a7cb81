// Files that the tests of importing share.
pub const first_row = "Reference,Date,Event,Price,Address,Apartment,Neighborhood,Agent,Accepted"

pub fn file_of(rows: [Str]) -> Text { "{first_row}\n{rows.join("\n")}\n" }

pub fn elm_file(more: [Str] = []) -> Text {
  rows = file_of([
    `B2,2027-02-24,posted,"$490,000",12 Elm St.,,Elmwood,Bob Ray,`,
    "A1,2026-12-01,Withdrawn,,,,,,",
    "A1,2026-10-01,posted,500000,12 Elm Street,,Elmwood,Ann Lee,",
    "A1,2026-11-01,price,480k,,,,,",
    "A1,2026-11-20,fell through,,,,,,2026-11-10",
  ])

  rows + more.map(row => "{row}\n").join("")
}

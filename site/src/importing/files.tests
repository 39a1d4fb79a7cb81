// The files that the tests of importing share, and the steps from a file to its plan.
import ../rules/builders { today }
import ../rules/register { Register }
import ./plan { Plan, plan_import }
import ./rows { Row, rows_of }
import ./sheet { Sheet }

pub const first_row = "Reference,Date,Event,Price,Address,Apartment,Neighborhood,Agent,Accepted"

pub fn file_of(rows: [Str]) -> Text { "{first_row}\n{rows.join("\n")}\n" }

pub fn elm_file(more: [Str] = []) -> Text {
  rows = file_of([
    `B2,2027-02-24,posted,"$490,000",12 Elm St.,,Elmwood,Bob Ray,`,
    "A1,2026-12-01,Withdrawn,,,,,,",
    "A1,2026-10-01,posted,500000,12 Elm Street,,Elmwood,Ann Lee,",
    "A1,2026-11-01,price,480k,,,,,",
    "A1,2026-11-20,fell through,,,,,,2026-11-10",
  ])

  rows + more.map(row => "{row}\n").join("")
}

// One apartment, which is spelled in two ways.
pub const quay_file = file_of([
  "E5,2027-02-24,posted,250000,7 Quay St #2,,Harbor,ann lee",
  "D4,2027-02-04,withdrawn",
  "D4,2027-01-05,posted,250000,7 Quay Street,Apt 2,Harbor,Ann Lee",
])

pub fn rows_in(file: Str) -> List<Row> { rows_of(Sheet.read(file), today) }

pub fn plan_for(register: Register, file: Str) -> Plan { plan_import(register, rows_in(file)) }

// The numbers of the rows that are held back.
pub fn held_in(plan: Plan) -> List<Int> {
  plan.outcomes.keys().filter(it => plan.outcomes[it].is_held()).sorted()
}

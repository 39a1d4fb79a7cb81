import ../rules/listing { Price }
import ./files { elm_file, file_of, held_in, plan_for }

fn Plan.addresses(self) -> List<Text> { @register.homes.map((_, home) => home.address) }

const oak = "C3,2027-02-20,posted,300k,5 Oak Road,,Elmwood,Cy Dunn"

test "a row that can't be read holds back the home that it names, or that its reference leads to" {
  row = each(
    "C3,2027-02-21,reduced",
    "D4,2027-02-21,postd,5,5 Oak Rd",
    "D4,soon,posted,5k,5 Oak Rd,Attic",
    ",2027-02-21,posted,5k,5 Oak Rd,,,Cy Dunn",
  )

  plan = plan_for(Register(), elm_file(more: [oak, row]))
  expect held_in(plan) == [7, 8] and plan.register == plan_for(Register(), elm_file()).register
}

test "a row that leads to no home, and gives no address that's in use, holds back none" {
  row = each("Z9,2027-02-01,withdrawn,,9 Ash Lane", ",2027-02-01,withdrawn", "Z9,,posted")
  expect held_in(plan_for(Register(), elm_file(more: [row]))) == [7]
}

test "a row whose reference leads to no home holds back the home in its Address cell" {
  row = each(
    "Z9,2027-02-01,withdrawn,,5 Oak Rd",
    "Z9,2027-02-01,price,soon,5 Oak Rd,Attic",
    ",2027-02-01,withdrawn,,5 Oak Rd",
  )

  var register = Register()
  if each(false, true) { _ = register.put_home(none, "5 Oak Road", "Elmwood") }
  plan = plan_for(register, elm_file(more: [oak, row]))
  expect held_in(plan) == [7, 8] and plan.register == plan_for(register, elm_file()).register
}

test "a posting with no address leads its reference to no home" {
  rows = [oak, "Z9,2027-01-05,posted,5k,,,,Cy Dunn", "Z9,2027-02-01,withdrawn,,5 Oak Rd"]
  expect held_in(plan_for(Register(), elm_file(more: rows))) == [7, 8, 9]
}

test "a row that names another home holds back both, whether they're in the file or on record" {
  row = each(
    "b2,2027-02-26,sold,470k,5 Oak Rd",
    "b2,2027-02-26,sold,470k,5 Oak Rd,Attic",
    "a1,2026-01-01,withdrawn,,5 Oak Rd",
    "a1,soon,withdrawn,,5 Oak Rd",
    // This one says nothing new of A1, but C3's withdrawal would be lost if it were skipped.
    "a1,2026-12-01,withdrawn,,5 Oak Rd",
  )

  on_record = each(file_of([]), elm_file(), file_of([oak]), elm_file(more: [oak]))
  register = plan_for(Register(), on_record).register
  plan = plan_for(register, elm_file(more: [oak, row]))
  expect held_in(plan) == [2, 3, 4, 5, 6, 7, 8] and plan.register == register
  expect plan.outcomes[8] is :problem(reason)
    and reason.contains("12 Elm Street, but this row names 5 Oak Road.")
}

test "a home is known from a posting that can't go in" {
  posting = each(oak.replace("300k", "soon"), oak.replace("Elmwood", ""), oak.replace("C3", ""))
  plan = plan_for(Register(), elm_file(more: [posting, "B2,2027-02-26,sold,470k,5 Oak Rd"]))
  expect held_in(plan).size == 7 and plan.outcomes[8] is :problem(_)
}

test "an unknown address doesn't tie two homes together" {
  rows = [oak, "a1,2026-01-01,withdrawn,,9 Ash Lane", "C3,2027-02-21,withdrawn,,9 Ash Lane"]
  expect held_in(plan_for(Register(), elm_file(more: rows))) == [2, 3, 4, 5, 6, 8]
}

test "a row may name its apartment in either way, or just its building, but no other that's known" {
  (reference, place, is_taken) = each(
    ("A", "7 Quay St #1", true),
    ("A", "7 Quay St #1,Apt 1", true),
    ("A", "7 Quay St", true),
    ("A", "7 Quay St,Apt 9", true),
    ("A", ",Apt 2", true),
    ("A", "7 Quay St #2", false),
    ("W", "7 Quay St,Apt 9", true),
    ("W", "7 Quay St,Apt 1", false),
    ("W", "7 Quay St East", false),
    ("H", "7 Quay St,E", false),
    ("J", "9 Quay St,Apt 1", true),
    ("K", "9 Quay St", true),
  )

  file = file_of([
    "A,2027-02-01,posted,5k,7 Quay Street,Apt 1,Harbor,Ann Lee",
    "B,2027-02-01,posted,5k,7 Quay Street,Apt 2,Harbor,Ann Lee",
    "W,2027-02-01,posted,5k,7 Quay Street,,Harbor,Ann Lee",
    "H,2027-02-01,posted,5k,7 Quay Street East,,Harbor,Ann Lee",
    "J,2027-02-01,posted,5k,9 Quay St #1,,Harbor,Ann Lee",
    "K,2027-02-02,posted,5k,9 Quay Street,Apt 1,Harbor,Ann Lee",
    "{reference},2027-02-05,withdrawn,,{place}",
  ])

  first = plan_for(Register(), file)
  second = plan_for(first.register, file)
  expect held_in(first).is_empty() == is_taken
  expect second.register == first.register and held_in(second) == held_in(first)
}

test "a problem with a listing on record holds back its home's new listings" {
  elm = plan_for(Register(), elm_file()).register
  plan = plan_for(elm, file_of([
    "A1,2027-02-01,withdrawn",
    "D4,2027-02-21,posted,5k,12 Elm St,Attic,,Di Fox",
    oak,
  ]))

  expect held_in(plan) == [2, 3] and plan.register == plan_for(elm, file_of([oak])).register
}

test "a problem in an apartment holds back its house and its neighbors, however it's spelled" {
  plan = plan_for(
    Register(),
    file_of([
      "A,2027-02-01,posted,5k,7 Quay St #2,,Harbor,Ann Lee",
      "B,2027-02-02,posted,5k,7 Quay Street,Apt 2,Harbor,Ann Lee",
      "C,2027-02-03,posted,5k,7 Quay Street,Apt 3,Harbor,Ann Lee",
      "D,2027-02-04,posted,5k,7 Quay Street,,Harbor,Ann Lee",
      "{each("A", "C", "D")},2027-01-01,withdrawn",
      oak,
    ]),
  )

  expect held_in(plan) == [2, 3, 4, 5, 6] and plan.addresses() == ["5 Oak Road"]
}

test "a reference that's posted at two homes holds back both" {
  plan = plan_for(Register(), elm_file(more: [oak, oak.replace("C3", "a1")]))
  expect held_in(plan).size == 7 and plan.register.is_empty()
}

test "an agent who's needed elsewhere goes in, spelled as in the earliest row that does" {
  plan = plan_for(
    Register(),
    file_of([
      "A,2027-02-03,posted,5k,1 Dock Road,,HARBOR,ANN LEE",
      "B,2027-02-02,posted,5k,2 Dock Road,,Harbor,Ann Lee",
      "C,2027-02-01,posted,5k,3 Dock Road,,harbor,ann lee",
      "C,2027-01-01,withdrawn",
    ]),
  )

  expect plan.register.agents.map((_, it) => it.name) == ["Ann Lee"]
  expect plan.register.neighborhoods() == ["Harbor"]
}

test "a name that two agents share holds back a new posting, but not one that's on record" {
  var register = plan_for(Register(), elm_file()).register
  _ = register.put_agent(none, "ann lee", "Key Realty")
  plan = plan_for(register, elm_file(more: [oak.replace("Cy Dunn", "Ann Lee")]))
  expect held_in(plan) == [7] and plan.register == register
}

test "a price with bare commas never goes in, and the reason gives what was read" (price: Price) {
  (event, rest) = each(
    ("C3,2027-02-25,posted", ",5 Oak Road,,Elmwood,Cy Dunn"),
    ("C3,2027-02-25,posted", ",12 Elm Street,,,Cy Dunn"),
    ("B2,2027-02-25,price", ""),
    ("B2,2027-02-25,sold", ",12 Elm Street"),
    ("A1,2027-02-25,sold", ""),
  )

  elm = plan_for(Register(), elm_file()).register
  written = price.with_commas()
  plan = plan_for(elm, file_of(["{event},{each("", "$")}{written}{rest}"]))
  expect plan.register == elm
  expect plan.outcomes[2] is :problem(reason) and reason.contains("${written.cut(',').0},")
}

test "a posting whose price is split still holds back its home, in any columns" (price: Price) {
  (first_row, cells) = each(
    ("Price,Address,Apartment", "PRICE,5 Oak Road,"),
    ("Address,Price,Apartment", "5 Oak Road,PRICE,Attic"),
    ("Apartment,Price,Address", "101,PRICE,5 Oak Road"),
  )

  file = [
    "Reference,Date,Event,{first_row},Neighborhood,Agent",
    "C3,2026-12-01,posted,{cells.replace("PRICE", price.with_commas())},Elmwood,Cy Dunn",
    "D4,2027-02-24,posted,{cells.replace("PRICE", "300000")},Elmwood,Cy Dunn",
  ]

  expect held_in(plan_for(Register(), file.join("\n"))) == [2, 3]
}

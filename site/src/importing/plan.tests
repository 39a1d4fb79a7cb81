import ../rules/listing { Price }
import ../views/small_town { today }
import ./files { elm_file, file_of }
import ./rows { rows_of }
import ./sheet { Sheet }

fn plan_for(register: Register, file: Str) -> Plan {
  plan_import(register, rows_of(Sheet.read(file), today))
}

fn Plan.held(self) -> List<Int> {
  @outcomes.keys().filter(it => @outcomes[it].is_held()).sorted()
}

fn Plan.addresses(self) -> List<Text> { @register.homes.map((_, home) => home.address) }

const oak = "C3,2027-02-20,posted,300k,5 Oak Road,,Elmwood,Cy Dunn"

test "a row that can't be read holds back the home that it names, or that its reference leads to" {
  row = each(
    "C3,2027-02-21,reduced",
    "D4,2027-02-21,postd,5,5 Oak Rd",
    "D4,soon,posted,5k,5 Oak Rd,Attic",
    ",2027-02-21,posted,5k,5 Oak Rd,,,Cy Dunn",
  )

  plan = plan_for(Register(), elm_file(more: [oak, row]))
  expect plan.held() == [7, 8] and plan.register == plan_for(Register(), elm_file()).register
}

test "a row that leads to no home, and gives no address that's in use, holds back none" {
  row = each("Z9,2027-02-01,withdrawn,,9 Ash Lane", ",2027-02-01,withdrawn", "Z9,,posted")
  expect plan_for(Register(), elm_file(more: [row])).held() == [7]
}

test "a row whose reference leads to no home holds back the home in its Address cell" {
  row = each(
    "Z9,2027-02-01,withdrawn,,5 Oak Rd",
    "Z9,2027-02-01,price,soon,5 Oak Rd,Attic",
    ",2027-02-01,withdrawn,,5 Oak Rd",
  )

  var register = Register()
  if each(false, true) { _ = register.put_home(none, "5 Oak Road", "Elmwood") }
  plan = plan_for(register, elm_file(more: [oak, row]))
  expect plan.held() == [7, 8] and plan.register == plan_for(register, elm_file()).register
}

test "a posting with no address leads its reference to no home" {
  rows = [oak, "Z9,2027-01-05,posted,5k,,,,Cy Dunn", "Z9,2027-02-01,withdrawn,,5 Oak Rd"]
  expect plan_for(Register(), elm_file(more: rows)).held() == [7, 8, 9]
}

test "the Address cell is ignored if the reference leads to a home, in the file or on record" {
  elm = plan_for(Register(), elm_file()).register
  rows = [oak, "a1,2026-01-01,withdrawn,,5 Oak Rd"]
  expect plan_for(Register(), elm_file(more: rows)).held() == [2, 3, 4, 5, 6, 8]
  expect plan_for(elm, file_of(rows)).held() == [3]
}

test "a problem with a listing on record holds back its home's new listings" {
  elm = plan_for(Register(), elm_file()).register
  plan = plan_for(elm, file_of([
    "A1,2027-02-01,withdrawn",
    "D4,2027-02-21,posted,5k,12 Elm St,Attic,,Di Fox",
    oak,
  ]))

  expect plan.held() == [2, 3] and plan.register == plan_for(elm, file_of([oak])).register
}

test "a problem in an apartment holds back its house and its neighbors, however it's spelled" {
  plan = plan_for(
    Register(),
    file_of([
      "A,2027-02-01,posted,5k,7 Quay St #2,,Harbor,Ann Lee",
      "B,2027-02-02,posted,5k,7 Quay Street,Apt 2,Harbor,Ann Lee",
      "C,2027-02-03,posted,5k,7 Quay Street,Apt 3,Harbor,Ann Lee",
      "D,2027-02-04,posted,5k,7 Quay Street,,Harbor,Ann Lee",
      "{each("A", "C", "D")},2027-01-01,withdrawn",
      oak,
    ]),
  )

  expect plan.held() == [2, 3, 4, 5, 6] and plan.addresses() == ["5 Oak Road"]
}

test "a reference that's posted at two homes holds back both" {
  plan = plan_for(Register(), elm_file(more: [oak, oak.replace("C3", "a1")]))
  expect plan.held().size == 7 and plan.register.is_empty()
}

test "an agent who's needed elsewhere goes in, spelled as in the earliest row that does" {
  plan = plan_for(
    Register(),
    file_of([
      "A,2027-02-03,posted,5k,1 Dock Road,,HARBOR,ANN LEE",
      "B,2027-02-02,posted,5k,2 Dock Road,,Harbor,Ann Lee",
      "C,2027-02-01,posted,5k,3 Dock Road,,harbor,ann lee",
      "C,2027-01-01,withdrawn",
    ]),
  )

  expect plan.register.agents.map((_, it) => it.name) == ["Ann Lee"]
  expect plan.register.neighborhoods() == ["Harbor"]
}

test "a name that two agents share holds back a new posting, but not one that's on record" {
  var register = plan_for(Register(), elm_file()).register
  _ = register.put_agent(none, "ann lee", "Key Realty")
  plan = plan_for(register, elm_file(more: [oak.replace("Cy Dunn", "Ann Lee")]))
  expect plan.held() == [7] and plan.register == register
}

test "a price with bare commas never goes in, and the reason gives what was read" (price: Price) {
  (event, rest) = each(
    ("C3,2027-02-25,posted", ",5 Oak Road,,Elmwood,Cy Dunn"),
    ("C3,2027-02-25,posted", ",12 Elm Street,,,Cy Dunn"),
    ("B2,2027-02-25,price", ""),
    ("B2,2027-02-25,sold", ",12 Elm Street"),
    ("A1,2027-02-25,sold", ""),
  )

  elm = plan_for(Register(), elm_file()).register
  written = price.with_commas()
  plan = plan_for(elm, file_of(["{event},{each("", "$")}{written}{rest}"]))
  expect plan.register == elm
  expect plan.outcomes[2] is :problem(reason) and reason.contains("${written.cut(',').0},")
}

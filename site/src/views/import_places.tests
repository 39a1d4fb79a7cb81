// Which place the page takes each imported row to be for.
import test_tabs { BrowserTab, css }
import ../importing/files { file_of, quay_file }
import ./browsing {
  add_home, import_file, open_empty, preview_figures, problems, saved, show_preview, table_rows,
  verdicts,
}

with test_tabs

const house = "A1,2026-06-01,posted,900000,12 King Street East,,Corktown,Ann Lee"
const apartment = "B1,2027-02-24,posted,300000,12 King Street,E,Old Town,Bob Ray"

test "apartment E isn't the house on King Street East, and its sale leaves that house for sale" {
  set_time_limit(120s)
  (first, second) = each((house, apartment), (apartment, house))
  tab = open_empty()
  if each(true, false) {
    import_file(tab, file_of([first, second]))
  } else {
    import_file(tab, file_of([first]))
    import_file(tab, file_of([second]))
  }

  expect saved(tab).homes.map((_, it) => it.apartments.size).sorted() == [0, 1]
  for_sale = "12 King Street East,Corktown,Ann Lee,2026-06-01,900000,900000,273,273,no,no,no,A1"
  expect verdicts(tab)
    == [`"12 King Street, E",Old Town,Bob Ray,2027-02-24,300000,300000,5,5,yes,no,no,B1`, for_sale]

  import_file(tab, file_of(["B1,2027-02-27,sold,295000"]))
  expect verdicts(tab) == [for_sale]
  tab.click("Neighborhoods")
  expect table_rows(tab) == ["Old Town |  | 3 | 3 | 1.7% | 1.7% | 1"]
}

test "Apt E is still the same place as #E in an address" {
  tab = open_empty()
  import_file(tab, file_of([
    "B1,2026-06-01,posted,300000,12 King Street,Apt E,Old Town,Bob Ray",
    "B1,2027-02-20,withdrawn",
    "B2,2027-02-24,posted,300000,12 King St #E,,Old Town,Bob Ray",
  ]))

  expect verdicts(tab)
    == [`"12 King Street, Apt E",Old Town,Bob Ray,2027-02-24,300000,300000,5,269,no,no,no,B2`]
}

test "an apartment is one place however it's spelled, even if it was typed as a home" {
  (is_typed, added, address) = each(
    (false, "1 homes, 1 apartments, ", `"7 Quay Street, Apt 2"`),
    (true, "", "7 Quay Street Unit 2"),
  )

  tab = open_empty()
  if is_typed { add_home(tab, "7 Quay Street Unit 2", "Harbor") }
  show_preview(tab, quay_file)
  expect preview_figures(tab) == "{added}1 agents, 2 listings, 1 later events"
  expect tab.texts(css(".addresses tbody td:first-child"))
    == if is_typed { List<Text>() } else { ["7 Quay Street", "7 Quay Street, Apt 2"] }
  tab.click("Import")
  expect verdicts(tab) == ["{address},Harbor,Ann Lee,2027-02-24,250000,250000,5,35,no,no,no,E5"]
}

// Each place is an Address cell and an Apartment cell.
fn open_with_listings(first: Str, second: Str) -> BrowserTab {
  tab = open_empty()
  import_file(tab, file_of([
    "A1,2026-12-01,posted,300000,{first},Elmwood,Ann Lee",
    "A2,2026-12-01,posted,300000,{second},Elmwood,Bob Ray",
  ]))

  tab
}

fn sale_at(place: Str) -> Text {
  file_of(["A1,2027-01-05,sold,290000,{place},Elmwood,Bob Ray", "A2,2027-01-04,price,295000"])
}

test "a sale that names another place is a problem, and both are held back" {
  (first, second, reason) = each(
    (
      "12 Elm Street,",
      "9 Pine Road,",
      "A1 is a listing of 12 Elm Street, but this row names 9 Pine Road.",
    ),
    (
      "7 Quay Street,Apt 1",
      "7 Quay Street,Apt 2",
      "A1 is a listing of 7 Quay Street, Apt 1, but this row names 7 Quay Street, Apt 2.",
    ),
  )

  tab = open_with_listings(first, second)
  show_preview(tab, sale_at(second))
  expect preview_figures(tab) == "2 rows held back" and tab.is_disabled("Import")
  expect problems(tab) == ["2", "{reason} Check its reference."]
}

test "a sale goes in if it names its own place, its building, an unknown address or none" {
  set_time_limit(120s)
  (first, second, named) = each(
    ("12 Elm Street,", "9 Pine Road,", "12 Elm St.,"),
    ("12 Elm Street,", "9 Pine Road,", ","),
    ("12 Elm Street,", "9 Pine Road,", "40 Nowhere Lane,"),
    ("7 Quay Street,Apt 1", "7 Quay Street,Apt 2", "7 Quay Street,"),
  )

  tab = open_with_listings(first, second)
  import_file(tab, sale_at(named))
  [left] = verdicts(tab) else panic("A1 has sold, and A2 hasn't")
  expect left.ends_with("Bob Ray,2026-12-01,295000,300000,90,90,no,no,no,A2")
}

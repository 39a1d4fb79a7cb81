// Apartment E of 12 King Street isn't the house at 12 King Street East.
import test_tabs { css, open_tab }
import ../importing/files { file_of }
import ./browsing {
  add_home, choose, import_file, listed_addresses, open_empty, restore, saved, table_rows, verdicts,
}

with test_tabs

const house = "A1,2026-06-01,posted,900000,12 King Street East,,Corktown,Ann Lee"
const apartment = "B1,2027-02-24,posted,300000,12 King Street,E,Old Town,Bob Ray"

test "they're imported as two places, and the apartment's sale leaves the house for sale" {
  set_time_limit(120s)
  (first, second) = each((house, apartment), (apartment, house))
  tab = open_empty()
  if each(true, false) {
    import_file(tab, file_of([first, second]))
  } else {
    import_file(tab, file_of([first]))
    import_file(tab, file_of([second]))
  }

  expect saved(tab).homes.map((_, it) => it.apartments.size).sorted() == [0, 1]
  for_sale = "12 King Street East,Corktown,Ann Lee,2026-06-01,900000,900000,273,273,no,no,no,A1"
  expect verdicts(tab)
    == [`"12 King Street, E",Old Town,Bob Ray,2027-02-24,300000,300000,5,5,yes,no,no,B1`, for_sale]

  import_file(tab, file_of(["B1,2027-02-27,sold,295000"]))
  expect verdicts(tab) == [for_sale]
  tab.click("Neighborhoods")
  expect table_rows(tab) == ["Old Town |  | 3 | 3 | 1.7% | 1.7% | 1"]
}

test "the forms take both, and their backup opens with no warning" {
  tab = open_empty()
  is_house_first = each(true, false)
  if is_house_first { add_home(tab, "12 King Street East", "Corktown") }
  add_home(tab, "12 King Street", "Old Town")
  choose(tab, "Divide into apartments", from: "More for this home")
  tab.type("Name or number", "E")
  tab.click("Save apartment")
  if not is_house_first { add_home(tab, "12 King Street East", "Corktown") }
  expect tab.count(css("dialog .alert")) == 0
  choose(tab, "Download a backup")

  other = open_tab("/", browser: "laptop")
  restore(other, tab.downloads()[0].body)
  expect listed_addresses(other) == ["12 King Street East", "12 King Street, E"]
  expect other.count(css(".conflicts")) == 0
}

test "Apt E is still the same place as #E in an address" {
  tab = open_empty()
  import_file(tab, file_of([
    "B1,2026-06-01,posted,300000,12 King Street,Apt E,Old Town,Bob Ray",
    "B1,2027-02-20,withdrawn",
    "B2,2027-02-24,posted,300000,12 King St #E,,Old Town,Bob Ray",
  ]))

  expect verdicts(tab)
    == [`"12 King Street, Apt E",Old Town,Bob Ray,2027-02-24,300000,300000,5,269,no,no,no,B2`]
}

// A row whose reference and address disagree isn't imported.
import test_tabs { BrowserTab }
import ../importing/files { file_of }
import ./browsing { import_file, open_empty, preview_figures, problems, show_preview, verdicts }

with test_tabs

// Each place is an Address cell and an Apartment cell.
fn open_with_listings(first: Str, second: Str) -> BrowserTab {
  tab = open_empty()
  import_file(tab, file_of([
    "A1,2026-12-01,posted,300000,{first},Elmwood,Ann Lee",
    "A2,2026-12-01,posted,300000,{second},Elmwood,Bob Ray",
  ]))

  tab
}

fn sale_at(place: Str) -> Text {
  file_of(["A1,2027-01-05,sold,290000,{place},Elmwood,Bob Ray", "A2,2027-01-04,price,295000"])
}

test "a sale that names another place is a problem, and both are held back" {
  (first, second, reason) = each(
    (
      "12 Elm Street,",
      "9 Pine Road,",
      "A1 is a listing of 12 Elm Street, but this row names 9 Pine Road.",
    ),
    (
      "7 Quay Street,Apt 1",
      "7 Quay Street,Apt 2",
      "A1 is a listing of 7 Quay Street, Apt 1, but this row names 7 Quay Street, Apt 2.",
    ),
  )

  tab = open_with_listings(first, second)
  show_preview(tab, sale_at(second))
  expect preview_figures(tab) == "2 rows held back" and tab.is_disabled("Import")
  expect problems(tab) == ["2", "{reason} Check its reference."]
}

test "a sale goes in if it names its own place, its building, an unknown address or none" {
  set_time_limit(120s)
  (first, second, named) = each(
    ("12 Elm Street,", "9 Pine Road,", "12 Elm St.,"),
    ("12 Elm Street,", "9 Pine Road,", ","),
    ("12 Elm Street,", "9 Pine Road,", "40 Nowhere Lane,"),
    ("7 Quay Street,Apt 1", "7 Quay Street,Apt 2", "7 Quay Street,"),
  )

  tab = open_with_listings(first, second)
  import_file(tab, sale_at(named))
  [left] = verdicts(tab) else panic("A1 has sold, and A2 hasn't")
  expect left.ends_with("Bob Ray,2026-12-01,295000,300000,90,90,no,no,no,A2")
}

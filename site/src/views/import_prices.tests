// How the page reads an imported price, and refuses one that's split at its comma.
import test_tabs { css }
import ../importing/files { file_of }
import ./browsing {
  import_file, open_with_elm_listing, preview_figures, problems, show_preview, verdicts,
}

with test_tabs

test "a price below $1,000 is a problem, whose reason gives it as it was read" {
  tab = open_with_elm_listing()
  for (row, price) in [
    ("A1,2027-02-20,price,480,000,,,,,", "$480"),
    ("A1,2027-02-20,price,480,000", "$480"),
    ("A1,2027-02-20,sold,1,250,000", "$1"),
    ("A1,2027-02-20,price,999", "$999"),
  ] {
    show_preview(tab, file_of([row]))
    expect preview_figures(tab) == "1 rows held back" and tab.is_disabled("Import")
    expect problems(tab) == [
      "2",
      "The price was read as {price}, which is below $1,000. Put quotation marks round a price that has commas.",
    ]
    tab.click("Cancel")
  }
}

test "a price in quotation marks goes in, and so does $1,000" {
  (cell, price) = each((`"480,000"`, 480_000), ("1000", 1000))
  tab = open_with_elm_listing()
  import_file(tab, file_of(["A1,2027-02-20,price,{cell}"]))
  expect verdicts(tab)
    == ["12 Elm Street,Elmwood,Ann Lee,2026-12-01,{price},500000,90,90,no,yes,no,A1"]
}

test "the form takes a price below $1,000, and its row is then skipped" {
  tab = open_with_elm_listing()
  tab.click(css(".listing h2 a"))
  tab.click("Change price")
  tab.type("Changed on", "2027-02-20")
  tab.type("New price", "999")
  tab.click("Save")
  expect tab.is_visible("Remove: Price changed to $999")
  show_preview(tab, file_of(["A1,2027-02-20,price,999"]))
  expect preview_figures(tab) == "1 rows skipped"
}

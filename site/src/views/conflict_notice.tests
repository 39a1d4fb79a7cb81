import json
import test_tabs { css, open_tab }
import ../rules/builders { today }
import ../sample/author { Author }
import ./browsing { restore, table_rows }
import ./small_town { open_town }

with test_tabs

test "a saved register in which a home is sold twice says so, until one sale is removed" {
  var town = Author(today)
  town.begin_home("1 Dock Road", "Harbor")
  town.list(:dana, 200, 500, [:sold(100, 480)])
  town.list(:tom, 90, 500, [:sold(10, 470)])
  tab = open_town(town, "/")
  tab.store(
    :unsent,
    "register",
    json.encode(town.register).replace("{today - 90}", "{today - 190}"),
  )
  expect tab.texts(css(".conflicts li")) == [
    "1 Dock Road is marked sold on Nov 21, 2026, and again on Feb 19, 2027 by a listing that the first sale had ended. Remove the wrong sale.",
  ]
  tab.click(css(".conflicts a"))

  // Meanwhile, either listing can still be corrected.
  for name in ["Dana Whitlock's listing of Aug 13, 2026", "Tom Brandt's listing of Aug 23, 2026"] {
    tab.click("More for {name}")
    tab.click("Correct the listing")
    tab.type("Asking price", "510k")
    tab.click("Save listing")
  }

  expect tab.count(css(".events span", text: "Posted at $510,000")) == 2
  expect tab.count(css(".conflicts")) == 1
  tab.click("Remove: Sold for $470,000")
  expect tab.count(css(".conflicts")) == 0
}

test "one sale at two prices keeps its figures, and every screen says so until one is removed" {
  var town = Author(today)
  town.begin_home("1 Dock Road", "Harbor")
  town.list(:dana, 120, 500, [:sold(45, 470)])
  town.list(:tom, 111, 500, [:sold(45, 470)])
  slipped = json.encode(town.register).replace("470000}}]]", "407000}}]]")
  tab = open_tab("/")
  if each(true, false) { restore(tab, slipped) } else { tab.store(:unsent, "register", slipped) }
  for screen in ["For sale", "Homes", "Agents", "Neighborhoods"] {
    tab.click(screen)
    expect tab.texts(css(".conflicts li")) == [
      "1 Dock Road is marked sold on Jan 15, 2027 for both $470,000 and $407,000. Remove the wrong sale.",
    ]
  }

  expect table_rows(tab) == ["Harbor |  | 75 | 75 | 6.0% | 6.0% | 1"]
  tab.click(css(".conflicts a"))

  // Meanwhile, the listing can still be corrected.
  tab.click("More for Tom Brandt's listing of Nov 10, 2026")
  tab.click("Correct the listing")
  tab.type("Asking price", "510k")
  tab.click("Save listing")
  expect tab.is_visible("Posted at $510,000") and tab.count(css(".conflicts")) == 1
  tab.click("Remove: Sold for $407,000")
  expect tab.count(css(".conflicts")) == 0
}

test "a saved register that has an apartment as a home too says so" {
  var town = Author(today)
  town.begin_home("12 Elm Street", "Harbor")
  town.begin_apartment("Flat 1")
  town.list(:dana, 60, 300, [:withdrawn(10)])
  town.begin_home("14 Elm Street", "Harbor")
  town.list(:tom, 5, 300, [])
  tab = open_town(town, "/")
  tab.store(
    :unsent,
    "register",
    json.encode(town.register).replace("14 Elm Street", "12 Elm St Flat 1"),
  )
  expect tab.texts(css(".conflicts li")) == [
    "12 Elm Street, Flat 1 is also entered as 12 Elm St Flat 1. Enter all its listings under one of them, and remove the other.",
  ]
  tab.click("12 Elm Street, Flat 1")
  expect tab.address() == "/homes/7"
}

import test_tabs { BrowserTab, css, open_tab, role }
import ../rules/builders { today }
import ../sample/author { Author }
import ./browsing { add_home, add_listing, open_home, table_rows }
import ./small_town { open_town }

with test_tabs

fn record(tab: BrowserTab, button: Str, entries: [(Str, Str)]) {
  tab.click(button)
  for (label, typed) in entries { tab.type(label, typed) }
  tab.click("Save")
}

fn effort_figures(tab: BrowserTab) -> List<Text> { tab.texts(css(".effort dd")) }

test "a home is followed from its first listing, through a relisting, to its next owner" {
  tab = open_tab("/")
  add_home(tab, "1 Elm Street", "Elmwood")
  add_listing(tab, "2026-09-01", "400,000")
  record(tab, "Change price", [("New price", "380k"), ("Changed on", "2026-09-20")])
  record(tab, "Withdraw", [("Withdrawn on", "2026-10-01")])
  expect effort_figures(tab) == ["30 days", "$380,000", "−$20,000 (5.0%)"]

  // It comes back 123 days later, which is past the gap until the fallen offer is recorded.
  add_listing(tab, "2027-02-01", "390,000")
  expect tab.texts(css(".sum")) == ["30 days", "28 days"]
  tab.click("More for Dana Whitlock's listing of Sep 1, 2026")
  record(tab, "Record an offer that fell through", [
    ("Fell through on", "2026-12-01"),
    ("Reason, if it's known", "Cold feet"),
  ])
  expect tab.is_visible("Offer accepted, which fell through on Dec 1, 2026: Cold feet")
  expect effort_figures(tab) == ["58 days", "$390,000", "−$10,000 (2.5%)"]

  record(tab, "Mark sold", [("Sale price", "370k"), ("Completed on", "2027-02-21")])
  expect effort_figures(tab) == ["50 days", "$370,000", "−$30,000 (7.5%)"]
  add_listing(tab, "2027-02-21", "360,000")
  expect tab.texts(css(".sum")) == ["50 days", "8 days"]
  expect tab.texts(css(".flag")) == ["New"]
}

test "a price change is forecast, and earns the badge that was promised" {
  tab = open_home("8 Quay Street")
  tab.click("Change price")
  tab.type("New price", "520k")
  expect tab.has_text(css(".forecast"), "It isn't a true cut unless it goes below $515,000")
  tab.type("New price", "514k")
  expect tab.texts(css(".forecast")) == ["It's a true cut, $1,000 below the lowest earlier price."]
  tab.double_click("Save")
  expect tab.texts(css(".flag.deserved")) == ["Reduced"]
  tab.click("Undo")
  expect tab.texts(css(".undeserved s")) == ["Reduced"] and tab.is_disabled("Undo")
}

test "an entry that contradicts the listing is refused with the reason" {
  tab = open_home("8 Quay Street")
  record(tab, "Withdraw", [("Withdrawn on", "2027-02-01")])
  expect tab.texts(role(:alert)) == ["A price change can't come after the listing has ended."]
  tab.click("Cancel")
  record(tab, "Change price", [("New price", "529,000")])
  expect tab.texts(role(:alert)) == ["The listing was already asking that price."]
  tab.click("Cancel")
  record(tab, "Offer fell through", [("Fell through on", "2027-02-01")])
  expect tab.texts(role(:alert)) == ["An offer can't fall through before it's accepted."]
  tab.click("Cancel")
  expect tab.is_disabled("Undo")
}

test "erasing a sale puts both agents' listings back on the market" {
  tab = open_home("40 Chandler Street")
  tab.click("Remove: Sold for $575,000")
  expect tab.texts(css(".standing")) == ["70 days, still up", "130 days, still up"]
}

test "a double click erases only one entry" {
  tab = open_home("19 Linden Avenue")
  tab.double_click(
    "Remove: Offer accepted, which fell through on Feb 3, 2027: The survey found damp"
  )
  expect tab.count(css(".events li")) == 2
}

test "a listing can be corrected, keeping its events, or removed" {
  tab = open_home("8 Quay Street")
  tab.click("More for Tom Brandt's listing of Dec 29, 2026")
  tab.click("Correct the listing")
  expect tab.value("Asking price") == "559,000"
  tab.type("Posted on", "2026-12-20")
  tab.click("Save listing")
  expect effort_figures(tab)[..2] == ["141 days", "$529,000"]
  tab.click("More for Priya Raman's listing of Oct 2, 2026")
  tab.click("Remove the listing")
  expect effort_figures(tab) == ["71 days", "$529,000", "−$30,000 (5.4%)"]
}

test "a form whose listing has ended in another tab is refused" {
  (first, second) = (open_home("8 Quay Street"), open_home("8 Quay Street"))
  second.click("Withdraw")
  record(first, "Mark sold", [("Sale price", "500k")])
  second.click("Save")
  expect second.texts(role(:alert)) == ["This listing has already ended."]
  expect first.texts(css(".outcome")) == ["Sold"]
}

test "a sale is refused if a listing that it would end is marked sold on a later day" {
  var town = Author(today)
  town.begin_home("1 Dock Road", "Harbor")
  town.list(:dana, 200, 500, [])
  town.list(:tom, 190, 500, [:sold(10, 480)])
  tab = open_town(town, "/homes/7")
  record(tab, "Mark sold", [("Sale price", "480k"), ("Completed on", "2026-11-21")])
  expect tab.texts(role(:alert)) == [
    "This sale would end another listing, which is marked sold on a later day. Remove that sale first, so that the home isn't sold twice.",
  ]
}

test "a listing that sold can't be backdated to before another's sale" {
  var town = Author(today)
  town.begin_home("1 Dock Road", "Harbor")
  town.list(:dana, 200, 500, [:sold(100, 480)])
  town.list(:tom, 90, 500, [:sold(10, 480)])
  tab = open_town(town, "/homes/7")
  tab.click("More for Tom Brandt's listing of Dec 1, 2026")
  tab.click("Correct the listing")
  tab.type("Posted on", "2026-11-01")
  tab.click("Save listing")
  expect tab.has_text(role(:alert), "Another listing's sale had already ended this one.")
}

test "a cut keeps its badge when it turns out to have been made a few days earlier" {
  tab = open_home("19 Linden Avenue")
  record(tab, "Change price", [("New price", "595k"), ("Changed on", "2027-02-14")])
  expect tab.is_visible("Feb 14, 2027") and tab.texts(css(".flag.deserved")) == ["Reduced"]
}

test "a second agent's record of a sale has to have the same price" {
  var town = Author(today)
  town.begin_home("1 Dock Road", "Harbor")
  town.list(:dana, 120, 500, [:sold(45, 470)])
  town.list(:tom, 111, 500, [])
  tab = open_town(town, "/homes/7")
  record(tab, "Mark sold", [("Sale price", "407,000"), ("Completed on", "2027-01-15")])
  expect tab.texts(role(:alert)) == [
    "Another listing already records this sale at $470,000. One sale can't have two prices, so check which is right.",
  ]
  tab.type("Sale price", "470,000")
  tab.click("Save")
  expect tab.texts(css(".standing")) == ["66 days, sold", "75 days, sold"]
  tab.click("Neighborhoods")
  expect table_rows(tab) == ["Harbor |  | 75 | 75 | 6.0% | 6.0% | 1"]
}

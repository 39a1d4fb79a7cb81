import test_tabs { BrowserTab, css, role }
import ../rules/builders { today }
import ../sample/author { Author }
import ../views/browsing { look_back_to, open_with_elm_listing }
import ../views/small_town { open_town }

with test_tabs

// It was off the market for 20 days, and came back on January 30.
fn open_relisted_home() -> BrowserTab {
  var town = Author(today)
  town.begin_home("1 Dock Road", "Harbor")
  town.list(:dana, 60, 300, [:withdrawn(50)])
  town.list(:tom, 30, 320, [:repriced(10, 280)])
  open_town(town, "/homes/7")
}

test "a price is forecast under the gap, and as things stood on its own day" {
  (gap, forecast) = each(
    ("19", "It's a true cut, $10,000 below the lowest earlier price."),
    ("20", "It isn't a true cut unless it goes below $300,000, which was asked on Dec 31, 2026."),
  )

  tab = open_relisted_home()
  tab.type("Gap in days", gap)
  tab.click("Change price")
  tab.type("New price", "310k")
  tab.type("Changed on", "2027-02-10")
  expect tab.texts(css(".forecast")) == [forecast]
  tab.click("Save")
  marked = tab.texts(css(".events li")).filter(line => line.ends_with("True cut"))
  expect marked.has("Feb 10, 2027 Price changed to $310,000 True cut") == (gap == "19")
}

test "nothing can be recorded for tomorrow" {
  (button, field, what) = each(
    ("Change price", "Changed on", "the date"),
    ("Withdraw", "Withdrawn on", "the date"),
    ("Mark sold", "Completed on", "the date"),
    ("Offer fell through", "Fell through on", "the day it fell through"),
  )

  tab = open_relisted_home()
  tab.click(button)
  tab.type(field, "2027-03-02")
  tab.click("Save")
  expect tab.texts(role(:alert)) == ["Check {what}, which has to be between 1970 and today."]
}

test "recording something later than the day on show comes back to today" {
  tab = open_relisted_home()
  look_back_to(tab, "2027-02-01")
  tab.click("Withdraw")
  tab.type("Withdrawn on", "2027-02-25")
  tab.click("Save")
  expect tab.value("As of") == "2027-03-01" and tab.texts(css(".outcome")) == ["Withdrawn"]
}

test "a withdrawn listing's sale starts on the day on show, but not before the withdrawal" {
  (day_on_show, completed) = each(("2027-02-01", "2027-02-01"), ("2026-12-15", "2027-01-10"))
  tab = open_with_elm_listing(more: ["A1,2027-01-10,withdrawn"])
  tab.click("Homes")
  tab.click("12 Elm Street")
  look_back_to(tab, day_on_show)
  tab.click("More for Ann Lee's listing of Dec 1, 2026")
  tab.click("Record the sale")
  expect tab.value("Completed on") == completed
}

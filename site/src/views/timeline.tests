import test_tabs { BrowserTab, css }
import ../rules/builders
import ../sample/author { Author }
import ./browsing { look_back_to, open_home }
import ./small_town { open_town }

with test_tabs

fn place_of(tab: BrowserTab, selector: Str) -> Text {
  tab.attribute(css(selector), "style") else ""
}

// 8 Quay Street was first listed 150 days ago. With margins of 9 days, its axis has 168.
test "each bar and price lies where its dates and its amount put it" {
  tab = open_home("8 Quay Street")
  expect place_of(tab, ".listed:not(.current)") == "left: 5.36%; width: 41.67%;"
  expect place_of(tab, ".listed.current") == "left: 57.74%; width: 36.9%;"
  expect place_of(tab, ".sum") == "left: 5.36%; width: 89.29%;"
  expect tab.texts(css(".sum")) == ["132 days"] and tab.count(css(".counted")) == 2
  expect tab.texts(css(".point")) == ["$540k", "$515k", "$559k", "$529k"]
  expect place_of(tab, ".point-true_cut") == "left: 29.17%; top: 100%;"
  expect tab.attribute(css(".lowest"), "points") == "5.36,43.18 29.17,43.18 29.17,100 94.64,100"
}

test "the gap is drawn as long as it's set, and the effort splits when it falls short" {
  tab = open_home("8 Quay Street")
  tab.type("Gap in days", "17")
  expect place_of(tab, ".bar.gap") == "left: 47.02%; width: 10.12%;"
  expect tab.texts(css(".sum")) == ["70 days", "62 days"]
}

test "a fallen offer and a listing that was left up are drawn, but not counted" {
  tab = open_home("77 Millrace Road")
  expect place_of(tab, ".offer") == "left: 28.77%; width: 51.89%;"
  expect tab.texts(css(".sum")) == ["60 days"]
  tab.back()
  tab.click("40 Chandler Street")
  expect place_of(tab, ".bar.left-up") == "left: 80.14%; width: 14.38%;"
  expect place_of(tab, ".counted") == "left: 5.48%; width: 74.66%;"
}

test "the replay goes back in time, and its far end is today" {
  tab = open_home("8 Quay Street")
  today = tab.value("Replay the history").to_int() else panic("it's a day's number")
  tab.type("Replay the history", "{today - 100}")
  expect tab.value("As of") == "2026-11-21" and tab.texts(css(".sum")) == ["50 days"]
  tab.type("Replay the history", "{today}")
  expect tab.value("As of") == "2027-03-01" and tab.texts(css(".sum")) == ["132 days"]
}

test "during a replay, an offer is drawn only as far as the day on show" {
  tab = open_home("77 Millrace Road")
  look_back_to(tab, "2026-12-04")
  expect place_of(tab, ".offer") == "left: 28.77%; width: 25%;"
}

// The axis has 112 days, and starts 106 days ago. The sale was 50 days ago, on January 10.
test "a replay draws nothing that was only known later" {
  var town = Author(builders.today)
  town.begin_home("1 Dock Road", "Harbor")
  town.list(:dana, 100, 300, [:withdrawn(78)])
  town.list(:tom, 90, 300, [:sold(50, 290)])
  town.list(:wen, 80, 300, [])
  tab = open_town(town, "/homes/7")
  tab.type("Gap in days", "56")
  look_back_to(tab, "2027-01-09")
  expect place_of(tab, ".bar.gap") == "left: 25%; width: 50%;"
  look_back_to(tab, "2027-01-24")
  expect place_of(tab, ".bar.gap") == "left: 25%; width: 24.11%;"
  expect place_of(tab, ".bar.left-up") == "left: 50%; width: 12.5%;"
}

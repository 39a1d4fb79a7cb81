import test_tabs { css, open_tab }
import ../rules/builders { today }
import ../sample/author { Author }
import ./browsing { look_back_to, open_home }
import ./small_town { open_town }

with test_tabs

test "three listings make one effort, with its true days and its true cut" {
  tab = open_home("14 Alder Court")
  expect tab.texts(css(".effort h3")) == ["Since Jul 8, 2026"]
  expect tab.texts(css(".effort dd")) == ["167 days", "$649,000", "−$40,000 (5.8%)"]
  expect tab.texts(css(".standing"))
    == ["4 days, still up", "87 days, withdrawn", "76 days, withdrawn"]
  expect tab.texts(css(".record:nth-child(2) .events li")) == [
    "Oct 13, 2026 Posted at $669,000",
    "Nov 20, 2026 Price changed to $649,000 True cut",
    "Jan 8, 2027 Withdrawn",
  ]
}

test "a narrower gap splits the effort, and says why" {
  tab = open_home("14 Alder Court")
  tab.type("Gap in days", "47")
  expect tab.texts(css(".effort .figures > :first-child dd")) == ["4 days", "163 days"]
  expect tab.texts(css(".outcome")) == ["On the market", "Withdrawn"]
  expect tab.texts(css(".notes")) == [
    "It starts afresh, because it came 48 days after the effort before it, and the gap is 47 days.",
  ]
}

test "a sale ends the effort of both agents, whose shared days count once" {
  tab = open_home("40 Chandler Street")
  expect tab.texts(css(".effort h3")) == ["Oct 22, 2026 to Feb 8, 2027"]
  expect tab.texts(css(".effort dd")) == ["109 days", "$575,000", "−$35,000 (5.7%)"]
  expect tab.texts(css(".standing")) == ["49 days, until another listing's sale", "109 days, sold"]
  expect tab.is_visible("Its listings add up to 158 days, but a day that they share counts once.")
}

test "a divided house has a history for the whole and for each apartment" {
  tab = open_home("2 Orchard Row, Upper flat")
  expect tab.texts(css(".part h2"))
    == ["The whole house", "Garden flat", "Upper flat", "Attic studio"]
  expect tab.texts(css(".effort .figures > :first-child dd"))
    == ["110 days", "60 days", "102 days", "6 days"]
  expect tab.texts(css(".outcome")) == ["Withdrawn", "Sold", "On the market", "On the market"]
}

test "on an earlier day, what came later is set aside" {
  tab = open_home("14 Alder Court")
  look_back_to(tab, "2026-10-23")
  expect tab.texts(css(".effort dd")) == ["86 days", "$669,000", "−$20,000 (2.9%)"]
  expect tab.count(css(".not-yet .record")) == 1 and tab.count(css(".effort .later")) == 2
}

test "a home that isn't there says so" {
  tab = open_tab("/homes/99999")
  expect tab.texts(css("h1")) == ["That home isn't in the register"]
}

test "after an offer, the time away is measured from the day it fell through" {
  tab = open_home("77 Millrace Road")
  tab.type("Gap in days", "21")
  expect tab.has_text(css(".notes"), "it came 22 days after the effort before it")
}

test "an apartment's last effort was ended by its own sale, though the house has sold since" {
  var town = Author(today)
  town.begin_home("1 Dock Road", "Harbor")
  town.list(:dana, 60, 900, [:sold(20, 880)])
  town.begin_apartment("Flat 1")
  town.list(:dana, 200, 300, [:sold(100, 290)])
  town.list(:tom, 5, 320, [])
  expect open_town(town, "/homes/7").texts(css(".findings li"))
    == ["New: a sale on Nov 21, 2026 ended the last effort."]
}

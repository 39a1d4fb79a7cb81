// A test's clock starts on March 1, 2027, and the sample's dates count back from there.
import test_tabs { css, open_tab }
import ../rules/builders { today }
import ../sample/author { Author }
import ./small_town { open_town }

with test_tabs

test "the first screen adds up the sample's listings" {
  tab = open_tab("/")
  expect tab.texts(css("h1")) == ["7 of 12 listings aren't what they seem"]
  expect tab.texts(css("main .figures dd")) == ["3 of 7", "1 of 3", "163 days"]
}

test "a card sets what's advertised beside what's true, and says why" {
  tab = open_tab("/")
  card = ".listing:nth-child(1)"
  expect tab.texts(css("{card} hgroup > *"))
    == ["31 Furnace Lane", "Foundry District · Dana Whitlock"]
  expect tab.texts(css("{card} .price")) == ["$419,000 $16,000 below its first price"]
  expect tab.texts(css("{card} dd")) == ["11 days", "120 days"]
  expect tab.texts(css("{card} .undeserved s")) == ["New", "Reduced"]
  expect tab.texts(css("{card} .findings li")) == [
    "Not new: it was first listed on Nov 1, 2026.",
    "Not reduced: it was already offered at $415,000 on Jan 15, 2027.",
    "Its count leaves out 109 days on the market.",
  ]
}

test "a card's strip leaves a hole where the home was off the market" {
  tab = open_tab("/")

  // 14 Alder Court was first listed 236 days ago, and again from 139 to 52 days ago.
  expect tab.count(css(".listing:nth-child(2) .other")) == 3
  expect tab.attribute(css(".listing:nth-child(2) .other:nth-child(2)"), "style")
    == "left: 41.1%; width: 36.86%;"
  expect tab.attribute(css(".listing:nth-child(2) .own"), "style") == "left: 98.31%; width: 1.69%;"
}

test "the honest listings can be shown by themselves, each with its reason" {
  tab = open_tab("/")
  tab.click("Honest (5)")
  expect tab.texts(css(".findings li")) == [
    "New: this is the first effort to sell it.",
    "New: it came back after 120 days, which is more than the gap.",
    "New: a sale on Dec 16, 2026 ended the last effort.",
    "Reduced: $20,000 below its lowest earlier price.",
    "This listing is what it seems.",
  ]
  expect tab.texts(css(".flag.deserved")) == ["New", "New", "New", "Reduced"]
  tab.click("Misleading (7)")
  expect tab.count(css(".listing")) == 7 and tab.count(css(".flag.deserved")) == 0
  expect tab.is_visible(
    "Reduced, though it doesn't say so: $16,000 below its lowest earlier price."
  )
  expect tab.is_visible("A sale on Feb 8, 2027 ended this effort, but the listing is still up.")
}

test "listings are found by their address, neighborhood or agent" {
  tab = open_tab("/")
  tab.type("Search the listings", "lucia river")
  expect tab.texts(css(".listing h2")) == ["5 Heron Walk"]
  tab.click("Misleading (0)")
  expect tab.is_visible("No listing matches.")
}

test "a large market is drawn a batch at a time, but counted whole" {
  var town = Author(today)
  for number in 1..=60 {
    town.begin_home("{number} Long Road", "Harbor")
    town.list(:dana, 5, 300, [])
  }

  tab = open_town(town, "/")
  expect tab.count(css(".listing")) == 48 and tab.texts(css(".lede dd"))[0] == "60 of 60"
  tab.click("Show more (12 left)")
  expect tab.count(css(".listing")) == 60
}

test "a card says when its price has risen, and when another agent has gone lower" {
  var town = Author(today)
  town.begin_home("1 Dock Road", "Harbor")
  town.list(:dana, 60, 300, [:repriced(20, 290)])
  town.list(:tom, 50, 300, [:repriced(10, 280), :repriced(5, 310)])
  tab = open_town(town, "/")
  expect tab.texts(css(".price small"))
    == ["$10,000 below its first price", "$10,000 above its first price"]
  expect tab.texts(css(".findings li")) == [
    "Not reduced: another listing went lower, to $280,000, on Feb 19, 2027.",
    "Its count leaves out 10 days on the market.",
  ]
}

import test_tabs { css, open_tab }
import ../rules/builders { today }
import ../sample/author { Author }
import ./browsing { look_back_to, table_rows }
import ./small_town { open_small_town, open_town }

with test_tabs

test "a divided house has a row for the whole and for each apartment" {
  tab = open_tab("/homes?search=orchard")
  expect table_rows(tab) == [
    "2 Orchard Row | Maple Heights | Withdrawn | 1 | 110 | $1,080,000 | $70,000",
    "2 Orchard Row, Garden flat | Maple Heights | Sold | 1 | 60 | $410,000 | $10,000",
    "2 Orchard Row, Upper flat | Maple Heights | On the market | 2 | 102 | $449,000 | $16,000",
    "2 Orchard Row, Attic studio | Maple Heights | On the market | 1 | 6 | $289,000 | None",
  ]
}

test "a row shows only the latest effort, and leads to its home" {
  tab = open_tab("/homes?search=heron")
  expect tab.texts(css("tbody td"))[2..] == ["On the market", "1", "10", "$489,000", "None"]
  tab.click("5 Heron Walk")
  expect tab.count(css(".effort")) == 2
}

test "with two agents, the latest price is the lower of theirs" {
  tab = open_tab("/homes?search=furnace")
  expect tab.texts(css("tbody td"))[3..] == ["2", "120", "$415,000", "$20,000"]
}

// 1 Dock Road was off the market for 20 days.
test "a row follows the gap and the day on show" {
  tab = open_small_town("/homes?search=1")
  tab.type("Gap in days", "20")
  expect table_rows(tab) == ["1 Dock Road | Harbor | Sold | 2 | 110 | $380,000 | $120,000"]
  tab.type("Gap in days", "19")
  expect table_rows(tab) == ["1 Dock Road | Harbor | Sold | 1 | 10 | $380,000 | $20,000"]
  look_back_to(tab, "2026-09-11")
  expect table_rows(tab) == ["1 Dock Road | Harbor | On the market | 1 | 9 | $400,000 | None"]
}

test "two agents who start on one day at different prices haven't made a cut" {
  var town = Author(today)
  town.begin_home("1 Dock Road", "Harbor")
  for thousands in each([500, 450], [450, 500]) {
    town.list(if thousands == 500 { :dana } else { :tom }, 20, thousands, [])
  }

  expect table_rows(open_town(town, "/homes"))
    == ["1 Dock Road | Harbor | On the market | 2 | 20 | $450,000 | None"]
}

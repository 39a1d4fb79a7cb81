import test_tabs { css }
import ../rules/builders { today }
import ../sample/author { Author }
import ./browsing { look_back_to }
import ./small_town { open_small_town, open_town }

with test_tabs

test "the understated sales are listed worst first, for the town or for one neighborhood" {
  tab = open_small_town("/neighborhoods")
  expect tab.texts(css(".understated li")) == ["1 Dock Road 10 → 110", "3 Hill Road 30 → 40"]
  tab.type("Area", "Hill")
  expect tab.texts(css(".understated li")) == ["3 Hill Road 30 → 40"]
  tab.click("3 Hill Road")
  expect tab.texts(css(".sum")) == ["40 days"]
}

// 1 Dock Road was off the market for 20 days.
test "each column shows what another gap would give, and pressing it uses that gap" {
  tab = open_small_town("/neighborhoods")
  expect tab.texts(css(".column b")) == ["21", "21", "21", "40", "40", "40", "40", "40", "40"]
  tab.type("Area", "Harbor")
  expect tab.texts(css(".column b"))[2..4] == ["15.5", "65.5"]
  expect tab.attribute(css(".gap-columns > :first-child .true"), "style") == "height: 23.7%;"
  tab.click("Gap of 14 days: 15.5 days to sell")
  expect tab.value("Gap in days") == "14"
  expect tab.texts(css("h1")) == ["Homes sell in 21 days, as advertised"]
  expect tab.is_visible("Every sale here took as long as it advertised.")
}

test "the columns leave out the sales after the day on show" {
  tab = open_small_town("/neighborhoods")
  look_back_to(tab, "2026-09-12")
  expect tab.texts(css(".column b")) == ["10", "10", "10", "110", "110", "110", "110", "110", "110"]
}

test "the worst sale is the one that left out the most days, and not the slowest" {
  var town = Author(today)
  town.begin_home("1 Dock Road", "Harbor")
  town.list(:dana, 110, 300, [:withdrawn(105)])
  town.list(:dana, 100, 300, [:sold(10, 290)])
  town.begin_home("2 Dock Road", "Harbor")
  town.list(:dana, 60, 300, [:withdrawn(30)])
  town.list(:dana, 20, 300, [:sold(10, 290)])
  expect open_town(town, "/neighborhoods").texts(css(".understated li"))
    == ["2 Dock Road 10 → 40", "1 Dock Road 90 → 95"]
}

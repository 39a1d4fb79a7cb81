import test_tabs { css }
import ./small_town { open_small_town }

with test_tabs

test "the understated sales are listed worst first, for the town or for one neighborhood" {
  tab = open_small_town("/neighborhoods")
  expect tab.texts(css(".understated li")) == ["1 Dock Road 10 → 110", "3 Hill Road 30 → 40"]
  tab.type("Area", "Hill")
  expect tab.texts(css(".understated li")) == ["3 Hill Road 30 → 40"]
  tab.click("3 Hill Road")
  expect tab.texts(css(".sum")) == ["40 days"]
}

// 1 Dock Road was off the market for 20 days.
test "each column shows what another gap would give, and pressing it uses that gap" {
  tab = open_small_town("/neighborhoods")
  expect tab.texts(css(".column b")) == ["21", "21", "21", "40", "40", "40", "40", "40", "40"]
  tab.type("Area", "Harbor")
  expect tab.texts(css(".column b"))[2..4] == ["15.5", "65.5"]
  expect tab.attribute(css(".gap-columns > :first-child .true"), "style") == "height: 23.7%;"
  tab.click("Gap of 14 days: 15.5 days to sell")
  expect tab.value("Gap in days") == "14"
  expect tab.texts(css("h1")) == ["Homes sell in 21 days, as advertised"]
  expect tab.is_visible("Every sale here took as long as it advertised.")
}

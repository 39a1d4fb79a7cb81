import test_tabs { css }
import ./browsing { look_back_to, table_rows }
import ./small_town { open_small_town }

with test_tabs

// Its three sales were advertised at 10, 21 and 30 days, and took 110, 21 and 40.
test "the town and each neighborhood with a sale are compared" {
  tab = open_small_town("/neighborhoods")
  expect tab.texts(css("h1")) == ["“Sold in 21 days” really took 40"]
  expect tab.texts(css(".lede dd")) == ["2 of 3", "5.0%", "5.0%"]
  expect table_rows(tab)
    == ["Harbor |  | 15.5 | 65.5 | 2.5% | 12.0% | 2", "Hill |  | 30 | 40 | 5.0% | 5.0% | 1"]
}

test "the bars share one scale" {
  tab = open_small_town("/neighborhoods")
  tab.type("Gap in days", "19")
  expect table_rows(tab)[1] == "Harbor |  | 15.5 | 15.5 | 2.5% | 2.5% | 2"
  expect tab.attribute(css("td .true[style*='100%'] + .advertised"), "style") == "width: 75%;"
  expect tab.count(css("td .day-bar > [style*='38.8%']")) == 2
}

test "before the first sale there's nothing to compare" {
  tab = open_small_town("/neighborhoods")
  look_back_to(tab, "2026-09-11")
  expect tab.texts(css("h1")) == ["Nothing has sold yet"]
  look_back_to(tab, "2026-09-12")
  expect tab.texts(css("h1")) == ["“Sold in 10 days” really took 110"]
  expect tab.texts(css(".lede dd")) == ["1 of 1", "5.0%", "24.0%"]
}

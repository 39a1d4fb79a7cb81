import test_tabs { BrowserTab, css, open_blank_tab, open_tab, wait }

with test_tabs

fn market_figures(tab: BrowserTab) -> List<Text> { tab.texts(css("main .figures dd")) }

test "widening the gap joins the home that was off the market for 120 days, and is remembered" {
  tab = open_tab("/")
  tab.type("Gap in days", "119")
  expect market_figures(tab)[0] == "3 of 7"
  tab.type("Gap in days", "120")
  expect market_figures(tab)[0] == "2 of 7"
  tab.reload()
  expect tab.value("Gap in days") == "120" and market_figures(tab)[0] == "2 of 7"
}

test "with no gap, only listings that overlap are joined" {
  tab = open_tab("/?show=misleading")
  tab.type("Gap in days", "0")
  expect tab.texts(css(".listing h2")) == ["31 Furnace Lane", "40 Chandler Street"]
}

test "each badge can be made to last longer or shorter, and reset" {
  tab = open_tab("/")
  tab.click("Badge rules")
  tab.type("Days for New", "7")
  expect market_figures(tab)[..2] == ["1 of 2", "1 of 3"]
  tab.type("Days for Reduced", "12")
  expect market_figures(tab)[..2] == ["1 of 2", "0 of 2"]
  tab.click("Reset these and the gap")
  expect market_figures(tab)[..2] == ["3 of 7", "1 of 3"]
}

test "the register can be seen as it stood on an earlier day" {
  tab = open_tab("/")
  expect tab.value("As of") == "2027-03-01"
  tab.type("As of", "2027-02-07")
  tab.press("tab")
  expect tab.texts(css(".listing h2")).count(it => it == "40 Chandler Street") == 2
  expect not tab.is_visible("Already sold")
  tab.click("Back to today")
  expect tab.is_visible("Already sold") and tab.value("As of") == "2027-03-01"
}

test "a day that hasn't come, or a half-typed year, leaves the page on today" {
  tab = open_tab("/")
  for typed in ["2031-01-01", "0020-03-01", ""] {
    tab.type("As of", typed)
    tab.focus("Gap in days")
    expect tab.value("As of") == "2027-03-01" and market_figures(tab)[2] == "163 days"
  }
}

test "a page that's left open moves on at midnight" {
  tab = open_tab("/")
  wait(24h)
  expect tab.value("As of") == "2027-03-02"
}

test "today is the day where the editor is" {
  (zone, date) = each(("Pacific/Honolulu", "2027-02-28"), ("America/Anchorage", "2027-03-01"))
  tab = open_blank_tab()
  tab.set_time_zone(zone)
  tab.visit("/")
  expect tab.value("As of") == date
}

const sliders: List<Text> = ["Gap in days", "Days for New", "Days for Reduced", "Least cut"]

// The badges' sliders are in a popover, which closes when the gap's is used.
fn open_badge_rules(tab: BrowserTab) {
  if not tab.is_visible("Days for New") { tab.click("Badge rules") }
}

fn settings(tab: BrowserTab) -> List<Text> {
  open_badge_rules(tab)
  sliders.map(it => tab.value(it))
}

test "the settings start at 90, 14 and 30 days and 0%, and each has its range" {
  tab = open_tab("/")
  expect settings(tab) == ["90", "14", "30", "0"]
  expect sliders.filter_map(it => tab.attribute(it, "min")) == ["0", "1", "1", "0"]
  expect sliders.filter_map(it => tab.attribute(it, "max")) == ["365", "90", "90", "20"]
}

test "changing one setting leaves the others" {
  tab = open_tab("/neighborhoods")
  for chosen in [["50", "50", "50", "5"], ["60", "60", "60", "6"]] {
    for at, slider in sliders {
      var expected = settings(tab)
      expected[at] = chosen[at]
      tab.type(slider, chosen[at])
      expect settings(tab) == expected
    }
  }

  tab.press("escape")
  tab.click(css(".gap-columns > :first-child"))
  expect settings(tab) == ["0", "60", "60", "6"]
}

test "settings from before the least cut still open, and it's remembered and reset like the rest" {
  tab = open_tab("/")
  tab.store(:local, "policy", `{"gap":30,"new_days":14,"reduced_days":30}`)
  tab.reload()
  expect settings(tab) == ["30", "14", "30", "0"]
  tab.type("Least cut", "5")
  tab.reload()
  expect settings(tab) == ["30", "14", "30", "5"]
  tab.click("Reset these and the gap")
  expect settings(tab) == ["90", "14", "30", "0"]
}

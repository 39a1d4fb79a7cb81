// A house isn't called sold when only an apartment has.
import test_tabs { BrowserTab, css }
import ../rules/builders { today }
import ../sample/author { Author, Step }
import ./browsing { look_back_to, marks, verdicts }
import ./small_town { open_town }

with test_tabs

// Both are posted on Dec 1, 2026, and 28 days ago is Feb 1.
fn oak_road(house: [Step], apartment: [Step]) -> Author {
  var town = Author(today)
  town.begin_home("3 Oak Road", "Elmwood")
  town.list(:dana, 90, 500, house)
  town.begin_apartment("Apt 1")
  town.list(:tom, 90, 200, apartment)
  town
}

test "a house that was up when its apartment sold says which sold, and when" {
  tab = open_town(oak_road([], [:sold(28, 190)]), "/")
  expected: List<Text> = [
    "An apartment has sold",
    "The sale of Apt 1 on Feb 1, 2027 ended this effort, but the listing is still up.",
  ]

  expect marks(tab) == expected and tab.texts(css(".listing dd")) == ["90 days", "62 days"]
  expect verdicts(tab)
    == ["3 Oak Road,Elmwood,Dana Whitlock,2026-12-01,500000,500000,90,62,no,no,yes,"]
  tab.click("3 Oak Road")
  expect marks(tab) == expected
}

test "an apartment that was up when its house sold is already sold" {
  tab = open_town(oak_road([:sold(28, 490)], []), "/")
  expect marks(tab)
    == ["Already sold", "A sale on Feb 1, 2027 ended this effort, but the listing is still up."]
}

test "each apartment that sold that day is named once, until the house itself has sold" {
  var town = Author(today)
  town.begin_home("3 Oak Road", "Elmwood")
  town.list(:dana, 90, 500, [])
  town.list(:wen, 20, 400, [:sold(5, 390)])
  for (name, ago) in [("Apt 1", 28), ("Apt 2", 28), ("Apt 3", 25)] {
    town.begin_apartment(name)
    town.list(:tom, 90, 200, [:sold(ago, 190)])
    town.list(:priya, 80, 200, [:sold(ago, 190)])
  }

  tab = open_town(town, "/")
  expect marks(tab)[0] == "Already sold"
  look_back_to(tab, "2027-02-07")
  expect marks(tab) == [
    "An apartment has sold",
    "The sale of Apt 1 and Apt 2 on Feb 1, 2027 ended this effort, but the listing is still up.",
  ]
}

import test_tabs { role }
import ../rules/builders { today }
import ../sample/author { Author }
import ./browsing { table_rows }
import ./small_town { open_small_town, open_town }

with test_tabs

test "each agent's relistings, sales and misleading listings are added up" {
  tab = open_small_town("/agents")
  rows = table_rows(tab)
  expect rows[0] == "Tom Brandt | Fresh Start Estates | 3 | 2 | 2 | 1 | 1 | 50 | "
  expect rows.has("Dana Whitlock | Whitlock & Rowe | 3 | 0 | 1 | 0 | 0 | 0 | ")
  expect rows.has("Wen Zhao | Zhao Property | 1 | 0 | 0 | 1 | 0 | 0 | ")
  expect rows.has("Priya Raman | Harborlight Realty | 0 | 0 | 0 | 0 | 0 | 0 | ")
}

test "an agent is added once, renamed and removed" {
  tab = open_small_town("/agents")
  for _ in 0..2 {
    tab.click("Add an agent")
    tab.type("Full name", "Ada Byrne")
    tab.click("Save agent")
  }

  expect tab.texts(role(:alert)) == ["Ada Byrne is already in the register."]
  tab.click("Cancel")
  tab.click("More for Ada Byrne")
  tab.click("Edit")
  tab.type("Full name", "Ada King")
  tab.click("Save agent")
  expect table_rows(tab).size == 7
  tab.click("More for Ada King")
  tab.click("Remove the agent")
  expect table_rows(tab).size == 6
}

test "an agent who has listings isn't removed" {
  tab = open_small_town("/agents")
  tab.click("More for Tom Brandt")
  tab.click("Remove the agent")
  expect tab.is_visible("Tom Brandt has listings, and so can't be removed.")
  expect table_rows(tab).size == 6
}

test "posting again on the day of withdrawal is a relisting" {
  var town = Author(today)
  town.begin_home("1 Dock Road", "Harbor")
  town.list(:tom, 60, 300, [:withdrawn(20)])
  town.list(:tom, 20, 300, [])
  expect table_rows(open_town(town, "/agents"))[0]
    == "Tom Brandt | Fresh Start Estates | 2 | 1 | 0 | 1 | 0 | 40 | "
}

test "withdrawing and posting again is a relisting, though another agent has the home too" {
  var town = Author(today)
  town.begin_home("1 Dock Road", "Harbor")
  town.list(:dana, 200, 500, [])
  town.list(:tom, 190, 500, [:withdrawn(100)])
  town.list(:tom, 99, 500, [:withdrawn(5)])
  town.list(:tom, 4, 500, [])
  expect table_rows(open_town(town, "/agents"))[0]
    == "Tom Brandt | Fresh Start Estates | 3 | 2 | 0 | 1 | 1 | 196 | "
}

test "a second agent who posts before a withdrawn listing's sale relists only within the gap" {
  (gap, relistings) = each(("34", "0"), ("35", "1"))
  var town = Author(today)
  town.begin_home("1 Dock Road", "Harbor")
  town.list(:dana, 151, 500, [:withdrawn(90), :sold(45, 480)])
  town.list(:tom, 55, 490, [:withdrawn(50)])
  tab = open_town(town, "/agents")
  tab.type("Gap in days", gap)
  expect table_rows(tab)
    .has("Tom Brandt | Fresh Start Estates | 1 | {relistings} | 0 | 0 | 0 | 0 | ")
  expect table_rows(tab).has("Dana Whitlock | Whitlock & Rowe | 1 | 0 | 1 | 0 | 0 | 0 | ")
}

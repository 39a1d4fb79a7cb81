import json
import test_tabs { css, open_tab, role }
import ../rules/builders { today }
import ../sample/author { Author }
import ./browsing {
  add_home, choose, verdicts_file, look_back_to, open_with_elm_listing, restore, verdicts,
}
import ./small_town { open_small_town, open_town }

with test_tabs

test "the sample gives way to an empty register, in which every screen says what to do" {
  tab = open_tab("/")
  tab.click("start your own register")
  tab.reload()
  expect tab.texts(css("h1")) == ["Nothing is for sale"] and tab.count(css(".sample-notice")) == 0
  tab.click("Go to the homes")
  expect tab.is_visible("There are no homes yet. Add one, and then its listings.")
  tab.click("Neighborhoods")
  expect tab.is_visible("Nothing has sold yet")
  tab.click("Agents")
  expect tab.is_visible("There are no agents yet.")

  add_home(tab, "1 Elm Street", "Elmwood")
  tab.click("Add a listing")
  tab.type("New agent's name", "Ada Byrne")
  tab.type("Asking price", "300k")
  tab.click("Save listing")
  tab.click("For sale")
  expect tab.texts(css("h1")) == ["Every listing is what it seems"]
}

test "the editor's own register is replaced only once they agree, and Undo brings it back" {
  tab = open_small_town("/")
  choose(tab, "Load the sample town")
  tab.click("Cancel")
  expect tab.count(css(".listing")) == 2
  choose(tab, "Load the sample town")
  tab.click("Replace")
  expect tab.count(css(".listing")) == 12
  tab.click("Undo")
  expect tab.count(css(".listing")) == 2
}

test "a backup carries the register to another browser" {
  tab = open_small_town("/")
  choose(tab, "Download a backup")
  [backup] = tab.downloads() else panic("one file was downloaded")
  expect backup.name == "register-2027-03-01.json"

  other = open_tab("/", browser: "laptop")
  restore(other, backup.body)
  expect other.texts(css(".listing h2")) == ["4 Field Road", "3 Hill Road"]
  restore(other, backup.body)
  other.click("Replace")
  expect other.count(role(:dialog)) == 0
}

test "a backup holds the whole register, but not the settings or the day on show" {
  tab = open_small_town("/")
  tab.type("Gap in days", "7")
  look_back_to(tab, "2026-06-01")
  choose(tab, "Download a backup")
  expect tab.downloads()[0].text() == tab.stored(:unsent, "register")

  other = open_tab("/", browser: "laptop")
  other.type("Gap in days", "30")
  look_back_to(other, "2026-07-01")
  restore(other, tab.downloads()[0].body)
  expect other.value("Gap in days") == "30" and other.value("As of") == "2027-03-01"
}

test "a backup is named for today, whatever day is on show" {
  tab = open_with_elm_listing()
  look_back_to(tab, "2027-01-15")
  choose(tab, "Download a backup")
  expect tab.downloads().map(it => it.name) == ["register-2027-03-01.json"]
}

test "a register with only agents isn't replaced without asking" {
  tab = open_town(Author(today), "/agents")
  choose(tab, "Start an empty register")
  tab.click("Cancel")
  expect tab.is_visible("Tom Brandt")
}

test "a home that a backup or the browser holds twice is joined" {
  var town = Author(today)
  town.begin_home("12 Elm Street", "Harbor")
  town.list(:dana, 60, 300, [:withdrawn(10)])
  town.begin_home("14 Elm Street", "Harbor")
  town.list(:tom, 5, 300, [])
  twice = json.encode(town.register).replace("14 Elm Street", "12 Elm St")

  tab = open_tab("/")
  if each(true, false) { restore(tab, twice) } else { tab.store(:unsent, "register", twice) }
  expect tab.texts(css(".listing h2")) == ["12 Elm Street"]
  expect tab.texts(css(".listing dd")) == ["5 days", "55 days"]
  expect tab.texts(css(".undeserved s")) == ["New"]
}

test "two homes' listings can have the same id" {
  var town = Author(today)
  for address in ["12 Elm Street", "14 Elm Street"] {
    town.begin_home(address, "Harbor")
    town.list(:dana, 60, 300, [:withdrawn(50)])
    town.list(:dana, 40, 300, [:sold(30, 290)])
    town.list(:dana, 5, 300, [])
  }

  var saved = json.encode(town.register)
  for (second, first) in [(13, 9), (14, 10)] {
    saved = saved.replace("[{second},\{\"id\":{second}", "[{first},\{\"id\":{first}")
  }

  expect saved.split_text(`"id":10`).list().size == 3
  tab = open_tab("/")
  tab.store(:unsent, "register", saved)
  expect tab.texts(css(".listing h2")) == ["12 Elm Street", "14 Elm Street"]
  tab.click("Neighborhoods")
  expect tab.texts(css(".understated a")) == ["12 Elm Street", "14 Elm Street"]
}

test "a file that isn't a backup changes nothing" {
  tab = open_small_town("/")
  restore(tab, each("", "\{}", "Address,Price").bytes)
  expect tab.texts(role(:alert))
    == ["backup.json isn't a backup of a register, or it's damaged. Nothing has changed."]
  expect tab.count(css(".listing")) == 2
}

test "the verdicts download as a spreadsheet" {
  tab = open_tab("/")
  lines = verdicts_file(tab).lines().map(it => it.text())
  expect lines.size == 13
  expect lines[0].ends_with(
    "Address,Neighborhood,Agent,Posted,Price,First price of effort,Advertised days,True days,Deserves New,Deserves Reduced,Left up after a sale,Reference"
  )
  expect lines[3]
    == `"2 Orchard Row, Upper flat",Maple Heights,Marcus Oyelaran,2027-02-17,449000,465000,12,102,no,yes,no,`
  expect lines[7]
    == "40 Chandler Street,Old Harbor,Tom Brandt,2026-12-21,599000,610000,70,109,no,no,yes,"
  expect lines[10]
    == "5 Heron Walk,Riverside,Lucía Ferrer,2027-02-19,489000,489000,10,10,yes,no,no,"
}

test "the spreadsheet has every listing that's up, however few the screen shows" {
  var town = Author(today)
  for number in 1..=120 {
    town.begin_home("{number} Long Road", "Harbor")
    town.list(:dana, number, 300, [])
  }

  tab = open_town(town, each("/", "/?show=misleading&search=7"))
  addresses = verdicts(tab).map(line => line.cut(',').0.text())
  expect addresses == List.filled_by(120, at => "{at + 1} Long Road")
}

test "the spreadsheet doesn't pass on a name as a formula" {
  var town = Author(today)
  town.begin_home("=1+1", "Harbor")
  town.list(:dana, 5, 300, [])
  tab = open_town(town, "/")
  expect verdicts(tab)[0].cut(',').0 == `"'=1+1"`
}

test "a saved register that can't be read isn't passed off as the editor's own" {
  tab = open_tab("/")
  tab.store(:unsent, "register", "\{\"homes\": 3}")
  expect tab.has_text(role(:alert), "can't be read, so this is the sample town")
}

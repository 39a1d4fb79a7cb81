// A town that's small enough to work out by hand, for the page tests to start from.
import json
import test_tabs { BrowserTab, open_tab }
import ../rules/builders { today }
import ../sample/author { Author }

pub fn open_small_town(address: Str) -> BrowserTab {
  var town = Author(today)
  town.begin_home("1 Dock Road", "Harbor")
  town.list(:dana, 300, 500, [:withdrawn(200)])
  town.list(:tom, 180, 400, [:sold(170, 380)])
  town.begin_home("2 Dock Road", "Harbor")
  town.list(:dana, 100, 100, [:sold(79, 100)])
  town.begin_home("3 Hill Road", "Hill")
  town.list(:wen, 90, 200, [])
  town.list(:tom, 80, 200, [:sold(50, 190)])
  town.begin_home("4 Field Road", "Fields")
  town.list(:dana, 60, 300, [:withdrawn(10)])
  town.list(:tom, 5, 300, [])

  open_town(town, address)
}

pub fn open_town(town: Author, address: Str) -> BrowserTab {
  tab = open_tab(address)
  tab.store(:unsent, "register", json.encode(town.register))
  tab
}

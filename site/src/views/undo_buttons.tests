import test_tabs
import ../rules/builders { today }
import ../sample/author { Author }
import ./small_town { open_town }

with test_tabs

test "Undo goes back 100 steps and no further, and a reload forgets them" {
  set_time_limit(120s)
  var town = Author(today)
  town.begin_home("0 Dock Road", "Harbor")
  tab = open_town(town, "/homes/7")
  for number in 1..=101 {
    tab.click("More for this home")
    tab.click("Edit the address")
    tab.type("Address", "{number} Dock Road")
    tab.click("Save home")
  }

  for _ in 0..100 { tab.press("control+z") }
  expect tab.is_visible("1 Dock Road") and tab.is_disabled("Undo") and tab.is_enabled("Redo")
  tab.reload()
  expect tab.is_visible("1 Dock Road") and tab.is_disabled("Redo")
}

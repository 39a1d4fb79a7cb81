import json
import test_tabs { css, open_tab, role }
import ../importing/files { elm_file, file_of }
import ../rules/register { Register }
import ./browsing { choose, open_empty, preview_figures, saved }
import ./small_town { open_small_town }

with test_tabs

const refusal = "Drop one file at a time. Nothing has changed."

test "two files that are dropped together are refused, and the preview of one gives its name" {
  tab = open_empty()
  tab.add_file("january.csv", "text/csv", elm_file())
  tab.add_file("february.csv", "text/csv", file_of(["B2,2027-02-26,withdrawn"]))
  choose(tab, "Import a spreadsheet (CSV)")
  tab.drop_files(css(".drop-zone"), ["january.csv", "february.csv"])
  expect tab.texts(role(:alert)) == [refusal]
  expect tab.count(css("dialog .figures")) == 0 and saved(tab).is_empty()

  tab.drop_files(css(".drop-zone"), ["january.csv"])
  expect tab.texts(css("dialog .file-name")) == ["january.csv"] and tab.count(role(:alert)) == 0
  expect preview_figures(tab) == "1 homes, 2 agents, 2 listings, 3 later events"
  tab.click("Choose another file")
  tab.drop_files(css(".drop-zone"), ["february.csv"])
  expect tab.texts(css("dialog .file-name")) == ["february.csv"]
}

test "wherever files can be dropped, several are refused, whatever is in them" {
  set_time_limit(120s)
  tab = open_small_town("/")
  before = saved(tab)
  tab.add_file("a.csv", "text/csv", elm_file())
  tab.add_file("b.json", "application/json", json.encode(Register()))
  tab.add_file("c.json", "application/json", json.encode(before))
  tab.add_file("d.png", "image/png", [0xff])
  names = ["a.csv", "b.json", "c.json", "d.png"]

  // Every item of the menu is opened, so that one which is added later is tried too.
  var zones = 0
  tab.click("Backups and files")
  items = tab.texts(role(:menuitem))
  tab.press("escape")
  for item in items {
    for first in names {
      choose(tab, item)
      if tab.count(css(".drop-zone")) == 0 {
        tab.press("escape")
        break
      }

      zones += 1
      others = names.filter(it => it != first)
      tab.drop_files(css(".drop-zone"), [first] + others[..1 + zones % 3])
      expect tab.texts(role(:alert)) == [refusal] and saved(tab) == before
      tab.click("Cancel")
    }
  }

  expect zones == 2 * names.size
}

test "two backups are refused, even over the sample town, which is replaced without asking" {
  tab = open_tab("/")
  for name in ["a.json", "b.json"] {
    tab.add_file(name, "application/json", json.encode(Register()))
  }

  choose(tab, "Restore a backup")
  tab.drop_files(css(".drop-zone"), ["a.json", "b.json"])
  expect tab.texts(role(:alert)) == [refusal] and tab.stored(:unsent, "register") is none
}

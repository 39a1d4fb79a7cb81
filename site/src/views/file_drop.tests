import json
import test_tabs { BrowserTab, css, role }
import ../importing/files { elm_file, file_of }
import ../rules/register { Register }
import ./browsing { choose, figures, open_empty, saved }
import ./small_town { open_small_town }

with test_tabs

const refusal = "Drop one file at a time. Nothing has changed."

test "two files that are dropped together are refused, and the preview of one gives its name" {
  tab = open_empty()
  tab.add_file("january.csv", "text/csv", elm_file())
  tab.add_file("february.csv", "text/csv", file_of(["B2,2027-02-26,withdrawn"]))
  choose(tab, "Import a spreadsheet (CSV)")
  tab.drop_files(css(".drop-zone"), ["january.csv", "february.csv"])
  expect tab.texts(role(:alert)) == [refusal]
  expect tab.count(css("dialog .figures")) == 0 and saved(tab).is_empty()

  tab.drop_files(css(".drop-zone"), ["january.csv"])
  expect tab.texts(css("dialog .file-name")) == ["january.csv"] and tab.count(role(:alert)) == 0
  expect figures(tab) == "1 homes, 2 agents, 2 listings, 3 later events"
  tab.click("Choose another file")
  tab.drop_files(css(".drop-zone"), ["february.csv"])
  expect tab.texts(css("dialog .file-name")) == ["february.csv"]
}

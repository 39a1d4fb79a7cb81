import test_tabs { css, open_tab }
import ../importing/files { file_of }
import ./browsing { choose }

with test_tabs

// Each home has an agent and a neighborhood of its own, which is the most that there is to match.
fn large_file(homes: Int) -> Text {
  var rows = List<Text>()
  for n in 1..=homes {
    place = "{n} Long Road,,Area {n},Agent {n}"
    rows.extend([
      "B{n},2027-02-24,posted,490000,{place}",
      "A{n},2026-12-01,withdrawn",
      "A{n},2026-11-01,price,480000",
      "A{n},2026-10-01,posted,500000,{place}",
    ])
  }

  file_of(rows.map(it => it[..]))
}

test "a file of 10,000 rows goes in, and is there after a reload" {
  set_time_limit(120s)
  tab = open_tab("/")
  tab.add_file("export.csv", "text/csv", large_file(2500))
  choose(tab, "Import a spreadsheet (CSV)")
  tab.drop_files(css(".drop-zone"), ["export.csv"])
  expect tab.texts(css("dialog .figures dd"))
    == ["2,500", "0", "2,500", "5,000", "0", "5,000", "0", "0"]
  tab.click("Import")
  tab.reload()
  expect tab.is_visible("All (2500)")
  expect tab.texts(css(".listing:first-child dd")) == ["5 days", "66 days"]
}

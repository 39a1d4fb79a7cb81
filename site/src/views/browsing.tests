// Steps that the page tests share. A test's clock starts on March 1, 2027, and the sample's dates
// count back from there.
import json
import test_tabs { BrowserTab, css, open_tab }
import ../importing/files { file_of }
import ../rules/register { Register }

pub fn open_home(address: Str) -> BrowserTab {
  tab = open_tab("/")
  tab.click(css(".listing h2 a", text: address))
  tab
}

pub fn look_back_to(tab: BrowserTab, date: Str) {
  tab.type("As of", date)
  tab.focus("Gap in days")
}

pub fn add_home(tab: BrowserTab, address: Str, neighborhood: Str) {
  tab.click("Homes")
  tab.click("Add a home")
  tab.type("Address", address)
  tab.type("Neighborhood", neighborhood)
  tab.click("Save home")
}

pub fn add_listing(tab: BrowserTab, posted: Str, price: Str) {
  tab.click("Add a listing")
  tab.type("Posted on", posted)
  tab.type("Asking price", price)
  tab.click("Save listing")
}

pub fn restore(tab: BrowserTab, contents: [u8]) {
  tab.add_file("backup.json", "application/json", contents)
  choose(tab, "Restore a backup")
  tab.drop_files(css(".drop-zone"), ["backup.json"])
}

// Each row of the table on show, with bars between its cells.
pub fn table_rows(tab: BrowserTab) -> List<Text> {
  tab.texts(css("tbody td")).chunks(tab.count(css("thead th"))).map(row => row.join(" | "))
}

// The badges and other marks that are on show, each listing's followed by its reasons.
pub fn marks(tab: BrowserTab) -> List<Text> { tab.texts(css(".flag, .findings li")) }

// Goes to Homes, and reads its addresses.
pub fn listed_addresses(tab: BrowserTab) -> List<Text> {
  tab.click("Homes")
  tab.texts(css("tbody a")).sorted()
}

pub fn open_empty() -> BrowserTab {
  tab = open_tab("/")
  tab.click("start your own register")
  tab.reload()
  tab
}

// Opens a menu, and chooses one of its items.
pub fn choose(tab: BrowserTab, item: Str, from: Str = "Backups and files") {
  tab.click(from)
  tab.click(item)
}

pub fn show_preview(tab: BrowserTab, file: [u8]) {
  tab.add_file("export.csv", "text/csv", file)
  choose(tab, "Import a spreadsheet (CSV)")
  tab.drop_files(css(".drop-zone"), ["export.csv"])
}

pub fn import_file(tab: BrowserTab, file: Str) {
  show_preview(tab, file)
  tab.click("Import")
}

// Ann Lee posted A1 for 12 Elm Street on December 1, 2026 at $500,000. Any more rows go in with it.
pub fn open_with_elm_listing(more: [Str] = []) -> BrowserTab {
  tab = open_empty()
  import_file(tab, file_of(["A1,2026-12-01,posted,500000,12 Elm Street,,Elmwood,Ann Lee"] + more))
  tab
}

// Those of the preview's figures that aren't 0.
pub fn preview_figures(tab: BrowserTab) -> Text {
  (labels, counts) = (tab.texts(css("dialog .figures dt")), tab.texts(css("dialog .figures dd")))
  expect counts.size == 8
  all = List.filled_by(counts.size, at => "{counts[at]} {labels[at].lower_ascii()}")
  all.filter(it => not it.starts_with("0 ")).join(", ")
}

pub fn problems(tab: BrowserTab) -> List<Text> { tab.texts(css(".problems tbody td")) }

pub fn verdicts_file(tab: BrowserTab) -> Text {
  choose(tab, "Download the verdicts (CSV)")
  sheet = tab.downloads().last() else panic("it was downloaded")
  sheet.text()
}

// The spreadsheet's lines, without its headings.
pub fn verdicts(tab: BrowserTab) -> List<Text> {
  verdicts_file(tab).lines()[1..].map(it => it.text())
}

pub fn saved(tab: BrowserTab) -> Register {
  json.decode<Register>(tab.stored(:unsent, "register") else panic("a register is saved"))
}

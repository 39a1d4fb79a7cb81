// Steps that the page tests share. A test's clock starts on March 1, 2027, and the sample's dates
// count back from there.
import test_tabs { BrowserTab, css, open_tab }

pub fn open_home(address: Str) -> BrowserTab {
  tab = open_tab("/")
  tab.click(css(".listing h2 a", text: address))
  tab
}

pub fn look_back_to(tab: BrowserTab, date: Str) {
  tab.type("As of", date)
  tab.focus("Gap in days")
}

pub fn add_home(tab: BrowserTab, address: Str, neighborhood: Str) {
  tab.click("Homes")
  tab.click("Add a home")
  tab.type("Address", address)
  tab.type("Neighborhood", neighborhood)
  tab.click("Save home")
}

pub fn add_listing(tab: BrowserTab, posted: Str, price: Str) {
  tab.click("Add a listing")
  tab.type("Posted on", posted)
  tab.type("Asking price", price)
  tab.click("Save listing")
}

pub fn restore(tab: BrowserTab, contents: [u8]) {
  tab.add_file("backup.json", "application/json", contents)
  tab.click("Backups and files")
  tab.click("Restore a backup")
  tab.drop_files(css(".drop-zone"), ["backup.json"])
}

// Each row of the table on show, with bars between its cells.
pub fn table_rows(tab: BrowserTab) -> List<Text> {
  tab.texts(css("tbody td")).chunks(tab.count(css("thead th"))).map(row => row.join(" | "))
}

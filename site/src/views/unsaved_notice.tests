import json
import test_tabs { BrowserTab, css, open_tab, wait }
import ../importing/files { file_of }
import ../rules/register { Register }
import ./browsing { add_home, choose, import_file, open_empty, restore }

with test_tabs

fn is_warning(tab: BrowserTab) -> Bool { tab.count(css(".unsaved")) == 1 }

fn addresses_in(register: Register) -> List<Text> {
  register.homes.map((_, home) => home.address).sorted()
}

// The homes in the backup that the warning offers.
fn offered(tab: BrowserTab) -> List<Text> {
  tab.click(css(".unsaved button"))
  backup = tab.downloads().last() else panic("it was downloaded")
  addresses_in(json.decode<Register>(backup.text()))
}

fn on_show(tab: BrowserTab) -> List<Text> {
  tab.click("Homes")
  tab.texts(css("tbody a")).sorted()
}

fn home_file(address: Str) -> Text {
  file_of(["{address},2027-02-20,posted,300000,{address},,Elmwood,Cy Dunn"])
}

test "every screen warns that the register isn't saved, and offers it, until a save works" {
  set_time_limit(120s)
  tab = open_empty()
  add_home(tab, "12 Elm Street", "Elmwood")
  expect not is_warning(tab)
  tab.set_storage_full(true)
  import_file(tab, home_file("3 Ash Lane"))
  expect tab.texts(css("[data-kind=warning]")).any(it => it.contains("The import isn't saved"))
  expect tab.count(css("[data-kind=success]")) == 0 and not tab.screen().contains("Imported")

  wait(10m)
  add_home(tab, "9 Pine Road", "Elmwood")
  expect tab.texts(css("h1")) == ["9 Pine Road"] and is_warning(tab)
  for screen in ["For sale", "Homes", "Neighborhoods", "Agents"] {
    tab.click(screen)
    expect tab.texts(css(".unsaved button")) == ["Download a backup"]
  }

  expect offered(tab) == ["12 Elm Street", "3 Ash Lane", "9 Pine Road"] and is_warning(tab)

  tab.set_storage_full(false)
  add_home(tab, "5 Oak Road", "Elmwood")
  expect not is_warning(tab)
  import_file(tab, home_file("5 Oak Road"))
  expect tab.texts(css("[data-kind=success]")).any(it => it.contains("Imported the file"))
  tab.reload()
  expect on_show(tab) == ["12 Elm Street", "3 Ash Lane", "5 Oak Road", "9 Pine Road"]
}

test "discarding an unreadable register makes room, and the one on show is saved at once" {
  tab = open_tab("/")

  // It's still where it was saved, or else has been set aside.
  tab.store(:unsent, each("register", "register.unread"), "damaged")
  tab.reload()
  tab.set_storage_full(true)
  choose(tab, "Start an empty register")
  add_home(tab, "1 Elm Street", "Elmwood")
  expect tab.count(css(".unread")) == 1 and is_warning(tab)

  tab.click("Discard it")
  tab.set_storage_full(false)
  tab.click("Discard")
  expect tab.count(css(".unread")) == 0 and not is_warning(tab)
  tab.reload()
  expect tab.count(css(".unread")) == 0 and on_show(tab) == ["1 Elm Street"]
}

test "a backup that's restored but not saved isn't reported as a plain success" {
  tab = open_tab("/")
  is_full = each(true, false)
  tab.set_storage_full(is_full)
  restore(tab, json.encode(Register()))
  expect is_warning(tab) == is_full
  expect tab.count(css("[data-kind=warning]")) == Int(is_full)
  expect tab.count(css("[data-kind=success]")) == Int(not is_full)
}

import json
import random
import test_tabs { BrowserTab, css, open_tab, wait }
import ../importing/files { file_of }
import ../rules/names { Name }
import ../rules/register { Register }
import ./browsing { add_home, choose, import_file, listed_addresses, open_empty, restore }

with test_tabs

fn is_warning(tab: BrowserTab) -> Bool { tab.count(css(".unsaved")) == 1 }

fn addresses_in(register: Register) -> List<Text> {
  register.homes.map((_, home) => home.address).sorted()
}

// The homes in the backup that the warning offers.
fn offered_addresses(tab: BrowserTab) -> List<Text> {
  tab.click(css(".unsaved button"))
  backup = tab.downloads().last() else panic("it was downloaded")
  addresses_in(json.decode<Register>(backup.text()))
}

fn home_file(address: Str) -> Text {
  file_of(["{address},2027-02-20,posted,300000,{address},,Elmwood,Cy Dunn"])
}

test "every screen warns that the register isn't saved, and offers it, until a save works" {
  set_time_limit(120s)
  tab = open_empty()
  add_home(tab, "12 Elm Street", "Elmwood")
  expect not is_warning(tab)
  tab.set_storage_full(true)
  import_file(tab, home_file("3 Ash Lane"))
  expect tab.texts(css("[data-kind=warning]")).any(it => it.contains("The import isn't saved"))
  expect tab.count(css("[data-kind=success]")) == 0 and not tab.screen().contains("Imported")

  wait(10m)
  add_home(tab, "9 Pine Road", "Elmwood")
  expect tab.texts(css("h1")) == ["9 Pine Road"] and is_warning(tab)
  for screen in ["For sale", "Homes", "Neighborhoods", "Agents"] {
    tab.click(screen)
    expect tab.texts(css(".unsaved button")) == ["Download it as a backup"]
  }

  expect offered_addresses(tab) == ["12 Elm Street", "3 Ash Lane", "9 Pine Road"]
    and is_warning(tab)

  tab.set_storage_full(false)
  add_home(tab, "5 Oak Road", "Elmwood")
  expect not is_warning(tab)
  import_file(tab, home_file("5 Oak Road"))
  expect tab.texts(css("[data-kind=success]")).any(it => it.contains("Imported the file"))
  tab.reload()
  expect listed_addresses(tab) == ["12 Elm Street", "3 Ash Lane", "5 Oak Road", "9 Pine Road"]
}

test "discarding an unreadable register makes room, and the one on show is saved at once" {
  tab = open_tab("/")

  // It's still where it was saved, or else has been set aside.
  tab.store(:unsent, each("register", "register.unread"), "damaged")
  tab.reload()
  tab.set_storage_full(true)
  choose(tab, "Start an empty register")
  add_home(tab, "1 Elm Street", "Elmwood")
  expect tab.count(css(".unreadable")) == 1 and is_warning(tab)

  tab.click("Discard it")
  tab.set_storage_full(false)
  tab.click("Discard")
  expect tab.count(css(".unreadable")) == 0 and not is_warning(tab)
  tab.reload()
  expect tab.count(css(".unreadable")) == 0 and listed_addresses(tab) == ["1 Elm Street"]
}

test "a backup that's restored but not saved isn't reported as a plain success" {
  tab = open_tab("/")
  is_full = each(true, false)
  tab.set_storage_full(is_full)
  restore(tab, json.encode(Register()))
  expect is_warning(tab) == is_full
  expect tab.count(css("[data-kind=warning]")) == Int(is_full)
  expect tab.count(css("[data-kind=success]")) == Int(not is_full)
}

test "Undo in a tab that isn't saved doesn't erase what another has saved since" {
  (tab, other) = (open_empty(), open_tab("/"))
  add_home(tab, "1 Elm Street", "Elmwood")
  tab.set_storage_full(true)
  add_home(tab, "2 Elm Street", "Hill")
  add_home(tab, "4 Elm Street", "Hill")
  tab.set_storage_full(false)
  add_home(other, "3 Elm Street", "Harbor")
  for button in ["Undo", "Redo"] {
    tab.click(button)
    expect is_warning(tab) and listed_addresses(other) == ["1 Elm Street", "3 Elm Street"]
  }

  expect offered_addresses(tab) == ["1 Elm Street", "2 Elm Street", "4 Elm Street"]
}

test "a tab that isn't saved doesn't take another's register for the one that can't be read" {
  tab = open_tab("/")
  tab.store(:unsent, "register", "damaged")
  tab.set_storage_full(true)
  choose(tab, "Start an empty register")
  tab.set_storage_full(false)
  other = open_tab("/")
  choose(other, "Start an empty register")
  add_home(other, "3 Elm Street", "Harbor")

  expect tab.count(css(".unreadable")) == 1
  tab.click("Discard it")
  tab.click("Discard")
  expect tab.count(css(".unreadable")) == 0 and is_warning(tab)
  other.reload()
  expect listed_addresses(other) == ["3 Elm Street"]
}

type Step =
  | add
  | start_empty
  | undo
  | redo
  | discard
  | reload
  | fill_up
  | make_room
  | damage
  | save_elsewhere

// Those that make for trouble come up more often.
const steps: List<Step> = Step.all + [:add, :undo, :discard, :fill_up, :save_elsewhere]

// The work is adding agents, whose form is the quickest to fill in. The sample town's are left out.
fn stored_work(tab: BrowserTab) -> List<Text> {
  stored = json.try_decode<Register>(tab.stored(:unsent, "register") else "") else Register()
  stored.agents.map((_, it) => it.name).filter(it => it.starts_with("Agent")).sorted()
}

fn shown_work(tab: BrowserTab) -> List<Text> {
  tab.texts(css("tbody td:first-child")).filter(it => it.starts_with("Agent")).sorted()
}

fn take_step(tab: BrowserTab, step: Step, name: Name) {
  match step {
    :add => {
      tab.click("Add an agent")
      tab.type("Full name", name)
      tab.click("Save agent")
    }
    :start_empty => {
      choose(tab, "Start an empty register")
      if tab.is_visible("Replace") { tab.click("Replace") }
    }
    :undo => if not tab.is_disabled("Undo") { tab.click("Undo") }
    :redo => if not tab.is_disabled("Redo") { tab.click("Redo") }
    :discard => if tab.count(css(".unreadable")) > 0 {
      tab.click(css(".unreadable:first-child button", text: "Discard it"))
      tab.click("Discard")
    }
    :reload => tab.reload()
    :fill_up => tab.set_storage_full(true)
    :make_room => tab.set_storage_full(false)
    :damage => tab.store(:unsent, "register", "damaged before {name}")
    :save_elsewhere => {
      var theirs = Register()
      _ = theirs.put_agent(none, name, "")
      tab.store(:unsent, "register", json.encode(theirs))
    }
  }
}

test "whatever happens, the page warns of work that a reload would lose, and erases none unseen" {
  set_time_limit(120s)
  var rng = random.new(each(0..24))
  tab = open_tab("/agents")
  var theirs: List<Text>? = none
  for number in 1..=16 {
    step = steps[rng.below(steps.size)]
    take_step(tab, step, "Agent {number}")
    tab.click("Agents")
    (shown, stored) = (shown_work(tab), stored_work(tab))
    if shown != stored { expect is_warning(tab) }

    // Another tab's work isn't written over by one that has never shown it.
    if step == :save_elsewhere { theirs = stored }
    if step == :damage or theirs == shown { theirs = none }
    if theirs is some(unseen) { expect stored == unseen }
  }
}

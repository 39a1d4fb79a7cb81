import test_tabs { css, open_tab, role }
import ./browsing { add_home, choose, listed_addresses, open_empty, open_home, restore }

with test_tabs

test "a new home opens with an empty history, and is still there after a reload" {
  tab = open_tab("/")
  add_home(tab, " 12  Elm Street", "old harbor")
  tab.reload()
  expect tab.texts(css("hgroup > *")) == ["12 Elm Street", "Old Harbor"]
  expect tab.is_visible("It has never been listed.")
}

test "a home needs an address that's new, and the form keeps what was typed" {
  tab = open_tab("/")
  add_home(tab, " ", "Larkfield")
  expect tab.texts(role(:alert)) == ["Enter the address."]
  tab.type("Address", "8 quay st.")
  tab.click("Save home")
  expect tab.has_text(role(:alert), "8 Quay Street is already in the register.")
  expect tab.value("Neighborhood") == "Larkfield"
  tab.click("Cancel")
  expect tab.is_disabled("Undo")
}

test "an address that's pasted from a web page isn't taken for another" {
  tab = open_tab("/")
  add_home(tab, "8 O'Dell Street", "Old Harbor")
  add_home(
    tab,
    each("8\u{a0}Quay Street", "8 Quay\u{200b} Street", "8 O’Dell Street"),
    "Old Harbor",
  )
  expect tab.texts(role(:alert)).any(it => it.contains("Street is already in the register."))
}

test "an address can be corrected" {
  tab = open_home("8 Quay Street")
  choose(tab, "Edit the address", from: "More for this home")
  tab.type("Address", "8a Quay Street")
  tab.click("Save home")
  expect tab.texts(css("hgroup > *")) == ["8a Quay Street", "Old Harbor"]
  expect tab.texts(css(".sum")) == ["132 days"]
}

test "a house is divided, and an apartment is renamed and removed" {
  tab = open_home("8 Quay Street")
  choose(tab, "Divide into apartments", from: "More for this home")
  tab.type("Name or number", "Flat 1")
  tab.click("Save apartment")
  choose(tab, "Rename", from: "More for Flat 1")
  tab.type("Name or number", "Basement")
  tab.click("Save apartment")
  expect tab.texts(css(".part h2")) == ["The whole house", "Basement"]
  choose(tab, "Remove the apartment", from: "More for Basement")
  expect tab.texts(css(".part h2")) == ["Selling efforts"]
}

test "an apartment can't be added again with a full stop in its name" {
  tab = open_home("2 Orchard Row, Upper flat")
  for name in ["Apt 2", "Apt. 2"] {
    choose(tab, "Add an apartment", from: "More for this home")
    tab.type("Name or number", name)
    tab.click("Save apartment")
  }

  expect tab.texts(role(:alert)) == ["Apt 2 is already in the register."]
}

test "an apartment that has listings isn't removed" {
  tab = open_home("2 Orchard Row, Upper flat")
  choose(tab, "Remove the apartment", from: "More for Garden flat")
  expect tab.is_visible("Garden flat has listings, and so can't be removed.")
  expect tab.count(css(".part")) == 4
}

test "removing a home can be undone and redone, by button or by key" {
  tab = open_home("8 Quay Street")
  choose(tab, "Remove the home and its listings", from: "More for this home")
  expect tab.address() == "/homes"
  tab.click("For sale")
  expect tab.count(css(".listing")) == 11
  tab.click("Undo")
  expect tab.count(css(".listing")) == 12 and tab.is_disabled("Undo")
  tab.press("control+shift+z")
  expect tab.count(css(".listing")) == 11
  tab.press("control+z")
  expect tab.count(css(".listing")) == 12
}

test "two tabs keep each other's changes, and neither can undo the other's" {
  (first, second) = (open_tab("/"), open_tab("/homes"))
  second.click("Add a home")
  second.type("Address", "2 Elm Street")
  second.type("Neighborhood", "Elmwood")
  add_home(first, "1 Elm Street", "Elmwood")
  expect first.is_enabled("Undo")
  second.click("Save home")
  first.click("Homes")
  first.type(css("input[type=search]"), "elmwood")
  expect first.texts(css(".row-link")) == ["1 Elm Street", "2 Elm Street"]
  expect first.is_disabled("Undo")
}

test "Apt 2 can't be added again under another word, but Flat 2 and Apt 21 can" {
  tab = open_tab("/")
  add_home(tab, "12 Elm Street", "Harbor")
  choose(tab, "Divide into apartments", from: "More for this home")
  tab.type("Name or number", "Apt 2")
  tab.click("Save apartment")
  for name in ["Apartment 2", "Unit 2", "#2", "# 2", "Apt. #2"] {
    choose(tab, "Add an apartment", from: "More for this home")
    tab.type("Name or number", name)
    tab.click("Save apartment")
    expect tab.texts(role(:alert)) == ["Apt 2 is already in the register."]
    tab.click("Cancel")
  }

  for name in ["Flat 2", "Apt 21"] {
    choose(tab, "Add an apartment", from: "More for this home")
    tab.type("Name or number", name)
    tab.click("Save apartment")
  }

  expect tab.texts(css(".part h2")) == ["The whole house", "Apt 2", "Flat 2", "Apt 21"]
  add_home(tab, "12 Elm St #2", "Harbor")
  expect tab.has_text(role(:alert), "12 Elm Street, Apt 2 is already in the register.")
}

test "apartment E and a house on King Street East are both taken, and open with no warning" {
  tab = open_empty()
  is_house_first = each(true, false)
  if is_house_first { add_home(tab, "12 King Street East", "Corktown") }
  add_home(tab, "12 King Street", "Old Town")
  choose(tab, "Divide into apartments", from: "More for this home")
  tab.type("Name or number", "E")
  tab.click("Save apartment")
  if not is_house_first { add_home(tab, "12 King Street East", "Corktown") }
  expect tab.count(css("dialog .alert")) == 0
  choose(tab, "Download a backup")

  other = open_tab("/", browser: "laptop")
  restore(other, tab.downloads()[0].body)
  expect listed_addresses(other) == ["12 King Street East", "12 King Street, E"]
  expect other.count(css(".conflicts")) == 0
}

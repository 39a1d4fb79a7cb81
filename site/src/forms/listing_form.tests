import test_tabs { BrowserTab, css, open_tab, role }
import ../rules/builders { today }
import ../sample/author { Author }
import ../views/browsing {
  add_home, add_listing, look_back_to, open_home, open_with_elm_listing, verdicts,
}
import ../views/small_town { open_town }

with test_tabs

test "the form says what the rules will make of a second agent's listing" {
  tab = open_home("8 Quay Street")
  tab.click("Add a listing")
  joins =
    "This joins the effort that began on Oct 2, 2026, so it starts with 132 days on the market."
  expect tab.texts(css(".forecast")) == [joins]
  tab.type("Asking price", "515k")
  expect tab.texts(css(".forecast")) == [
    "{joins} It isn't a true cut unless it goes below $515,000, which was asked on Nov 11, 2026.",
  ]
  tab.type("Asking price", "510k")
  expect tab.texts(css(".forecast"))
    == ["{joins} It's a true cut, $5,000 below the lowest earlier price."]

  tab.type("Agent", "Wen Zhao, Zhao Property")
  tab.click("Save listing")
  expect tab.texts(css(".record h4")) == ["Wen Zhao", "Tom Brandt", "Priya Raman"]
  expect tab.texts(css(".effort dd")) == ["132 days", "$510,000", "−$30,000 (5.6%)"]
  expect tab.count(css(".record:first-child .missed")) == 1
}

test "an apartment's listing joins that apartment's effort alone" {
  tab = open_home("2 Orchard Row, Upper flat")
  tab.click("Add a listing")
  tab.type("What's for sale", "Upper flat")
  expect tab.has_text(css(".forecast"), "starts with 102 days")
  tab.type("What's for sale", "Garden flat")
  expect tab.texts(css(".forecast")) == ["This starts a new selling effort."]
  tab.type("Asking price", "300k")
  tab.click("Save listing")
  expect tab.texts(css(".sum")) == ["110 days", "60 days", "0 days", "102 days", "6 days"]
}

test "a new listing starts with the agent who listed the home last" {
  tab = open_with_elm_listing(more: [
    "A1,2027-01-10,withdrawn",
    "B2,2027-02-24,posted,500000,12 Elm Street,,,Bob Ray",
  ])

  tab.click("12 Elm Street")
  add_listing(tab, "2027-03-01", "500k")
  expect tab.texts(css(".record h4")) == ["Bob Ray", "Bob Ray", "Ann Lee"]
}

test "a new agent is added with their listing, and Undo takes both back" {
  tab = open_home("8 Quay Street")
  tab.click("Add a listing")
  tab.type("Agent", "A new agent…")
  tab.type("Asking price", "500k")
  tab.click("Save listing")
  expect tab.texts(role(:alert)) == ["Enter the new agent's name."]
  tab.type("New agent's name", "Ada Byrne")
  tab.click("Save listing")
  expect tab.texts(css(".record h4"))[0] == "Ada Byrne"
  tab.click("Undo")
  tab.click("Add a listing")
  expect tab.count(css("option")) == 7 and tab.count(css(".record")) == 2
}

test "a listing needs a price, and a day that has come" {
  tab = open_tab("/")
  add_home(tab, "1 Elm Street", "Elmwood")
  add_listing(tab, "2027-03-02", "400,000")
  expect tab.texts(role(:alert))
    == ["Check the day it was posted, which has to be between 1970 and today."]
  tab.type("Posted on", "2027-02-01")
  tab.type("Asking price", "a lot")
  tab.click("Save listing")
  expect tab.texts(role(:alert)) == ["Enter a price in whole dollars, such as 450,000."]
  tab.press("escape")
  expect tab.is_visible("It has never been listed.")
}

test "saving a listing that's later than the day on show comes back to today" {
  tab = open_home("8 Quay Street")
  look_back_to(tab, "2026-12-01")
  add_listing(tab, "2027-01-01", "500k")
  expect tab.value("As of") == "2027-03-01" and tab.count(css(".effort .record")) == 3
}

test "the forecast follows the gap" {
  var town = Author(today)
  town.begin_home("1 Dock Road", "Harbor")
  town.list(:dana, 60, 300, [:withdrawn(20)])
  (gap, forecast) = each(
    ("19", "This starts a new selling effort."),
    (
      "20",
      "This joins the effort that began on Dec 31, 2026, so it starts with 40 days on the market. It's a true cut, $10,000 below the lowest earlier price.",
    ),
  )

  tab = open_town(town, "/homes/7")
  tab.type("Gap in days", gap)
  tab.click("Add a listing")
  tab.type("Asking price", "290k")
  expect tab.texts(css(".forecast")) == [forecast]
}

fn correct_relisted_flat() -> BrowserTab {
  var town = Author(today)
  town.begin_home("1 Dock Road", "Harbor")
  town.begin_apartment("Flat 1")
  town.list(:wen, 60, 300, [:withdrawn(20)])
  town.list(:tom, 10, 300, [])
  tab = open_town(town, "/homes/7")
  tab.click("More for Wen Zhao's listing of Dec 31, 2026")
  tab.click("Correct the listing")
  tab
}

test "a correction starts from the listing's own agent, apartment, day and price" {
  tab = correct_relisted_flat()
  before = tab.stored(:unsent, "register")
  expect tab.texts(css(".forecast")) == ["This starts a new selling effort."]
  tab.click("Save listing")
  expect tab.count(role(:dialog)) == 0 and tab.is_disabled("Undo")
  expect tab.stored(:unsent, "register") == before
}

test "a new agent isn't added if their listing is refused" {
  tab = correct_relisted_flat()
  tab.type("Agent", "A new agent…")
  tab.type("New agent's name", "Ada Byrne")
  tab.type("Posted on", "2027-02-20")
  tab.click("Save listing")
  expect tab.texts(role(:alert)) == ["A listing can't end before it's posted."]
  tab.type("Posted on", "2027-01-01")
  tab.click("Save listing")
  expect tab.texts(css(".record h4")) == ["Tom Brandt", "Ada Byrne"]
}

test "a reference can be typed, changed and cleared, and goes wherever its listing is shown" {
  tab = correct_relisted_flat()
  tab.type("Reference, if any", " A1 ")
  tab.click("Save listing")
  expect tab.texts(css(".reference")) == ["Reference A1"]

  tab.click("More for Tom Brandt's listing of Feb 19, 2027")
  tab.click("Correct the listing")
  tab.type("Reference, if any", "a1")
  tab.click("Save listing")
  expect tab.texts(role(:alert))
    == ["A listing of 1 Dock Road, Flat 1 already has the reference A1."]
  tab.type("Reference, if any", "B2")
  tab.click("Save listing")

  tab.click("More for Wen Zhao's listing of Dec 31, 2026")
  tab.click("Correct the listing")
  expect tab.value("Reference, if any") == "A1"
  tab.type("Reference, if any", "")
  tab.click("Save listing")
  expect tab.texts(css(".reference")) == ["Reference B2"]

  tab.click("For sale")
  tab.type("Search the listings", "b2")
  expect tab.texts(css(".listing hgroup p")) == ["Harbor · Tom Brandt · B2"]
  tab.type("Search the listings", "a1")
  expect tab.is_visible("No listing matches.")
  expect verdicts(tab)[0].ends_with(",no,B2")
}

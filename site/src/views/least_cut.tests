// The least cut, from the forms to the badges and their reasons.
import csv
import test_tabs { BrowserTab, css, open_tab }
import ./browsing { add_home, verdicts_file, look_back_to, marks, open_with_elm_listing }

with test_tabs

fn set_least_cut(tab: BrowserTab, percent: Int) {
  tab.click("Badge rules")
  tab.type("Least cut", "{percent}")
  tab.press("escape")
}

fn fill_listing(tab: BrowserTab, agent: Str, date: Str, price: Str) {
  tab.click("Add a listing")
  tab.type("Agent", "A new agent…")
  tab.type("New agent's name", agent)
  tab.type("Posted on", date)
  tab.type("Asking price", price)
}

fn open_posted(price: Str = "500,000") -> BrowserTab {
  tab = open_tab("/")
  tab.click("start your own register")
  set_least_cut(tab, 2)
  add_home(tab, "12 Elm Street", "Elmwood")
  fill_listing(tab, "Ann Lee", "2026-12-01", price)
  tab.click("Save listing")
  tab
}

// Returns what the form said before it was saved.
fn cut(tab: BrowserTab, date: Str, price: Str) -> Text {
  tab.click("Change price")
  tab.type("New price", price)
  tab.type("Changed on", date)
  forecast = tab.texts(css(".forecast")).join("")
  tab.click("Save")
  forecast
}

// One cell of the verdicts, when just one listing is up.
fn verdict(tab: BrowserTab, column: Str = "Deserves Reduced") -> Text {
  [headings, row] = csv.rows(verdicts_file(tab), ',') else panic("one listing is up")
  row[headings.find_where(it => it == column) else panic("it has that column")]
}

fn refused(price: Str, enough: Str) -> List<Text> {
  [
    "Reduced (not deserved)",
    "Not reduced: the cut to ${price} is too small. ${enough} or less would have been enough.",
  ]
}

test "a dollar off is a true cut, but earns Reduced only if the least cut is 0" {
  tab = open_posted()
  expect cut(tab, "2027-02-20", "499,999")
    == "It's a true cut, $1 below the lowest earlier price. The cut is too small to earn Reduced, which takes $490,000 or less."
  expect marks(tab) == refused("499,999", "490,000") and verdict(tab) == "no"
  expect tab.texts(css(".events li")).has("Feb 20, 2027 Price changed to $499,999 True cut")
  tab.click("For sale")
  expect marks(tab) == refused("499,999", "490,000")
  set_least_cut(tab, 0)
  expect marks(tab) == ["Reduced", "Reduced: $1 below its lowest earlier price."]
  expect verdict(tab) == "yes"
}

test "exactly the least cut is enough" {
  (first, enough, size) = each(("500,000", "490,000", "10,000"), ("333,333", "326,666", "6,667"))
  tab = open_posted(price: first)
  expect cut(tab, "2027-02-20", enough)
    == "It's a true cut, ${size} below the lowest earlier price."
  expect marks(tab) == ["Reduced", "Reduced: ${size} below its lowest earlier price."]
}

test "both forms go by the least cut that's set" {
  tab = open_with_elm_listing()
  set_least_cut(tab, 10)
  tab.click("12 Elm Street")
  too_small = "It's a true cut, $40,000 below the lowest earlier price. The cut is too small to earn Reduced, which takes $450,000 or less."

  tab.click("Change price")
  tab.type("Changed on", "2027-02-20")
  tab.type("New price", "$460,000")
  expect tab.texts(css(".forecast")) == [too_small]
  tab.type("New price", "$450,000")
  expect tab.texts(css(".forecast")) == ["It's a true cut, $50,000 below the lowest earlier price."]
  tab.click("Cancel")

  tab.click("Add a listing")
  tab.type("Posted on", "2027-02-20")
  tab.type("Asking price", "$460,000")
  expect tab.texts(css(".forecast")) == [
    "This joins the effort that began on Dec 1, 2026, so it starts with 81 days on the market. {too_small}",
  ]
}

test "a dollar short of the least cut isn't" {
  (first, price, enough) =
    each(("500,000", "490,001", "490,000"), ("333,333", "326,667", "326,666"))
  tab = open_posted(price: first)
  _ = cut(tab, "2027-02-20", price)
  expect marks(tab) == refused(price, enough)
}

test "small cuts add up" {
  tab = open_posted()
  _ = cut(tab, "2027-02-01", "495,000")
  _ = cut(tab, "2027-02-20", "490,000")
  expect marks(tab)[0] == "Reduced" and verdict(tab) == "yes"
  look_back_to(tab, "2027-02-19")
  expect marks(tab) == refused("495,000", "490,000") and verdict(tab) == "no"
}

test "after two small cuts, a card gives both the whole cut and the latest one" {
  tab = open_with_elm_listing(more: ["A1,2027-02-01,price,495000", "A1,2027-02-20,price,490000"])
  set_least_cut(tab, 2)
  expect tab.texts(css(".listing .price")) == ["$490,000 $10,000 below its first price"]
  expect marks(tab) == ["Reduced", "Reduced: $5,000 below its lowest earlier price."]
}

test "after a small cut, the badge runs out when it would have" {
  tab = open_posted()
  _ = cut(tab, "2027-01-25", "480,000")
  expect cut(tab, "2027-02-15", "479,000").ends_with("which takes $470,400 or less.")
  look_back_to(tab, "2027-02-23")
  expect marks(tab) == [
    "Reduced",
    "Reduced: its cut to $480,000 on Jan 25, 2027 still counts.",
    "The later cut to $479,000 is too small to restart the badge's days. $470,400 or less would have been enough.",
  ]
  look_back_to(tab, "2027-02-24")
  expect marks(tab) == refused("479,000", "470,400")
}

test "a larger least cut can give the badge, if an earlier cut then earned nothing" {
  tab = open_posted()
  _ = cut(tab, "2027-01-10", "490,000")
  _ = cut(tab, "2027-02-20", "485,000")
  expect marks(tab) == refused("485,000", "480,200")
  set_least_cut(tab, 3)
  expect marks(tab)[0] == "Reduced" and verdict(tab) == "yes"
}

test "another agent's relisting is a cut like any other" {
  (price, answer, forecast, reason) = each(
    (
      "490,000",
      "yes",
      "$10,000 below the lowest earlier price.",
      "Reduced, though it doesn't say so: $10,000 below its lowest earlier price.",
    ),
    (
      "495,000",
      "no",
      "too small to earn Reduced, which takes $490,000 or less.",
      "Not reduced: the cut to $495,000 is too small. $490,000 or less would have been enough.",
    ),
  )

  tab = open_posted()
  tab.click("Withdraw")
  tab.type("Withdrawn on", "2027-01-15")
  tab.click("Save")
  fill_listing(tab, "Bob Ray", "2027-02-24", price)
  expect tab.texts(css(".forecast"))[0].ends_with(forecast)
  tab.click("Save listing")
  expect marks(tab).has(reason) and verdict(tab) == answer
  expect verdict(tab, column: "True days") == "50"
}

test "a small cut is mentioned for only as long as its badge would have lasted" {
  tab = open_posted()
  _ = cut(tab, "2027-01-30", "499,000")
  expect marks(tab) == ["This listing is what it seems."]
  look_back_to(tab, "2027-02-28")
  expect marks(tab) == refused("499,000", "490,000")
}

test "a small cut that another listing undercuts is given both reasons" {
  tab = open_posted()
  _ = cut(tab, "2027-02-20", "499,000")
  fill_listing(tab, "Bob Ray", "2027-02-24", "480,000")
  tab.click("Save listing")
  expect tab.texts(css(".record:last-child .findings li")) == [
    "Not reduced: another listing went lower, to $480,000, on Feb 24, 2027.",
    refused("499,000", "490,000")[1],
  ]
}

test "the least cut leaves Neighborhoods as it is" {
  tab = open_tab("/neighborhoods")
  before = tab.screen()
  set_least_cut(tab, 20)
  expect tab.screen() == before
}

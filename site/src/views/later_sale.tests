// A sale that completes after its listing was withdrawn, from the form to every screen.
import test_tabs { BrowserTab, css, open_tab, role }
import ../rules/builders { today }
import ../sample/author { Author, Step }
import ./browsing { add_listing, choose, look_back_to, restore, table_rows }
import ./small_town { open_town }

with test_tabs

// These are December 1, 2026 and January 15, 2027.
const withdrawal: Step = :withdrawn(90)
const sale: Step = :sold(45, 480)

// Its first listing was posted on October 1, 2026 at $500,000.
fn town_with(steps: [Step]) -> Author {
  var town = Author(today)
  town.begin_home("1 Dock Road", "Harbor")
  town.list(:dana, 151, 500, steps)
  town
}

fn open_sale_form(tab: BrowserTab) {
  tab.click("More for Dana Whitlock's listing of Oct 1, 2026")
  tab.click("Record the sale")
}

fn save_sale(tab: BrowserTab, day: Str) {
  tab.type("Sale price", "480,000")
  tab.type("Completed on", day)
  tab.click("Save")
}

fn neighborhoods(tab: BrowserTab) -> List<Text> {
  tab.click("Neighborhoods")
  table_rows(tab)
}

test "a withdrawn listing is marked sold, and its days still stop at the withdrawal" {
  tab = open_town(town_with([withdrawal]), "/homes/7")
  open_sale_form(tab)
  expect tab.value("Completed on") == "2027-03-01"
  expect tab.has_text(css(".forecast"), "days still stop at its withdrawal on Dec 1, 2026.")
  save_sale(tab, "2027-01-15")
  tab.reload()
  expect tab.texts(css(".events li"))
    == ["Oct 1, 2026 Posted at $500,000", "Dec 1, 2026 Withdrawn", "Jan 15, 2027 Sold for $480,000"]
  expect tab.texts(css(".effort header .outcome, .effort h3, .standing"))
    == ["Sold", "Oct 1, 2026 to Jan 15, 2027", "61 days, withdrawn and then sold"]
  expect neighborhoods(tab) == ["Harbor |  | 61 | 61 | 4.0% | 4.0% | 1"]
}

test "only a listing that's withdrawn and unsold has a sale in its menu" {
  steps = [withdrawal, sale][..each(0, 1, 2)].list()
  tab = open_town(town_with(steps), "/homes/7")
  tab.click("More for Dana Whitlock's listing of Oct 1, 2026")
  expect tab.is_visible("Record the sale") == (steps.size == 1)
}

test "the next owner's listing is new, unless the sale is removed" {
  tab = open_town(town_with([withdrawal, sale]), "/homes/7")
  add_listing(tab, "2027-02-24", "520,000")
  expect tab.texts(css(".sum")) == ["61 days", "5 days"] and tab.texts(css(".flag")) == ["New"]
  tab.click("Remove: Sold for $480,000")
  expect tab.texts(css(".sum")) == ["66 days"] and tab.texts(css(".flag")) == ["New (not deserved)"]
  expect tab.texts(css(".standing")) == ["5 days, still up", "61 days, withdrawn"]
}

test "the sale has its whole effort's days and cut, and a backup keeps both dates" {
  var town = town_with([withdrawal, sale])
  town.list(:dana, 273, 550, [:withdrawn(212)])
  tab = open_town(town, "/")
  expect neighborhoods(tab) == ["Harbor |  | 61 | 122 | 4.0% | 12.7% | 1"]
  choose(tab, "Download a backup")

  other = open_tab("/", browser: "laptop")
  restore(other, tab.downloads()[0].body)
  expect neighborhoods(other) == ["Harbor |  | 61 | 122 | 4.0% | 12.7% | 1"]
  other.visit("/homes/7")
  expect other.texts(css(".events time"))[..3] == ["Oct 1, 2026", "Dec 1, 2026", "Jan 15, 2027"]
}

test "a listing that's posted in between joins the effort, but only once the sale has come" {
  var town = town_with([withdrawal, sale])
  town.list(:tom, 55, 490, [])
  tab = open_town(town, "/homes/7")
  tab.type("Gap in days", "10")
  expect tab.texts(css(".sum")) == ["71 days"] and tab.texts(css(".flag")) == ["Already sold"]
  expect neighborhoods(tab) == ["Harbor |  | 61 | 71 | 4.0% | 4.0% | 1"]

  look_back_to(tab, "2027-01-10")
  expect tab.texts(css("h1")) == ["Nothing has sold yet"]
  tab.click("For sale")
  expect tab.texts(css(".listing dd")) == ["5 days", "5 days"]
    and tab.texts(css(".flag")) == ["New"]
}

test "a listing that's posted in between is forecast as it will be shown" {
  joins = "This joins the effort that began on Oct 1, 2026, so it starts with 61 days on the market. It's a true cut, $10,000 below the lowest earlier price."
  (day_on_show, forecast, days) = each(
    ("2027-03-01", joins, "71 days"),
    ("2027-01-10", "This starts a new selling effort.".text(), "61 days 5 days"),
    ("2027-01-04", joins, "71 days"),
  )

  tab = open_town(town_with([withdrawal, sale]), "/homes/7")
  tab.type("Gap in days", "10")
  look_back_to(tab, day_on_show)
  tab.click("Add a listing")
  tab.type("Posted on", "2027-01-05")
  tab.type("Asking price", "490k")
  expect tab.texts(css(".forecast")) == [forecast]
  tab.click("Save listing")
  expect tab.texts(css(".sum")).join(" ") == days
}

test "so is its price change" {
  var town = town_with([withdrawal, sale])
  town.list(:tom, 55, 520, [])
  tab = open_town(town, "/homes/7")
  tab.type("Gap in days", "10")
  tab.click("Change price")
  tab.type("New price", "510k")
  tab.type("Changed on", "2027-01-10")
  expect tab.has_text(css(".forecast"), "It isn't a true cut unless it goes below $500,000")
}

test "the sale can be on the day of the withdrawal, but no earlier" {
  tab = open_town(town_with([withdrawal]), "/homes/7")
  open_sale_form(tab)
  save_sale(tab, "2026-11-30")
  expect tab.texts(role(:alert)) == ["A sale can't complete before the listing was withdrawn."]
  save_sale(tab, "2027-03-02")
  expect tab.texts(role(:alert)) == ["Check the date, which has to be between 1970 and today."]
  save_sale(tab, "2026-12-01")
  expect tab.texts(css(".events li"))[1..]
    == ["Dec 1, 2026 Withdrawn", "Dec 1, 2026 Sold for $480,000"]
  expect neighborhoods(tab) == ["Harbor |  | 61 | 61 | 4.0% | 4.0% | 1"]
}

test "removing the withdrawal leaves an ordinary sale" {
  tab = open_town(town_with([withdrawal, sale]), "/homes/7")
  tab.click("Remove: Withdrawn")
  expect tab.texts(css(".standing")) == ["106 days, sold"]
  expect neighborhoods(tab) == ["Harbor |  | 106 | 106 | 4.0% | 4.0% | 1"]
}

test "it's refused if another agent's sale came first" {
  var town = town_with([withdrawal])
  town.list(:tom, 120, 500, [:sold(50, 480)])
  tab = open_town(town, "/homes/7")
  open_sale_form(tab)
  save_sale(tab, "2027-01-15")
  expect tab.texts(role(:alert)) == [
    "Another listing's sale had already ended this one. Leave it as only withdrawn, so that the home isn't sold twice.",
  ]
}

test "another agent's earlier sale is refused if it's entered second" {
  var town = town_with([withdrawal, sale])
  town.list(:tom, 120, 500, [])
  tab = open_town(town, "/homes/7")
  tab.click("Mark sold")
  save_sale(tab, "2027-01-10")
  expect tab.has_text(role(:alert), "This sale would end another listing, which is marked sold")
}

// With margins of 6 days, the axis has 118. The listing was up for 61, and the sale took 45 more.
test "the timeline has the withdrawal and the sale, once each has come" {
  tab = open_town(town_with([withdrawal, sale]), "/homes/7")
  expect tab.attribute(css(".listed"), "style") == "left: 5.08%; width: 51.69%;"
  expect tab.attribute(css(".counted"), "style") == "left: 5.08%; width: 51.69%;"
  expect tab.attribute(css(".awaiting"), "style") == "left: 56.78%; width: 38.14%;"
  expect tab.attribute(css(".awaiting"), "data-tip")
    == "Withdrawn on Dec 1, 2026, and sold for $480,000 on Jan 15, 2027"
  expect tab.attribute(css(".point-sale"), "style") == "left: 94.92%; top: 100%;"
  expect tab.count(css(".bar.gap")) == 0

  look_back_to(tab, "2027-01-14")
  expect tab.count(css(".awaiting, .point-sale")) == 0 and tab.count(css(".bar.gap")) == 1
  expect tab.texts(css(".standing")) == ["61 days, withdrawn"]
}

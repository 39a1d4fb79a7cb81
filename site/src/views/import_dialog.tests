// Importing, from choosing a file to Undo. The other import_ files here test places, prices and
// size.
import test_tabs { BrowserTab, css, open_tab, role }
import ../importing/files { elm_file, file_of, first_row, quay_file }
import ./browsing {
  add_home, choose, import_file, look_back_to, open_empty, open_with_elm_listing, preview_figures,
  problems, restore, saved, show_preview, table_rows, verdicts,
}

with test_tabs

const elm_figures = "1 homes, 2 agents, 2 listings, 3 later events"
const elm_verdict = "12 Elm Street,Elmwood,Bob Ray,2027-02-24,490000,500000,5,66,no,no,no,B2"
const replaces = "This import replaces the made-up town."

test "the Elm file goes in only once it's confirmed, as one step of Undo" {
  file = each(elm_file(), "\u{feff}{elm_file().replace("\n", "\r\n")}")
  tab = open_empty()
  show_preview(tab, file)
  expect preview_figures(tab) == elm_figures and not tab.is_visible(replaces)
  expect tab.texts(css(".addresses tbody td")) == ["12 Elm Street", "Elmwood"]
  expect tab.is_focused("Cancel")
  tab.click("Cancel")
  expect saved(tab).is_empty() and tab.is_disabled("Undo")

  import_file(tab, file)
  expect verdicts(tab) == [elm_verdict]
  tab.click("Undo")
  expect saved(tab).is_empty() and tab.is_disabled("Undo")
}

test "an import replaces the made-up town, and does so again after Undo" {
  tab = open_tab("/homes/7")
  if each(false, true) { tab.store(:unsent, "register", "damaged") }
  for _ in 0..2 {
    show_preview(tab, elm_file())
    expect preview_figures(tab) == elm_figures and tab.is_visible(replaces)
    tab.click("Import")
    expect tab.texts(css(".listing h2")) == ["12 Elm Street"]
      and tab.count(css(".sample-notice")) == 0
    expect saved(tab).homes.size == 1
    expect saved(tab).agents.map((_, it) => it.name) == ["Ann Lee", "Bob Ray"]
    tab.click("Undo")
    expect tab.count(css(".listing")) == 12 and tab.count(css(".sample-notice")) == 1
  }
}

test "an import comes back to today, so that all it adds is on show" {
  tab = open_with_elm_listing()
  look_back_to(tab, "2027-01-15")
  import_file(tab, file_of(["B2,2027-02-24,posted,300000,9 Pine Road,,Elmwood,Bob Ray"]))
  expect tab.value("As of") == "2027-03-01"
  expect tab.texts(css(".listing h2")) == ["9 Pine Road", "12 Elm Street"]
  expect tab.texts(css(".listing:first-child .flag")) == ["New"]
}

test "a second import skips what's on record, even after a backup is restored" {
  first = open_empty()
  import_file(first, elm_file())
  choose(first, "Download a backup")
  tab = if each(false, true) { open_tab("/", browser: "laptop") } else { first }
  if tab.count(css(".sample-notice")) == 1 { restore(tab, first.downloads()[0].body) }

  show_preview(tab, elm_file())
  expect preview_figures(tab) == "5 rows skipped" and tab.is_disabled("Import")
  tab.click("Cancel")
  show_preview(tab, elm_file(more: ["b2,2027-02-26,price,490000", "b2,2027-02-27,price,475000"]))
  expect preview_figures(tab) == "1 later events, 6 rows skipped"
  tab.click("Import")
  expect verdicts(tab)
    == ["12 Elm Street,Elmwood,Bob Ray,2027-02-24,475000,500000,5,66,no,yes,no,B2"]

  tab.click(css(".listing h2 a"))
  tab.click("Add a listing")
  tab.type("Asking price", "400k")
  tab.type("Reference, if any", "a1")
  tab.click("Save listing")
  expect tab.texts(role(:alert)) == ["A listing of 12 Elm Street already has the reference A1."]
}

fn with_typed_listing(price: Str) -> BrowserTab {
  tab = open_empty()
  add_home(tab, "12 Elm Street", "Old Town")
  tab.click("Add a listing")
  tab.type("New agent's name", "Ann Lee")
  tab.type("Posted on", "2026-10-01")
  tab.type("Asking price", price)
  tab.click("Save listing")
  tab
}

test "a typed listing takes its reference and its events from the file" {
  tab = with_typed_listing("500,000")
  show_preview(tab, elm_file())
  expect preview_figures(tab)
    == "1 agents, 1 listings, 1 references for typed listings, 3 later events"
  expect tab.count(css(".addresses")) == 0
  tab.click("Import")
  expect tab.texts(css(".reference")) == ["Reference B2", "Reference A1"]
  expect verdicts(tab) == [elm_verdict.replace("Elmwood", "Old Town")]
}

test "a listing that was typed at another price holds back its home" {
  tab = with_typed_listing("505,000")
  show_preview(tab, elm_file())
  expect preview_figures(tab) == "5 rows held back" and tab.is_disabled("Import")
  expect problems(tab) == ["4", "The register has this listing as posted at $505,000."]
}

test "a withdrawal after its sale is skipped, and a second agent's sale has to agree" {
  tab = open_empty()
  import_file(tab, elm_file())
  tab.click("Neighborhoods")
  show_preview(tab, file_of(["B2,2027-02-28,withdrawn", "B2,2027-02-26,sold,470000"]))
  expect preview_figures(tab) == "1 later events, 1 rows skipped"
  tab.click("Import")
  expect table_rows(tab) == ["Elmwood |  | 2 | 63 | 4.1% | 6.0% | 1"]

  show_preview(tab, file_of(["A1,2027-02-26,sold,407000"]))
  expect problems(tab) == [
    "2",
    "Another listing already records this sale at $470,000. One sale can't have two prices, so check which is right.",
  ]
  tab.click("Cancel")
  show_preview(tab, file_of(["A1,2027-02-26,sold,470000"]))
  expect preview_figures(tab) == "1 later events"
  tab.click("Import")
  expect tab.texts(css("tbody td:last-child")) == ["1"]
}

test "held-back rows can be downloaded, mended and imported again" {
  tab = open_empty()
  show_preview(tab, elm_file(more: [
    "C3,2027-02-20,posted,300000,5 Oak Road,,Elmwood,Cy Dunn",
    "C3,2027-03-02,price,290000",
    "Z9,2027-02-01,withdrawn",
  ]))

  (future, unposted) = (
    "Check the date, which has to be between 1970 and today.",
    "Z9 is never posted, in this file or in the register.",
  )
  expect preview_figures(tab) == "{elm_figures}, 3 rows held back"
  expect problems(tab) == ["8", future, "9", unposted]
  tab.click("Download the held-back rows")
  held = tab.downloads()[0].body.utf8_lossy()
  expect held.starts_with("\u{feff}")
  expect held.lines() == [
    "{first_row},Problem",
    "C3,2027-02-20,posted,300000,5 Oak Road,,Elmwood,Cy Dunn,,",
    "C3,2027-03-02,price,290000,,,,,,\"{future}\"",
    "Z9,2027-02-01,withdrawn,,,,,,,\"{unposted}\"",
  ]
  tab.click("Import")
  expect saved(tab).homes.size == 1 and saved(tab).agents.size == 2

  import_file(tab, held.lines()[..3].join("\r\n").replace("2027-03-02", "2027-02-27"))
  expect verdicts(tab)
    == [elm_verdict, "5 Oak Road,Elmwood,Cy Dunn,2027-02-20,290000,300000,9,9,yes,yes,no,C3"]
}

test "problems are listed by row and not by date, a page at a time, and all are downloaded" {
  rows = List.filled_by(30, at => "Z{at + 2},2027-01-{(30 - at).zero_pad(2)},withdrawn")
  reasons = List.filled_by(30, at => "Z{at + 2} is never posted, in this file or in the register.")
  cells = List.filled_by(30, at => ["{at + 2}", copy reasons[at]].list())

  tab = open_empty()
  show_preview(tab, file_of(rows.map(it => it[..])))
  expect problems(tab) == cells[..25].flat_map(it => copy it)
  tab.click("Next page")
  expect problems(tab) == cells[25..].flat_map(it => copy it)
  tab.click("Download the held-back rows")
  expect tab.downloads()[0].text().lines()[1..].map(it => it.text())
    == List.filled_by(30, at => "{rows[at]},,,,,,,\"{reasons[at]}\"")
}

test "a file is refused if it lacks a column, or isn't UTF-8" {
  (file, reason) = each(
    (concat([elm_file().replace("Event", "What")]), "Row 1 has no Event column."),
    (concat([elm_file(), [0xe9]]), "In your spreadsheet, save it as “CSV UTF-8”."),
  )

  tab = open_empty()
  show_preview(tab, file)
  expect tab.texts(role(:alert)) == ["export.csv can't be imported. {reason}"]
}

test "a row that can't be read holds back its home" {
  (right, wrong) = each((",price,", ",reduced,"), ("2026-11-01", "11/01/2026"), ("480k", "soon"))
  tab = open_empty()
  show_preview(tab, elm_file().replace(right, wrong))
  expect preview_figures(tab) == "5 rows held back"
    and problems(tab).size == 2
    and problems(tab)[0] == "5"
}

test "a row whose reference is never posted holds back the home at its address, if it gives one" {
  (address, expected) = each(
    ("12 Elm Street", "2 rows held back"),
    ("", "1 homes, 1 agents, 1 listings, 1 rows held back"),
  )

  rows: List<Text> = [
    "Reference,Date,Event,Price,Address,Apartment,Neighborhood,Agent",
    "A1,2027-02-01,withdrawn,,{address},,,",
    "B2,2027-02-24,posted,490000,12 Elm St.,,Elmwood,Bob Ray",
  ]
  tab = open_empty()
  show_preview(tab, rows.join("\n"))
  expect preview_figures(tab) == expected and tab.is_disabled("Import") == not address.is_empty()
  expect problems(tab) == ["2", "A1 is never posted, in this file or in the register."]
}

test "the preview follows another tab's change, and confirming keeps it" {
  tab = open_tab("/")
  show_preview(tab, elm_file())
  expect tab.is_visible(replaces)
  other = open_tab("/")
  import_file(other, quay_file)
  expect preview_figures(tab) == "1 homes, 1 agents, 2 listings, 3 later events"
  expect not tab.is_visible(replaces)
  tab.click("Import")
  expect other.texts(css(".listing h2")) == ["12 Elm Street", "7 Quay Street, Apt 2"]
}

test "the dialog explains every column, and its example imports cleanly" {
  tab = open_tab("/")
  choose(tab, "Import a spreadsheet (CSV)")
  expect tab.texts(css(".column-guide dt")).join(",").replace(" ", "").split(',').list().sorted()
    == first_row.split(',').list().sorted()
  tab.click("Download an example")
  tab.click("Cancel")
  show_preview(tab, tab.downloads()[0].body)
  expect preview_figures(tab) == "2 homes, 1 apartments, 2 agents, 3 listings, 4 later events"
}

test "the dialog fits a small phone" {
  tab = open_tab("/")
  tab.resize(340, 700)
  show_preview(tab, elm_file(more: ["Z9,2027-02-01,withdrawn"]))
  expect not tab.overflows_horizontally(css("dialog.import"))
  tab.click("Choose another file")
  expect not tab.overflows_horizontally(css("dialog.import"))
}

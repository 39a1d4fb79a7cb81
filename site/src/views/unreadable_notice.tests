import test_tabs { BrowserTab, css, open_tab, role }
import ./browsing { add_home, choose, listed_addresses }

with test_tabs

const damaged = `{"homes": 3}`

const neutral_warning =
  "A register that was saved in this browser can't be read. Its text is kept until you discard it."

fn open_with(saved: Str) -> BrowserTab {
  tab = open_tab("/")
  tab.store(:unsent, "register", saved)
  tab.reload()
  tab
}

// What each warning's button downloads.
fn offered_texts(tab: BrowserTab) -> List<Text> {
  before = tab.downloads().size
  for at in 1..=tab.count(css(".unreadable")) {
    tab.click(css(".unreadable:nth-child({at}) button", text: "Download it"))
  }

  tab.downloads()[before..].map(it => it.text())
}

fn discard(tab: BrowserTab) {
  tab.click(css(".unreadable:first-child button", text: "Discard it"))
  tab.click("Discard")
}

test "it's offered through changes and reloads, until it's discarded" {
  tab = open_with(damaged)
  expect tab.has_text(role(:alert), "so this is the sample town")
    and offered_texts(tab) == [damaged]
  choose(tab, "Start an empty register")
  expect tab.texts(css(".unreadable p")) == [neutral_warning]
  add_home(tab, "1 Elm Street", "Elmwood")
  tab.reload()
  expect tab.texts(css(".unreadable p")) == [neutral_warning] and offered_texts(tab) == [damaged]

  tab.click("Discard it")
  tab.click("Cancel")
  expect offered_texts(tab) == [damaged]
  discard(tab)
  expect offered_texts(tab).is_empty()
  tab.reload()
  expect offered_texts(tab).is_empty() and listed_addresses(tab) == ["1 Elm Street"]
  expect tab.stored_keys(:unsent) == ["register"]
}

test "the download is exactly what was saved" {
  saved = each("", "null", "\u{feff} \{\"é\":\r\n\t\"🏠\\u0041\n")
  tab = open_with(saved)
  expect offered_texts(tab) == [saved]
  choose(tab, "Start an empty register")
  expect offered_texts(tab) == [saved]
}

test "discarding it before any change leaves the sample, as on a first visit" {
  tab = open_with(damaged)
  expect tab.count(css(".sample-notice")) == 0
  discard(tab)
  expect offered_texts(tab).is_empty() and tab.count(css(".sample-notice")) == 1
  choose(tab, "Start an empty register")
  tab.reload()
  expect offered_texts(tab).is_empty()
}

test "a later one doesn't take an earlier one's place, and each is discarded by itself" {
  set_time_limit(120s)
  tab = open_tab("/")
  texts = List.filled_by(12, at => "damaged {at}")
  for text in texts {
    tab.store(:unsent, "register", text)
    tab.reload()
    choose(tab, "Start an empty register")
  }

  // Chromium drops the downloads in a burst after the tenth, so the page is reloaded for each.
  for left in reverse 0..texts.size {
    tab.reload()
    tab.click(css(".unreadable:first-child button", text: "Download it"))
    discard(tab)
    expect tab.count(css(".unreadable")) == left
  }

  expect tab.downloads().map(it => it.text()).sorted() == texts.sorted()
}

test "the editor's own register stays on show, and is saved again, if it's damaged from outside" {
  tab = open_tab("/")
  choose(tab, "Start an empty register")
  add_home(tab, "1 Elm Street", "Elmwood")
  tab.store(:unsent, "register", damaged)
  expect tab.texts(css(".unreadable p")) == [neutral_warning] and offered_texts(tab) == [damaged]
  discard(tab)
  tab.reload()
  expect offered_texts(tab).is_empty() and listed_addresses(tab) == ["1 Elm Street"]
}

test "it isn't lost when there's no room to copy it" {
  tab = open_with(damaged)
  tab.set_storage_full(true)
  choose(tab, "Start an empty register")
  expect tab.texts(css(".unreadable p")) == [neutral_warning] and offered_texts(tab) == [damaged]
  tab.reload()
  expect offered_texts(tab) == [damaged]
}

test "it's offered even if the page only meets it as it saves" {
  tab = open_tab("/")
  choose(tab, "Start an empty register")
  tab.store(:unsent, "register", damaged, is_heard: false)
  add_home(tab, "1 Elm Street", "Elmwood")
  expect offered_texts(tab) == [damaged]
}

test "discarding it spares what another tab has saved meanwhile, and that tab hears of it" {
  (first, second) = (open_with(damaged), open_tab("/"))
  first.click("Discard it")
  choose(second, "Start an empty register")
  add_home(second, "1 Elm Street", "Elmwood")
  expect offered_texts(second) == [damaged]
  first.click("Discard")
  expect offered_texts(first).is_empty() and offered_texts(second).is_empty()
  first.reload()
  expect listed_addresses(first) == ["1 Elm Street"]
}

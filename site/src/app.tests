import test_tabs { css, open_tab }
import ./views/browsing { import_file, look_back_to }

with test_tabs

const readme: Str = embed "../../README.md"

test "README.md's example runs as shown" {
  file = (readme.cut_text("```csv\n").1 else panic("it has a file")).cut_text("```").0
  tab = open_tab("/")
  import_file(tab, file)
  look_back_to(tab, "2026-06-10")
  expect readme.contains(`Set "As of" to June 10, 2026.`) and tab.count(css(".listing")) == 2

  rows = [1, 2].map(at => {
    card = ".listing:nth-child({at})"
    cells = tab.texts(css("{card} h2, {card} dd")) + [tab.texts(css("{card} .flag")).join(", ")]
    "| {cells.join(" | ")} |"
  })

  expect readme.contains("|-|\n{rows.join("\n")}\n\n")
}

test "an address that leads nowhere offers a way back" {
  tab = open_tab("/nowhere")
  tab.click("See what's for sale")
  expect tab.address() == "/"
}

const screens: List<Text> = ["/", "/homes", "/homes/7", "/neighborhoods", "/agents"]

test "every screen fits a small phone" {
  tab = open_tab("/")
  tab.resize(340, 700)
  for address in screens {
    tab.visit(address)
    expect tab.count(css("main > .empty")) == 0
    expect not tab.overflows_horizontally(css("html"))
  }
}

test "pressing and typing at random breaks nothing" {
  set_time_limit(120s)
  tab = open_tab(screens[each(0..5)])
  tab.run_random_steps(40)
}

import test_tabs { css, open_tab }

with test_tabs

test "an address that leads nowhere offers a way back" {
  tab = open_tab("/nowhere")
  tab.click("See what's for sale")
  expect tab.address() == "/"
}

const screens: List<Text> = ["/", "/homes", "/homes/7", "/neighborhoods", "/agents"]

test "every screen fits a small phone" {
  tab = open_tab("/")
  tab.resize(340, 700)
  for address in screens {
    tab.visit(address)
    expect tab.count(css("main > .empty")) == 0
    expect not tab.overflows_horizontally(css("html"))
  }
}

test "pressing and typing at random breaks nothing" {
  set_time_limit(120s)
  tab = open_tab(screens[each(0..5)])
  tab.run_random_steps(40)
}

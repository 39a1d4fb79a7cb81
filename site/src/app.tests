import test_tabs { open_tab }

with test_tabs

test "an address that leads nowhere offers a way back" {
  tab = open_tab("/nowhere")
  tab.click("See what's for sale")
  expect tab.address() == "/"
}

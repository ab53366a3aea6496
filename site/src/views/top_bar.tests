import test_tabs { open_tab }

import ../player { dominoes }

with test_tabs

test "the keys do nothing to the desert while the help is open" {
  tab = open_tab("/")
  tab.click("How to play")
  expect tab.is_visible("Uphill is slow.")
  tab.press("up")
  tab.click("To the dunes")
  expect not tab.is_visible("Uphill is slow.") and dominoes(tab) == 1
}

test "the help lists the keys in a window that's zoomed to twice its size" {
  tab = open_tab("/")
  tab.resize(640, 400)
  tab.click("How to play")
  expect tab.is_visible("Stand a tile straight ahead")
}

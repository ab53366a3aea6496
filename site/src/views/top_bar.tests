import test_tabs { css, open_tab }

import ../player { copy_link, counts, dominoes, draw, gong_4, play_to_end, start, timings }
import ../rules/samples
import ../runs { link_to }

with test_tabs

test "the sound stays off after a reload" {
  tab = open_tab("/")
  tab.click("Turn sound off")
  tab.reload()
  expect tab.is_visible("Turn sound on")
}

test "a friend who opens a link gets the same run" {
  tab = open_tab("/")
  draw(tab, [start, gong_4])
  friend = open_tab(copy_link(tab), browser: "friend")
  play_to_end(friend)
  expect timings(friend)[0] == "4 2.95 Early"
}

test "a link with 42 lines opens and plays, and a drag can add another" {
  tab = open_tab(link_to(samples.feather()))
  play_to_end(tab)
  expect counts(tab) == [64, 0, 116]
  draw(tab, [start, (110, 340)])
  expect counts(tab) == [0, 66, 114]
}

test "a damaged link says so" {
  tab = open_tab("/?desert=1#AAAq")
  expect tab.has_text(css(".toast"), "couldn't be read") and dominoes(tab) == 1
}

test "the keys do nothing to the desert while the help is open" {
  tab = open_tab("/")
  tab.click("How to play")
  expect tab.is_visible("Uphill is slow.")
  tab.press("up")
  tab.click("To the dunes")
  expect not tab.is_visible("Uphill is slow.") and dominoes(tab) == 1
}

test "the help lists the keys in a window that's zoomed to twice its size" {
  tab = open_tab("/")
  tab.resize(640, 400)
  tab.click("How to play")
  expect tab.is_visible("Stand a tile straight ahead")
}

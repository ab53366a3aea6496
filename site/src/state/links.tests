// Copying a link and opening it. views/borrowed.tests has what becomes of its run.
import test_tabs { css, open_tab }

import ../player { copy_link, counts, dominoes, draw, gong_4, play_to_end, start, timings }
import ../rules/samples
import ../runs { link_to }

with test_tabs

test "a friend who opens a link gets the same run" {
  tab = open_tab("/")
  draw(tab, [start, gong_4])
  friend = open_tab(copy_link(tab), browser: "friend")
  play_to_end(friend)
  expect timings(friend)[0] == "4 2.95 Early"
}

test "a link with 42 lines opens and plays, and a drag can add another" {
  tab = open_tab(link_to(samples.feather()))
  play_to_end(tab)
  expect counts(tab) == [64, 0, 116]
  draw(tab, [start, (110, 340)])
  expect counts(tab) == [0, 66, 114]
}

test "a damaged link says so" {
  tab = open_tab("/?desert=1#AAAq")
  expect tab.has_text(css(".toast"), "couldn't be read") and dominoes(tab) == 1
}

test "a link whose number is damaged doesn't put its tiles in another desert" {
  tab = open_tab(each("/?desert=1000#AAApHg", "/#AAApHg"))
  expect tab.has_text(css(".toast"), "couldn't be read") and dominoes(tab) == 1
}

import test_tabs { css, open_tab, wait }

import ../player { counts, dominoes, draw, gong_4, start }

with test_tabs

test "the counts add up, and agree with the picture, all through a run" {
  tab = open_tab("/")
  expect tab.is_visible("180 tiles") and counts(tab) == [0, 1, 179]
  draw(tab, [start, (294, 291)])
  expect counts(tab) == [0, 11, 169]
  tab.click("Push")
  var seen = Set<Int>()
  for _ in 0..12 {
    wait(100ms)
    fallen = tab.count(css(".domino.fallen"))
    expect counts(tab) == [fallen, 11 - fallen, 169]
    seen.add(fallen)
  }

  expect seen.size > 5 and counts(tab) == [11, 0, 169]
}

test "the tiles beyond a sharp bend stay standing" {
  tab = open_tab("/")
  draw(tab, [start, (294, 291), (274, 400)])
  tab.click("Push")
  wait(2s)
  expect counts(tab) == [11, 5, 164]
}

test "a gong rings when the wave gets to it, and Stop stands everything up" {
  tab = open_tab("/")
  draw(tab, [start, gong_4])
  tab.click("Push")
  wait(1s)
  expect tab.count(css(".rung")) == 0
  wait(1s)
  expect tab.texts(css(".rung .disc")) == ["4"]
  tab.click("Stop")
  wait(1s)
  expect tab.count(css(".rung")) == 0 and counts(tab)[0] == 0
}

test "a press during a run stands the tiles up, and lays none" {
  tab = open_tab("/")
  draw(tab, [start, (294, 291)])
  tab.click("Push")
  wait(300ms)
  draw(tab, [(500, 400)])
  wait(300ms)
  expect counts(tab) == [0, 11, 169]
}

test "Undo and Clear end a run" {
  tab = open_tab("/")
  draw(tab, [start, (294, 291)])
  tab.click("Push")
  wait(300ms)
  tab.click(each("Undo", "Clear"))
  expect dominoes(tab) == 1 and counts(tab) == [0, 1, 179] and tab.is_visible("Push")
}

test "a tile is drawn upright until the wave gets to it, and then lies along its line" {
  tab = open_tab("/")
  draw(tab, [start, (294, 291)])
  last = css(".domino[transform='translate(274 291)']")
  upright = tab.bounding_box(last)
  tab.click("Push")
  wait(400ms)
  expect tab.bounding_box(last) == upright
  wait(1s)
  expect tab.bounding_box(last).width > 1.5 * upright.width
}

test "the bar is shared out as the counts are" {
  tab = open_tab("/")
  draw(tab, [start, (294, 291), (274, 400)])
  tab.click("Push")
  wait(2s)
  whole = tab.bounding_box(css(".bar")).width
  expect tab.bounding_boxes(css(".bar span")).map(part => (180.0 * part.width / whole).round())
    == [11.0, 5.0, 164.0]
}

import test_tabs { css, open_tab }

import ../player { counts, draw, gong_4, play_to_end, pull, start }

with test_tabs

test "a line is marked with its beats, and forecasts its gong" {
  tab = open_tab("/")
  expect tab.texts(css(".tag")) == ["Drag from here"]
  draw(tab, [start, (128, 286)])
  expect tab.texts(css(".tag"))[0] == "→ 2.95 · Early"
  draw(tab, [gong_4])
  expect tab.texts(css(".tag")) == ["Will ring on 2.95 · Early"]
  expect tab.texts(css(".beat-mark")) == ["1", "2"]
}

test "a gong that a broken line leads to still has a forecast" {
  tab = open_tab("/")
  draw(tab, [start, (330, 100), (320, 200), gong_4])
  expect tab.count(css(".sharp")) > 0
  draw(tab, [start, (300, 400)])
  expect tab.texts(css(".tag"))[0].starts_with("→ 3.")
}

test "a press on a gong's face makes its forecast come true, even with a tile beside it" {
  tab = open_tab("/")
  draw(tab, [start, (640, 258)])
  forecast = tab.texts(css(".tag"))[0]
  draw(tab, [(521, 245)])
  expect tab.texts(css(".tag")) == [forecast.replace("→", "Will ring on")]
}

test "a drag says how many tiles are left" {
  tab = open_tab("/")
  pull(tab, [start, (294, 291)])
  expect tab.is_visible("169 left")
}

test "a sharp bend gets a warning" {
  tab = open_tab("/")
  draw(tab, [start, (294, 291), (274, 400)])
  expect tab.count(css(".sharp")) == 1
}

test "a wave that comes the long way to a crossing stops at its sign" {
  tab = open_tab("/")
  draw(tab, [start, (600, 291)])
  draw(tab, [(130, 291), (260, 400), (330, 410), (380, 390), (410, 340), (430, 200)])
  expect tab.count(css(".sharp")) == 0 and tab.count(css(".blocked")) == 1
  play_to_end(tab)
  expect counts(tab)[1] == 4
  sign = tab.attribute(css(".blocked"), "transform") else ""
  expect tab.count(css(".domino:not(.fallen)[transform='{sign}']")) == 1
}

test "the mirage shows a way through, without using any tiles" {
  tab = open_tab("/")
  tab.click("Show me a way")
  path = tab.attribute(css(".mirage"), "d") else ""
  expect path.starts_with("M 94 291 L") and counts(tab) == [0, 1, 179]
  tab.click("Show me a way")
  expect tab.count(css(".mirage")) == 0
}

test "on a phone, a forecast's dots lead to its gong" {
  tab = open_tab("/")
  tab.resize(390, 800)
  tab.press("up")
  gong = tab.bounding_boxes(css(".gong"))[0]
  expect tab.bounding_boxes(css(".forecast")).any(dot => dot.overlaps(gong))
}

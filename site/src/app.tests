import test_tabs { css, open_tab }

import ./player { board, counts, draw, gong_4, start }
import ./rules/puzzle

with test_tabs

test "the page opens on the first desert, with one tile standing" {
  tab = open_tab("/")
  desert = puzzle.generate(1).desert
  expect tab.count(css(".rock")) == desert.rocks.size
  expect tab.texts(css(".gong .disc")) == desert.gongs.map(gong => "{gong.beat}")
  expect tab.attribute(css(".domino"), "transform")
    == "translate({desert.start.x} {desert.start.y})"
}

test "on a phone the desert is turned upright, and fits with the Push button" {
  tab = open_tab("/")
  tab.resize(390, 800)
  expect not tab.overflows_horizontally(css("html"))
  push = tab.bounding_box("Push")
  expect tab.bounding_box(board).height > 550.0 and push.y + push.height <= 800.0
  draw(tab, [start, gong_4].map(((x, y)) => (640 - y, x)))
  expect tab.count(css(".domino[transform='translate(349 94)']")) == 1
  expect tab.texts(css(".tag")) == ["Will ring on 2.95 · Early"]
}

test "no series of random steps breaks the page, or loses a tile" {
  set_time_limit(120s)
  tab = open_tab("/")
  tab.run_random_steps(60)
  expect tab.is_visible("{counts(tab).sum()} tiles")
}

import test_tabs { css, open_tab }

import ./rules/puzzle

with test_tabs

test "the page opens on the first desert, with one tile standing" {
  tab = open_tab("/")
  desert = puzzle.generate(1).desert
  expect tab.count(css(".rock")) == desert.rocks.size
  expect tab.texts(css(".gong .disc")) == desert.gongs.map(gong => "{gong.beat}")
  expect tab.attribute(css(".domino"), "transform")
    == "translate({desert.start.x} {desert.start.y})"
}

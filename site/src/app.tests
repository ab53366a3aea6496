import test_tabs { css, open_tab }

import ./player { counts }
import ./rules/puzzle

with test_tabs

test "the page opens on the first desert, with one tile standing" {
  tab = open_tab("/")
  desert = puzzle.generate(1).desert
  expect tab.count(css(".rock")) == desert.rocks.size
  expect tab.texts(css(".gong .disc")) == desert.gongs.map(gong => "{gong.beat}")
  expect tab.attribute(css(".domino"), "transform")
    == "translate({desert.start.x} {desert.start.y})"
}

test "no series of random steps breaks the page, or loses a tile" {
  set_time_limit(120s)
  tab = open_tab("/")
  tab.run_random_steps(60)
  expect tab.is_visible("{counts(tab).sum()} tiles")
}

import test_tabs { css, open_tab }

import ./player { best, counts, timings, wait_for_end }
import ./rules/puzzle

with test_tabs

test "the page opens on the first desert, with one tile standing" {
  tab = open_tab("/")
  desert = puzzle.generate(1).desert
  expect tab.count(css(".rock")) == desert.rocks.size
  expect tab.texts(css(".gong .disc")) == desert.gongs.map(gong => "{gong.beat}")
  expect tab.attribute(css(".domino"), "transform")
    == "translate({desert.start.x} {desert.start.y})"
}

test "the README's first run plays as it's shown" {
  set_time_limit(120s)
  tab = open_tab("/?desert=1")
  tab.set_frame_rate(4)
  for key in ["9"] + List.filled(15, "[") + ["6", "]", "4", "p"] { tab.press(key) }
  wait_for_end(tab)
  expect counts(tab) == [78, 0, 102] and best(tab) == "1 of 3 stars"
  expect timings(tab) == ["4 2.96 Early", "6 5.64 Early", "9 6.69 Early"]
}

test "no series of random steps breaks the page, or loses a tile" {
  set_time_limit(120s)
  tab = open_tab("/")
  tab.run_random_steps(60)
  expect tab.is_visible("{counts(tab).sum()} tiles")
}

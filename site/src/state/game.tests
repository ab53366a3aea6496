import test_tabs { open_tab }

import ../player { counts, stand_tiles }

with test_tabs

test "Undo goes back 200 steps" {
  set_time_limit(240s)
  tab = open_tab("/")
  stand_tiles(tab, 5)
  for _ in 0..99 {
    for key in ["up", "down"] { tab.press(key) }
  }

  expect counts(tab) == [0, 6, 174]
  for _ in 0..200 { tab.click("Undo") }
  expect counts(tab) == [0, 4, 176] and tab.is_disabled("Undo")
}

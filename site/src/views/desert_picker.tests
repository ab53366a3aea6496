import random
import test_tabs { css, open_tab, wait }

import ../player { counts, dominoes, draw, start }

with test_tabs

const field = "Desert number, from 1 to 999"

test "each desert keeps its own tiles, through Back and a reload" {
  tab = open_tab("/")
  expect tab.is_disabled("Previous desert")
  draw(tab, [start, (294, 291)])
  tab.click("Push")
  tab.click("Next desert")
  wait(500ms)
  expect tab.is_visible("Desert 2") and counts(tab)[..2] == [0, 1] and tab.is_disabled("Undo")
  expect tab.texts(css(".gong .disc")) == puzzle.generate(2).desert.gongs.map(gong => "{gong.beat}")
  tab.back()
  expect tab.is_visible("Desert 1") and dominoes(tab) == 11
  tab.reload()
  expect tab.is_visible("Desert 1") and dominoes(tab) == 11
}

test "a desert can be chosen by its number, and the next visit opens there" {
  tab = open_tab("/")
  tab.click(css(".current"))
  tab.type(field, "1000")
  expect tab.is_disabled("Go")
  tab.type(field, "999")
  tab.click("Go")
  expect tab.address() == "/?desert=999" and tab.is_disabled("Next desert")
  expect open_tab("/").is_visible("Desert 999")
}

test "Back leads to the desert that the page opened on, even after a reload" {
  tab = open_tab("/")
  tab.click("Next desert")
  tab.reload()
  tab.back()
  expect tab.is_visible("Desert 1")
}

test "through any travels and reloads in two tabs, each keeps to its own trail of deserts" {
  set_time_limit(120s)
  var rng = random.new(each(0..3))
  tabs = [open_tab("/"), open_tab("/?desert=none")]
  var numbers: List<Int> = [1, 1]
  for _ in 0..8 {
    which = rng.below(2)
    if rng.chance(0.5) {
      tabs[which].reload()
    } else if numbers[which] > 1 and rng.chance(0.7) {
      tabs[which].back()
      numbers[which] -= 1
    } else {
      tabs[which].click("Next desert")
      numbers[which] += 1
    }

    expect tabs[which].is_visible("Desert {numbers[which]}")
  }
}

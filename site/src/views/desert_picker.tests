import codec
import random
import test_tabs { css, open_blank_tab, open_tab, wait }

import ../player { copy_link, counts, dominoes, draw, start }
import ../rules/notation
import ../runs { link_to }

with test_tabs

const field = "Desert number, from 1 to 999"

test "each desert keeps its own tiles, through Back and a reload" {
  tab = open_tab("/")
  expect tab.is_disabled("Previous desert")
  draw(tab, [start, (294, 291)])
  tab.click("Push")
  tab.click("Next desert")
  wait(500ms)
  expect tab.is_visible("Desert 2") and counts(tab)[..2] == [0, 1] and tab.is_disabled("Undo")
  expect tab.texts(css(".gong .disc")) == puzzle.generate(2).desert.gongs.map(gong => "{gong.beat}")
  tab.back()
  expect tab.is_visible("Desert 1") and dominoes(tab) == 11
  tab.reload()
  expect tab.is_visible("Desert 1") and dominoes(tab) == 11
}

test "what's undone stays undone" {
  tab = open_tab("/")
  draw(tab, [start, (294, 291)])
  tab.click("Undo")
  tab.reload()
  expect dominoes(tab) == 1
}

test "a desert can be chosen by its number, and the next visit opens there" {
  tab = open_tab("/")
  tab.click(css(".current"))
  tab.type(field, "1000")
  expect tab.is_disabled("Go")
  tab.type(field, "999")
  tab.click("Go")
  expect tab.address() == "/?desert=999" and tab.is_disabled("Next desert")
  expect open_tab("/").is_visible("Desert 999")
}

test "Back leads to the desert that the page opened on, even after a reload" {
  tab = open_tab("/")
  tab.click("Next desert")
  tab.reload()
  tab.back()
  expect tab.is_visible("Desert 1")
}

test "through any travels and reloads in two tabs, each keeps to its own trail of deserts" {
  set_time_limit(120s)
  var rng = random.new(each(0..3))
  tabs = [open_tab("/"), open_tab("/?desert=none")]
  var numbers: List<Int> = [1, 1]
  for _ in 0..8 {
    which = rng.below(2)
    if rng.chance(0.5) {
      tabs[which].reload()
    } else if numbers[which] > 1 and rng.chance(0.7) {
      tabs[which].back()
      numbers[which] -= 1
    } else {
      tabs[which].click("Next desert")
      numbers[which] += 1
    }

    expect tabs[which].is_visible("Desert {numbers[which]}")
  }
}

test "a link whose number is damaged doesn't put its tiles in another desert" {
  tab = open_tab(each("/?desert=1000#AAApHg", "/#AAApHg"))
  expect tab.has_text(css(".toast"), "couldn't be read") and dominoes(tab) == 1
}

test "two tabs that play different deserts keep each other's tiles" {
  (one, other) = (open_tab("/?desert=1"), open_tab("/?desert=2"))
  first = puzzle.generate(2).desert.start
  draw(one, [start, (294, 291)])
  draw(other, [(first.x, first.y), (first.x + 60, first.y)])
  one.reload()
  other.reload()
  expect dominoes(one) == 11 and dominoes(other) == 3
}

test "a bad address or a damaged save opens the first desert, bare" {
  tab = open_blank_tab()
  tab.store(:local, "deserts", each("nonsense", `[[1,{"tiles":"________"}]]`))
  tab.visit("/?desert=0")
  expect tab.is_visible("Desert 1") and dominoes(tab) == 1
}

// The second entry would stand on top of the first, and the third follows it. The fourth is a fork.
test "a save with a tile that doesn't fit keeps its other lines, and says so" {
  tiles = codec.base64_url([0, 0, 42, 24, 0, 1, 24, 24, 0, 2, 42, 24, 0, 0, 37, 37])
  tab = open_blank_tab()
  tab.store(:local, "deserts", `[[1,{"tiles":"` + tiles + `"}]]`)
  is_next_door = each(false, true)
  tab.visit(if is_next_door { "/?desert=2" } else { "/?desert=1" })
  if is_next_door {
    expect tab.count(css(".toast")) == 0
    tab.click("Previous desert")
  }

  expect dominoes(tab) == 3 and tab.has_text(css(".toast"), "couldn't be set up again")
}

test "whichever tile of a save is damaged, it's as if that one had been picked up" {
  set_time_limit(120s)
  var rng = random.new(each(0..4)), layout = puzzle.generate(1).solution
  var bytes = codec.from_base64_exact(notation.write(layout), codec.base64_url_safe)
    else panic("a save is in base 64")
  damaged = 1 + rng.below(layout.newest())
  bytes[4 * (damaged - 1) + rng.below(4)] = 255
  layout.lift(damaged)
  tab = open_blank_tab()
  tab.store(:local, "deserts", `[[1,{"tiles":"` + codec.base64_url(bytes) + `"}]]`)
  tab.visit("/?desert=1")
  expect dominoes(tab) == layout.tiles.size
  expect copy_link(tab) == link_to(layout)
}

import test_tabs { BrowserTab, css, open_tab, wait }

import ../player {
  best, board, copy_link, counts, dominoes, draw, open_over_own_tiles, play_to_end, stand_tiles,
  start, timings,
}
import ../runs { solution_link, two_tiles }

with test_tabs

const buttons: List<Text> = ["Keep this run", "Back to my tiles"]

fn offered(tab: BrowserTab) -> List<Text> { buttons.filter(button => tab.is_visible(button)) }

test "a changed run is still borrowed a minute later, until a reload or a trip next door" {
  set_time_limit(120s)
  tab = open_over_own_tiles(two_tiles, 11)
  tab.press("up")
  wait(1m)
  expect counts(tab) == [0, 3, 177] and offered(tab) == buttons
  if each(true, false) {
    tab.reload()
  } else {
    tab.click("Next desert")
    expect offered(tab).is_empty()
    tab.back()
  }

  expect counts(tab) == [0, 11, 169] and offered(tab).is_empty()
}

test "Keep this run saves it, and Undo puts the earlier tiles back in the save" {
  set_time_limit(120s)
  tab = open_over_own_tiles(two_tiles, 11)
  tab.press("up")
  tab.click("Keep this run")
  expect offered(tab).is_empty() and counts(open_tab("/")) == [0, 3, 177]
  tab.click("Undo")
  expect counts(tab) == [0, 3, 177] and offered(tab) == buttons
  expect counts(open_tab("/")) == [0, 11, 169]
}

test "a cleared run is still borrowed, and Back to my tiles is one step of Undo" {
  set_time_limit(120s)
  tab = open_over_own_tiles(two_tiles, 11)
  tab.click("Clear")
  expect counts(tab) == [0, 1, 179] and offered(tab) == buttons
  tab.click("Back to my tiles")
  expect counts(tab) == [0, 11, 169] and offered(tab).is_empty()
  tab.click("Undo")
  expect counts(tab) == [0, 1, 179] and offered(tab) == buttons
  tab.reload()
  expect counts(tab) == [0, 11, 169]
}

test "with no tiles of the player's own, the buttons go at the first change" {
  tab = open_tab(two_tiles)
  expect offered(tab) == buttons
  tab.press("up")
  expect offered(tab).is_empty()
  tab.reload()
  expect counts(tab) == [0, 3, 177]
}

test "a borrowed solution earns stars only from the first push after it's kept, changed or not" {
  set_time_limit(240s)
  tab = open_over_own_tiles(solution_link, 11)
  is_changed = each(true, false)
  if is_changed { draw(tab, [start, (110, 340)]) }
  play_to_end(tab)
  expect counts(tab) == if is_changed { [119, 0, 61] } else { [117, 0, 63] }
  expect timings(tab) == ["4 3.94 Perfect", "6 5.93 Perfect", "9 8.95 Perfect"]
  expect best(tab) == "0 of 3 stars"
  tab.click("Keep this run")
  expect counts(tab)[0] == 0 and best(tab) == "0 of 3 stars"
  play_to_end(tab)
  expect best(tab) == "3 of 3 stars"
}

test "Tab reaches each button, which stands the tiles up and leaves the keys working" {
  (presses, size) = each((1, 2), (2, 3))
  tab = open_over_own_tiles(two_tiles, 3)
  tab.press_in("Push", "enter")
  expect counts(tab)[0] > 0
  for _ in 0..presses { tab.press("tab") }
  tab.press("enter")
  expect counts(tab)[..2] == [0, size] and offered(tab).is_empty()
  for key in ["up", "tab"] { tab.press(key) }
  expect dominoes(tab) == size + 1 and tab.is_focused("Push")
}

// With two tiles, the player has the very same run as the link.
test "the notice warns exactly when keeping would replace the player's tiles" {
  own = each(1, 2, 3)
  tab = open_over_own_tiles(two_tiles, own)
  expect tab.is_visible("This run is borrowed, and isn't saved.")
  expect tab.has_text(css(".borrowed"), "Keeping it replaces your own tiles.") == (own == 3)
}

test "tiles that another tab sets up meanwhile are safe too, and Back to my tiles gives them" {
  (tab, other) = (open_tab(two_tiles), open_tab("/"))
  stand_tiles(other, 4)
  expect dominoes(tab) == 2 and tab.has_text(css(".borrowed"), "replaces your own tiles")
  tab.press("up")
  other.press("up")
  expect dominoes(tab) == 3 and dominoes(other) == 6
  tab.click("Back to my tiles")
  expect dominoes(tab) == 6
}

test "a copied link is to the borrowed run, with its changes" {
  tab = open_over_own_tiles(two_tiles, 11)
  tab.press("up")
  expect copy_link(tab) == "/?desert=1#AAApHgABKR4" and offered(tab) == buttons
}

test "the notice and Push are on the screen, and neither cover the desert nor move it" {
  set_time_limit(120s)
  (width, height) = each((1280, 800), (390, 800), (360, 760), (844, 390))
  tab = open_over_own_tiles(two_tiles, 11)
  tab.resize(width, height)
  desert = tab.bounding_box(board)
  for box in [tab.bounding_box(css(".borrowed")), tab.bounding_box("Push")] {
    expect not box.overlaps(desert) and box.y + box.height <= F64(height)
  }

  expect tab.count(css(".toast")) == 0 and not tab.overflows_horizontally(css("html"))
  tab.click("Back to my tiles")
  expect tab.bounding_box(board) == desert
}

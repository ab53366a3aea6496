import test_tabs { BrowserTab, css, open_tab }

import ../player {
  board, counts, dominoes, draw, gong_4, keep_solution, move_through, play_to_end, start, timings,
}

with test_tabs

// Tiles are 18 apart, and stop within 28 of the pointer. So this takes 10 besides the first.
const east = (294, 291)

const gong_6 = (736, 183)
const gong_9 = (919, 428)
const bare_sand = (850, 60)

test "a drag stands tiles behind the pointer, until it's let go" {
  tab = open_tab("/")
  draw(tab, [start, east])
  move_through(tab, [(500, 400)])
  expect dominoes(tab) == 11
  expect tab.count(css(`.domino[transform="translate(274 291)"]`)) == 1
}

test "a click on bare sand carries the line on, and dragging back picks it up" {
  tab = open_tab("/")
  draw(tab, [east])
  expect dominoes(tab) == 11
  draw(tab, [(274, 291), (220, 291)])
  expect dominoes(tab) == 8
}

test "a press just short of the end of a line takes nothing away" {
  tab = open_tab("/")
  draw(tab, [start, east])
  draw(tab, [(263, 291)])
  expect dominoes(tab) == 11
}

test "Pick up takes a tile and those after it" {
  tab = open_tab("/")
  draw(tab, [start, east])
  tab.click("Pick up")
  draw(tab, [(500, 500)])
  expect dominoes(tab) == 11
  draw(tab, [(184, 291)])
  expect dominoes(tab) == 5
}

test "a drag draws whenever the desert asks for one, even if Pick up was chosen" {
  tab = open_tab("/")
  tab.press("up")
  ways: List<List<Text>> = [["Undo"], ["Clear"], ["Clear", "Undo", "Redo"]]
  var buttons = each(ways)
  buttons.insert(buttons.size - each(0, 1), "Pick up")
  for button in buttons { tab.click(button) }
  expect tab.is_visible("Drag from here")
  draw(tab, [start, east])
  expect dominoes(tab) == 11 and tab.attribute("Draw", "aria-pressed") == "true"
}

test "each drag is one step to undo, and so is Clear, but a press that lays nothing isn't" {
  tab = open_tab("/")
  draw(tab, [start])
  expect tab.is_disabled("Undo") and tab.is_disabled("Clear")
  draw(tab, [start, (200, 291), east])
  tab.click("Clear")
  expect dominoes(tab) == 1
  tab.click("Undo")
  expect dominoes(tab) == 11
  tab.click("Undo")
  expect dominoes(tab) == 1 and tab.is_disabled("Undo")
  tab.click("Redo")
  expect dominoes(tab) == 11
}

test "a second finger is ignored, and an interrupted touch leaves no tiles" {
  tab = open_tab("/")
  tab.finger_down(board, 94.0, 291.0)
  tab.finger_down(board, 400.0, 500.0, finger: 2)
  tab.finger_move(board, 500.0, 500.0, finger: 2)
  tab.finger_up(finger: 2)
  tab.finger_move(board, 294.0, 291.0)
  expect dominoes(tab) == 11
  tab.cancel_touch()
  expect dominoes(tab) == 1 and tab.is_disabled("Undo")
}

test "after a reload, a gong or its key leads the only unfinished line there" {
  set_time_limit(120s)
  tab = keep_solution()
  tab.click("Pick up")
  draw(tab, [(781, 546)])
  tab.click("Draw")
  tab.reload()
  expect counts(tab) == [0, 107, 73]
  if each(true, false) { draw(tab, [gong_9]) } else { tab.press("9") }
  expect counts(tab) == [0, 116, 64] and timings(tab)[2] == "9 8.67 Early"
}

test "with no unfinished line, a press on bare sand or a gong's key lays nothing" {
  tab = keep_solution()
  draw(tab, [bare_sand])
  tab.press("9")
  expect counts(tab) == [0, 117, 63]
}

// A line and its fork are both unfinished, and a tile partway along the fork is circled.
fn circle_within_fork() -> BrowserTab {
  tab = open_tab("/")
  draw(tab, [start, east])
  draw(tab, [(166, 291), (250, 200), (400, 120)])
  for _ in 0..3 { tab.press("[") }
  expect counts(tab) == [0, 26, 154] and tab.count(css(".tip[cx='337'][cy='156']")) == 1
  tab
}

test "presses on gongs lead the unfinished lines there, the newest first" {
  tab = circle_within_fork()
  draw(tab, [gong_6])
  expect counts(tab) == [0, 43, 137] and timings(tab)[1] == "6 5.11 Early"
  draw(tab, [gong_4])
  expect counts(tab) == [0, 55, 125] and timings(tab)[0] == "4 2.87 Early"
}

test "a gong's key forks from the circled tile, though other lines are unfinished" {
  tab = circle_within_fork()
  tab.press("6")
  expect counts(tab) == [0, 46, 134] and timings(tab)[1] == "6 5.04 Early"
}

test "after a push, bare sand stands the tiles up, and only then leads an unfinished line" {
  set_time_limit(120s)
  tab = circle_within_fork()
  play_to_end(tab)
  draw(tab, [bare_sand])
  expect counts(tab) == [0, 26, 154]
  draw(tab, [bare_sand])
  expect dominoes(tab) > 26
}

import test_tabs { css, open_tab }

import ../player { board, dominoes, draw, move_through, pull, start }

with test_tabs

// Tiles are 18 apart, and stop within 28 of the pointer. So this takes 10 besides the first.
const east = (294, 291)

test "a drag stands tiles behind the pointer, until it's let go" {
  tab = open_tab("/")
  draw(tab, [start, east])
  move_through(tab, [(500, 400)])
  expect dominoes(tab) == 11
  expect tab.count(css(`.domino[transform="translate(274 291)"]`)) == 1
}

test "a click on bare sand carries the line on, and dragging back picks it up" {
  tab = open_tab("/")
  draw(tab, [east])
  expect dominoes(tab) == 11
  draw(tab, [(274, 291), (220, 291)])
  expect dominoes(tab) == 8
}

test "a press just short of the end of a line takes nothing away" {
  tab = open_tab("/")
  draw(tab, [start, east])
  draw(tab, [(263, 291)])
  expect dominoes(tab) == 11
}

test "Pick up takes a tile and those after it" {
  tab = open_tab("/")
  draw(tab, [start, east])
  tab.click("Pick up")
  draw(tab, [(500, 500)])
  expect dominoes(tab) == 11
  draw(tab, [(184, 291)])
  expect dominoes(tab) == 5
}

test "a drag draws whenever the desert asks for one, even if Pick up was chosen" {
  tab = open_tab("/")
  tab.press("up")
  ways: List<List<Text>> = [["Undo"], ["Clear"], ["Clear", "Undo", "Redo"]]
  var buttons = each(ways)
  buttons.insert(buttons.size - each(0, 1), "Pick up")
  for button in buttons { tab.click(button) }
  expect tab.is_visible("Drag from here")
  draw(tab, [start, east])
  expect dominoes(tab) == 11 and tab.attribute("Draw", "aria-pressed") == "true"
}

test "each drag is one step to undo, and so is Clear, but a press that lays nothing isn't" {
  tab = open_tab("/")
  draw(tab, [start])
  expect tab.is_disabled("Undo") and tab.is_disabled("Clear")
  draw(tab, [start, (200, 291), east])
  tab.click("Clear")
  expect dominoes(tab) == 1
  tab.click("Undo")
  expect dominoes(tab) == 11
  tab.click("Undo")
  expect dominoes(tab) == 1 and tab.is_disabled("Undo")
  tab.click("Redo")
  expect dominoes(tab) == 11
}

test "a second finger is ignored, and an interrupted touch leaves no tiles" {
  tab = open_tab("/")
  tab.finger_down(board, 94.0, 291.0)
  tab.finger_down(board, 400.0, 500.0, finger: 2)
  tab.finger_move(board, 500.0, 500.0, finger: 2)
  tab.finger_up(finger: 2)
  tab.finger_move(board, 294.0, 291.0)
  expect dominoes(tab) == 11
  tab.cancel_touch()
  expect dominoes(tab) == 1 and tab.is_disabled("Undo")
}

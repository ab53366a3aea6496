import test_tabs { css, open_tab }

import ../player {
  best, board, copy_link, counts, drag_and_hold, draw, has_pins_at, has_tile_at, keep_solution,
  move_through, play_to_end, says, start, timings,
}
import ../runs { one_bend }

with test_tabs

const solved: List<Text> = ["4 3.94 Perfect", "6 5.93 Perfect", "9 8.95 Perfect"]

test "a line is pulled until its forecast is Perfect, rings just so, and is one step of Undo" {
  set_time_limit(240s)
  tab = open_tab("/")
  tab.press("4")
  tab.click("Reshape")
  drag_and_hold(tab, [(292, 259)])
  expect has_pins_at(tab, [(112, 288), (472, 235)]) and counts(tab) == [0, 23, 157]
  var y = 259
  while not timings(tab)[0].ends_with("Perfect") {
    y += 2
    expect y < 460
    move_through(tab, [(292, y)])
  }

  forecast = timings(tab)
  tab.pointer_up()
  expect has_pins_at(tab, []) and has_tile_at(tab, 292, y)
  play_to_end(tab)
  expect timings(tab) == forecast and counts(tab)[0] > 23 and counts(tab)[1] == 0
  tab.click("Undo")
  expect counts(tab) == [0, 23, 157] and timings(tab)[0] == "4 2.95 Early"
}

test "Escape, or letting go where it was pressed, drops a pull and leaves no step of Undo" {
  set_time_limit(120s)
  tab = keep_solution(tool: "Reshape")
  solution = copy_link(tab)
  drag_and_hold(tab, [(548, 365), (548, 390), (548, 420)])
  expect has_pins_at(tab, [(394, 453), (680, 476)]) and counts(tab)[2] > 63
  expect timings(tab)[..2] == solved[..2] and "9 8.00" < timings(tab)[2] < "9 8.90"
  if each(true, false) { tab.press("escape") } else { move_through(tab, [(548, 365)]) }
  tab.pointer_up()
  expect copy_link(tab) == solution and timings(tab) == solved
  expect best(tab) == "0 of 3 stars"
  tab.click("Undo")
  expect tab.is_visible("Keep this run")
}

test "a fixed tile can't be pulled, and the page says why, but bare sand just does nothing" {
  set_time_limit(120s)
  tab = keep_solution(tool: "Reshape")
  solution = copy_link(tab)
  for (x, y, kind) in [
    (94, 291, "first tile"), (158, 322, "fork leaves"), (908, 464, "last tile"),
  ] {
    draw(tab, [(x, y), (x - 10, y + 20)])
    expect says(tab, "{kind} can't be pulled") and tab.is_visible("Can't be pulled")
  }

  draw(tab, [(400, 580), (548, 365), (548, 420)])
  expect not says(tab, "can't be pulled") and copy_link(tab) == solution
}

test "in a bare desert, Reshape lays nothing on bare sand, but draws from the first tile" {
  tab = open_tab("/")
  tab.click("Reshape")
  draw(tab, [(294, 291)])
  expect counts(tab) == [0, 1, 179] and tab.is_visible("Drag from here")
  draw(tab, [start, (294, 291)])
  expect counts(tab) == [0, 11, 169]
}

test "a pull after a push stands the tiles up, mends a sharp bend, and leaves a run borrowed" {
  set_time_limit(120s)
  tab = open_tab("/")
  draw(tab, [start, (294, 291)])
  tab.visit(one_bend)
  play_to_end(tab)
  expect counts(tab) == [12, 11, 157]
  tab.click("Reshape")
  draw(tab, [(292, 271), (292, 285)])
  expect counts(tab)[0] == 0 and tab.count(css(".sharp")) == 0
  play_to_end(tab)
  expect counts(tab)[1] == 0 and tab.texts(css(".rung .disc")) == ["4"]
  expect tab.is_visible("Keep this run")
  tab.reload()
  expect counts(tab) == [0, 11, 169]
}

test "the older line still wins a tie after a pull, a reload and a link" {
  set_time_limit(120s)
  tab = open_tab(
    "/?desert=1#AAAqGAABKhgAAioYAAMqGAAEKhgABSoYAAYqGAAHKhgACCoYAAkqGAAKKhgACyoYAAwqGAAN"
      + "KhgADioYAA8qGAAQKhgAESoYABIqGAATKhgAFCoYAAgoIQAWKCEAFy0XABgoEAAZIQgAGiEI"
  )
  tab.click("Keep this run")
  play_to_end(tab)
  expect counts(tab) == [26, 2, 152]
  tab.click("Reshape")
  draw(tab, [(166, 291), (166, 266)])
  for way in ["as pulled", "reloaded", "linked"] {
    if way == "reloaded" { tab.reload() }
    if way == "linked" { tab.visit(copy_link(tab)) }
    play_to_end(tab)
    expect has_tile_at(tab, 166, 266) and counts(tab)[1] == 2
    for spot in ["316 284", "325 268"] {
      expect tab.count(css(".domino:not(.fallen)[transform='translate({spot})']")) == 1
    }
  }
}

test "the counts add up all through a pull that empties the box" {
  set_time_limit(240s)
  tab = keep_solution(number: 12, tool: "Reshape")
  before = timings(tab)
  drag_and_hold(tab, [(579, 363)])
  for y in 380..=540 by 20 {
    move_through(tab, [(579, y)])
    standing = tab.count(css(".domino"))
    expect counts(tab) == [0, standing, 140 - standing] and standing <= 140
    expect has_tile_at(tab, 579, y) != says(tab, "too few tiles")
  }

  expect tab.is_visible("Too few tiles")
  tab.pointer_up()
  play_to_end(tab)
  expect counts(tab) == [140, 0, 0] and timings(tab)[..3] == before[..3]
  expect tab.texts(css(".verdict"))[3..] == ["Late", "Late"]
}

test "a stretch that has no room keeps its last shape, and follows again once it can" {
  set_time_limit(240s)
  tab = keep_solution(tool: "Reshape")
  drag_and_hold(tab, [(781, 546), (781, 620), (781, 638)])
  expect has_tile_at(tab, 781, 620) and says(tab, "no room") and tab.is_visible("No room")
  move_through(tab, [(781, 600)])
  expect not says(tab, "no room")
  tab.pointer_up()
  expect has_tile_at(tab, 781, 600) and has_tile_at(tab, 908, 464)
  play_to_end(tab)
  expect tab.texts(css(".verdict")) == ["Perfect", "Perfect", "Late"]
}

test "a stretch between two forks is soon too tight, and letting go keeps what's shown" {
  set_time_limit(120s)
  tab = keep_solution(tool: "Reshape")
  drag_and_hold(tab, [(183, 349), (175, 357), (140, 390)])
  expect has_pins_at(tab, [(158, 322), (204, 379)]) and says(tab, "too tight")
  tab.pointer_up()
  tab.reload()
  expect has_tile_at(tab, 175, 357)
}

test "a finger pulls a line, a second is ignored, and an interrupted touch drops the pull" {
  tab = open_tab("/")
  tab.press("4")
  tab.click("Reshape")
  tab.finger_down(board, 292.0, 259.0)
  tab.finger_down(board, 400.0, 244.0, finger: 2)
  tab.finger_move(board, 400.0, 200.0, finger: 2)
  tab.finger_up(finger: 2)
  tab.finger_move(board, 292.0, 359.0)
  expect has_tile_at(tab, 292, 359)
  is_interrupted = each(true, false)
  if is_interrupted { tab.cancel_touch() } else { tab.finger_up() }
  expect has_tile_at(tab, 292, 259) == is_interrupted and tab.is_disabled("Redo")
  tab.click("Undo")
  expect counts(tab)[1] == if is_interrupted { 1 } else { 23 }
}

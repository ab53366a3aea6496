import test_tabs { open_tab }

import ../player { draw, gong_4, keep_solution, play_to_end, says, start }

with test_tabs

test "the advice follows a first line to its gong" {
  tab = open_tab("/")
  expect says(tab, "Drag from the tile on the round stone")
  draw(tab, [start, (200, 280)])
  expect says(tab, "Wander until")
  draw(tab, [gong_4])
  expect says(tab, "fork a new line") and says(tab, "Reshape")
}

test "the advice explains each way of getting stuck" {
  tab = open_tab("/")
  draw(tab, [start, (294, 291), (274, 400)])
  expect says(tab, "too sharp") and says(tab, "Reshape")
  tab.click("Clear")
  for click in [(500, 400), (300, 550), (300, 150)] { draw(tab, [click]) }
  expect says(tab, "Only the first wave")
  tab.click("Clear")
  for click in [
    (300, 30), (900, 40), (250, 170), (700, 300), (200, 380), (800, 450), (200, 540), (900, 610),
  ] {
    draw(tab, [click])
  }

  expect says(tab, "The box is empty")
}

test "the advice for a miss is to reshape, before a push and after it" {
  set_time_limit(120s)
  tab = keep_solution(tool: "Reshape")
  expect says(tab, "Give it a push!")
  draw(tab, [(548, 365), (548, 420)])
  expect says(tab, "pull its line like a string")
  tab.click("Draw")
  expect says(tab, "Reshape any that will miss")
  play_to_end(tab)
  expect says(tab, "Gong 9 rang early. Reshape its line")
}

test "a review is of the worst gong" {
  near_miss = Timing { beat: 2, rings_at: 1100 }
  expect review([near_miss, Timing { beat: 3, rings_at: 1800 }]).starts_with("Gong 2 rang early")
  expect review([near_miss, Timing { beat: 3, rings_at: 2400 }]).starts_with("Gong 3 rang late")
}

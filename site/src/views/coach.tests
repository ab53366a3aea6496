import test_tabs { css, open_tab }

import ../player {
  coaching, counts, draw, gong_4, keep_solution, play_to_end, says, start, wait_for_end,
}

with test_tabs

test "the advice follows a first line to its gong" {
  tab = open_tab("/")
  expect says(tab, "Drag from the tile on the round stone")
  draw(tab, [start, (200, 280)])
  expect says(tab, "Wander until")
  draw(tab, [gong_4])
  expect says(tab, "fork a new line") and says(tab, "Reshape")
}

test "the advice explains each way of getting stuck" {
  tab = open_tab("/")
  draw(tab, [start, (294, 291), (274, 400)])
  expect says(tab, "too sharp") and says(tab, "Reshape")
  tab.click("Clear")
  for click in [(500, 400), (300, 550), (300, 150)] { draw(tab, [click]) }
  expect says(tab, "Only the first wave")
  tab.click("Clear")
  for click in [
    (300, 30), (900, 40), (250, 170), (700, 300), (200, 380), (800, 450), (200, 540), (900, 610),
  ] {
    draw(tab, [click])
  }

  expect says(tab, "The box is empty")
}

test "the advice for a miss is to reshape, before a push and after it" {
  set_time_limit(120s)
  tab = keep_solution(tool: "Reshape")
  expect says(tab, "Give it a push!")
  draw(tab, [(548, 365), (548, 420)])
  expect says(tab, "pull its line like a string")
  tab.click("Draw")
  expect says(tab, "Reshape any that will miss")
  play_to_end(tab)
  expect says(tab, "Gong 9 rang early. Reshape its line")
}

test "a review is of the worst gong" {
  near_miss = Timing { beat: 2, rings_at: 1100 }
  for (time, words) in [(1800, "Gong 2 rang early"), (2400, "Gong 3 rang late")] {
    ending = ending_of([near_miss, Timing { beat: 3, rings_at: time }])
    expect review(ending, each(false, true)) is some(text) and text.starts_with(words)
  }
}

test "the advice follows the tool and the run, and another desert starts afresh" {
  set_time_limit(120s)
  for_pick_up = "Press a tile to put it back in the box, with all those after it."
  tab = open_tab("/")
  tab.click("Show me a way")
  expect coaching(tab)
    == "The mirage shows one way to ring every gong in time. Trace it, or find your own."
  tab.press("up")
  tab.click("Pick up")
  expect coaching(tab) == for_pick_up
  tab.click("Reshape")
  expect coaching(tab)
    == "Drag a tile to pull its line, or choose Draw to lead one to a silent gong."
  tab.press("4")
  expect coaching(tab)
    == "Drag a tile to pull its line like a string, until the forecast meets the beat."
  tab.click("Pick up")
  tab.set_frame_rate(4)
  tab.click("Push")
  expect coaching(tab) == "There it goes. Count along with the drum."
  wait_for_end(tab)
  expect counts(tab) == [23, 0, 157] and coaching(tab) == for_pick_up
  expect tab.count(css(".mirage")) == 1
  for button in ["Next desert", "Previous desert"] {
    tab.click(button)
    expect tab.attribute("Draw", "aria-pressed") == "true"
    expect tab.count(css(".mirage")) == 0 and tab.is_disabled("Undo")
  }

  expect counts(tab) == [0, 23, 157]
}

test "a flicked gong is reviewed even if another is silent, and a silent one alone isn't" {
  silent = Timing { beat: 2, rings_at: none }
  expect ending_of([silent, Timing { beat: 3, rings_at: 1800, is_flicked: true }]) == :flicked
  expect review(ending_of([silent, Timing { beat: 3, rings_at: 1800 }]), false) is none
}

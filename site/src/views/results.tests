import test_tabs { css, open_tab, role, wait }

import ../player {
  best, coaching, counts, draw, draw_solution, gong_4, keep_solution, play_to_end, start, timings,
}

with test_tabs

// Adding up the 22 slopes of this line outside the program gives 1,771 ms, or 2.952 beats.
test "a straight line rings its gong early, and leaves the others silent" {
  tab = open_tab("/")
  draw(tab, [start, gong_4])
  tab.click("Push")
  expect timings(tab) == ["4 – –", "6 – –", "9 – –"]
  wait(2s)
  expect timings(tab) == ["4 2.95 Early", "6 – –", "9 – –"]
  wait(1s)
  expect timings(tab) == ["4 2.95 Early", "6 – Silent", "9 – Silent"]
  expect tab.is_visible("2.95 · Early") and tab.is_visible("Some gongs stayed silent")

  // The timeline is ten beats long.
  expect ["40%", "60%", "90%"].all(x => tab.count(css(".due[cx='{x}']")) == 1)
  expect tab.attribute(css(".strike circle"), "cx") == "29.52%"
}

test "a solution earns three stars, which the desert keeps after a worse run" {
  set_time_limit(120s)
  tab = open_tab("/")
  draw_solution(tab)
  play_to_end(tab)
  expect tab.texts(css(".verdict")) == ["Perfect", "Perfect", "Perfect"]
  expect tab.name_of(css(".outcome .stars")) == "3 of 3 stars" and tab.is_visible("Perfect time!")
  expect tab.is_visible("On to desert 2")
  tab.click("Undo")
  expect tab.texts(css(".verdict")) == ["Silent", "Perfect", "Perfect"]
  expect tab.is_visible("Forecast") and not tab.is_visible("On to desert 2")
  play_to_end(tab)
  expect tab.name_of(css(".outcome .stars")) == "0 of 3 stars"
  tab.reload()
  expect best(tab) == "3 of 3 stars"
}

test "before a push, with any tool, the table is a forecast, which the push makes come true" {
  tab = open_tab("/")
  expect timings(tab) == ["4 – Silent", "6 – Silent", "9 – Silent"]
  tab.press("4")
  tab.click(each("Draw", "Pick up", "Reshape"))
  forecast = timings(tab)
  expect forecast == ["4 2.95 Early", "6 – Silent", "9 – Silent"]
  expect tab.texts(css(".results thead th")) == ["Gong", "Forecast", "Timing"]
  expect tab.texts(css(".outcome")) == ["A forecast. Only a push earns stars."]
  play_to_end(tab)
  expect timings(tab) == forecast
  expect tab.texts(css(".results thead th")) == ["Gong", "Rang on", "Timing"]
}

test "the timeline winds a run back and forth" {
  tab = open_tab("/")
  draw(tab, [start, gong_4])
  expect tab.is_disabled("Moment of the run")
  tab.click("Push")
  tab.type("Moment of the run", "2000")
  expect counts(tab) == [23, 0, 157] and tab.count(css(".rung")) == 1
  tab.type("Moment of the run", "0")
  wait(1s)
  expect counts(tab) == [1, 22, 157] and tab.count(css(".rung")) == 0
}

test "a run that's all on the beat earns two stars, and leads on to the next desert" {
  set_time_limit(120s)
  tab = keep_solution(tool: "Reshape")
  draw(tab, [(781, 546), (781, 566)])
  play_to_end(tab)
  expect counts(tab) == [119, 0, 61] and timings(tab)[2] == "9 9.24 On beat"
  expect tab.name_of(css(".outcome .stars")) == "2 of 3 stars"
    and tab.is_visible("All on the beat!")
  expect coaching(tab)
    == "Gong 9 rang late. Reshape its line to make it shorter, or keep it to level sand."
  tab.click("On to desert 2")
  expect tab.is_visible("Desert 2") and counts(tab) == [0, 1, 124]
}

test "a run with a late gong earns one star, and doesn't lead on" {
  set_time_limit(120s)
  tab = keep_solution(tool: "Reshape")
  draw(tab, [(781, 546), (781, 576)])
  play_to_end(tab)
  expect counts(tab) == [120, 0, 60] and timings(tab)[2] == "9 9.41 Late"
  expect tab.name_of(css(".outcome .stars")) == "1 of 3 stars" and tab.is_visible("They all rang")
  expect not tab.is_visible("On to desert 2")
}

// Flicking, in the first desert.
import test_tabs { BrowserTab, css, open_tab, wait }

import ../rules/layout { Layout }
import ../rules/notation
import ../rules/puzzle
import ../rules/samples { at }
import ../player {
  best, copy_link, counts, draw, keep_solution, play_to_end, says, timings, wait_for_end,
}
import ../runs { bent_solution, link_to, one_bend, spurred_solution, three_stalls, two_bends }

with test_tabs

const slider = "Moment of the run"

fn flick_to_end(tab: BrowserTab) {
  tab.click("Flick")
  wait_for_end(tab)
}

fn pushed_and_flicked(link: Str) -> BrowserTab {
  tab = open_tab(link)
  play_to_end(tab)
  flick_to_end(tab)
  tab
}

fn is_down(tab: BrowserTab, x: Int, y: Int) -> Bool {
  tab.count(css(".domino.fallen[transform='translate({x} {y})']")) == 1
}

// The stars of the run, and of the desert.
fn stars(tab: BrowserTab) -> List<Text> { [tab.name_of(css(".outcome .stars")), best(tab)] }

test "Flick is offered only once a run has ended, and carries it on to its gong" {
  tab = open_tab(one_bend)
  tab.press("f")
  expect not tab.is_visible("Flick") and counts(tab) == [0, 23, 157]
  tab.click("Push")
  wait(1200ms)
  tab.press("f")
  expect not tab.is_visible("Flick") and counts(tab) == [12, 11, 157]
  wait_for_end(tab)
  expect counts(tab) == [12, 11, 157] and tab.attribute(css(".playhead"), "x1") == "23.67%"
  tab.click("Flick")
  expect counts(tab) == [13, 10, 157] and is_down(tab, 310, 257) and not tab.is_visible("Flick")
  expect tab.attribute(css(".playhead"), "x1") == "23.67%"  // That's 1,420 ms of ten beats.
  wait_for_end(tab)
  expect counts(tab) == [23, 0, 157] and tab.is_visible("3.82 · Flicked")
  expect timings(tab) == ["4 3.82 Flicked", "6 – Silent", "9 – Silent"]
  expect not tab.is_visible("Flick") and tab.is_visible("Keep this run")
}

test "a flicked run winds back and forth, and Push again forgets the flick" {
  tab = pushed_and_flicked(one_bend)
  tab.type(slider, "1400")
  expect counts(tab) == [12, 11, 157] and tab.count(css(".rung")) == 0
  expect timings(tab)[0] == "4 – –"
  tab.type(slider, "6000")
  expect counts(tab) == [23, 0, 157] and tab.count(css(".rung")) == 1
  tab.click("Push again")
  wait_for_end(tab)
  expect counts(tab) == [12, 11, 157] and timings(tab)[0] == "4 – Silent"
  expect tab.is_visible("Flick") and tab.attribute(css(".playhead"), "x1") == "23.67%"
}

test "a press on bare sand forgets the flick, and the forecast ignores it" {
  tab = pushed_and_flicked(one_bend)
  draw(tab, [(500, 500)])
  expect counts(tab) == [0, 23, 157] and timings(tab)[0] == "4 – Silent"
  expect tab.is_visible("Forecast")
}

test "whatever stands the tiles up forgets a flick, even while it plays" {
  tab = open_tab(one_bend)
  play_to_end(tab)
  tab.click("Flick")
  if each(true, false) { tab.click(each("Stop", "Keep this run")) } else { tab.press("]") }
  expect counts(tab) == [0, 23, 157] and timings(tab)[0] == "4 – Silent"
  play_to_end(tab)
  expect counts(tab) == [12, 11, 157] and tab.is_visible("Flick")
}

test "a run that's wound back can't be flicked, and one that's wound on is flicked at its end" {
  tab = open_tab(one_bend)
  play_to_end(tab)
  tab.type(slider, "1400")
  tab.press("f")
  expect not tab.is_visible("Flick") and tab.is_visible("Push again")
  tab.type(slider, "6000")
  tab.press("f")
  expect counts(tab) == [13, 10, 157]
  wait_for_end(tab)
  expect timings(tab)[0] == "4 3.82 Flicked"
}

test "F flicks each of two bends in turn, and then does nothing" {
  tab = open_tab(two_bends)
  play_to_end(tab)
  expect counts(tab) == [5, 10, 165]
  for expected in [[12, 3, 165], [15, 0, 165]] {
    // The second press comes while the first flick plays.
    for _ in 0..2 { tab.press("f") }
    wait_for_end(tab)
    expect counts(tab) == expected
  }

  tab.press("f")
  expect tab.is_visible("Push again") and counts(tab) == [15, 0, 165]
}

test "three stalls are flicked in order, by the button and then the key" {
  tab = open_tab(three_stalls)
  play_to_end(tab)
  expect counts(tab) == [9, 9, 162]
  for turn, (x, y, fallen) in [(154, 274, 12), (154, 308, 16), (247, 307, 18)] {
    expect not is_down(tab, x, y)
    if turn == 0 { tab.click("Flick") } else { tab.press("f") }
    expect is_down(tab, x, y)
    wait_for_end(tab)
    expect counts(tab) == [fallen, 18 - fallen, 162]
  }
}

test "a flick earns no stars, and isn't saved, put in a link or made a step of Undo" {
  set_time_limit(120s)
  tab = open_tab(bent_solution())
  tab.click("Keep this run")
  play_to_end(tab)
  expect counts(tab) == [103, 14, 63] and timings(tab)[0] == "4 – Silent"
  saved = tab.stored(:local, "deserts")
  flick_to_end(tab)
  expect counts(tab) == [117, 0, 63]
  expect timings(tab) == ["4 11.68 Flicked", "6 5.93 Perfect", "9 8.95 Perfect"]
  expect stars(tab) == ["0 of 3 stars", "0 of 3 stars"]
  expect saved is not none and tab.stored(:local, "deserts") == saved
  expect copy_link(tab) == bent_solution()
  tab.click("Undo")
  expect tab.is_visible("Keep this run") and counts(tab) == [0, 117, 63]
  tab.reload()
  expect best(tab) == "0 of 3 stars"
}

test "a flick takes no stars away" {
  set_time_limit(120s)
  tab = open_tab(spurred_solution())
  tab.click("Keep this run")
  play_to_end(tab)
  expect counts(tab) == [117, 3, 60] and stars(tab) == ["3 of 3 stars", "3 of 3 stars"]
  flick_to_end(tab)
  expect counts(tab) == [120, 0, 60] and stars(tab) == ["3 of 3 stars", "3 of 3 stars"]
  expect timings(tab) == ["4 3.94 Perfect", "6 5.93 Perfect", "9 8.95 Perfect"]
}

test "the desert's own solution has nothing to flick" {
  set_time_limit(120s)
  tab = keep_solution(tool: "Reshape")
  play_to_end(tab)
  tab.press("f")
  expect counts(tab) == [117, 0, 63] and tab.is_visible("Push again")
  expect not tab.is_visible("Flick")
}

test "a run that's flicked many times numbers fewer of its beats, and winds through them all" {
  set_time_limit(120s)
  var zigzag = Layout(puzzle.generate(1).desert)
  for step in 1..=15 {
    expect zigzag.stand(step - 1, at(94 + 12 * step, 291 + 14 * (step % 2)))
  }

  tab = open_tab(link_to(zigzag))
  play_to_end(tab)
  while tab.is_visible("Flick") { flick_to_end(tab) }
  expect counts(tab) == [16, 0, 164]
  expect tab.texts(css(".timeline .count")) == ["0", "2", "4", "6", "8", "10", "12", "14", "16"]
  tab.type(slider, "4500")
  expect counts(tab) == [9, 7, 164]  // The push topples two, and seven flicks have one each.
}

test "the coach mentions Flick just when it's offered, with any tool, and suggests Reshape" {
  tab = open_tab(one_bend)
  tab.click(each("Draw", "Pick up"))
  expect not says(tab, "Flick")
  play_to_end(tab)
  expect says(tab, "too sharp. Flick") and says(tab, "Reshape")
  flick_to_end(tab)
  expect not says(tab, "Flick") and says(tab, "counts as silent") and says(tab, "Reshape")
}

test "the coach offers Flick beside its review of a run that earned stars" {
  set_time_limit(120s)
  tab = open_tab(spurred_solution())
  is_pulled = each(true, false)
  tab.click("Reshape")
  if is_pulled { draw(tab, [(777, 541), (785, 480)]) }
  play_to_end(tab)
  expect says(tab, if is_pulled { "Gong 9 rang early." } else { "Beautifully done." })
  expect says(tab, "Flick") and says(tab, "Reshape")
}

test "the help explains Flick, and lists its key" {
  tab = open_tab("/")
  tab.click("How to play")
  expect tab.has_text(css(".rules"), "Flick a line that a bend has stalled")
  expect tab.is_visible("Flick a stalled line")
}

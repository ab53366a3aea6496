import test_tabs { BrowserTab, css, open_tab, role, wait }

import ../player {
  copy_link, counts, dominoes, drag_and_hold, draw, has_pins_at, has_tile_at, move_through,
  play_to_end, says, start, timings,
}
import ../rules/layout { Layout }
import ../rules/puzzle
import ../rules/samples
import ../runs { link_to, two_bends }

with test_tabs

test "the keys lay a line, fork it and push it" {
  tab = open_tab("/")
  for key in ["up", "up", "left", "left", "down"] { tab.press(key) }
  expect dominoes(tab) == 4
  for key in ["[", "[", "right", "right", "p"] { tab.press(key) }
  wait(2s)
  expect counts(tab) == [6, 0, 174]
  tab.press("ctrl+z")
  expect counts(tab) == [0, 5, 175]
}

// The first tile stands at (94, 291), and faces 19 degrees south of east.
test "left and right are the line's own" {
  tab = open_tab("/")
  (key, y) = each(("left", "292"), ("up", "297"), ("right", "301"))
  tab.press(key)
  expect tab.attribute(css(".tip"), "cy") == y
}

test "the keys can turn a line right round in five tiles, as a drag can" {
  tab = open_tab("/")
  key = each("shift+left", "shift+right")
  for _ in 0..5 { tab.press(key) }
  tab.press("up")
  x = (tab.attribute(css(".tip"), "cx") else "").to_int() else panic("the tip has no place")
  y = (tab.attribute(css(".tip"), "cy") else "").to_int() else panic("the tip has no place")
  expect dominoes(tab) == 7 and tab.count(css(".sharp")) == 0
  expect x < 94 and (y < 291) == (key == "shift+left")
}

test "a gong's number leads the line to it" {
  tab = open_tab("/")
  tab.press("4")
  expect tab.texts(css(".tag")) == ["Will ring on 2.95 · Early"]
  tab.reload()
  expect dominoes(tab) == 23
}

test "on any screen, the help has a key for each gong, which lays what a press on that gong would" {
  set_time_limit(120s)
  (chosen, width) = each((2, 1280), (5, 640), (8, 390))
  desert = puzzle.generate(chosen).desert
  tab = open_tab("/?desert={chosen}")
  tab.resize(width, 800)
  tab.click("How to play")
  expect desert.gongs.all(gong => tab.is_visible("Lead the line to gong {gong.beat}"))
  tab.click("To the dunes")
  for gong in desert.gongs {
    var pressed = Layout(desert)
    samples.draw(edit pressed, 0, [gong.spot])
    tab.press("{gong.beat}")
    expect copy_link(tab) == link_to(pressed, number: chosen)
    tab.press("ctrl+z")
  }
}

// Leads a line to gong 4, and circles the tile at (292, 259).
fn circle_the_middle() -> BrowserTab {
  tab = open_tab("/")
  tab.press("4")
  for _ in 0..11 { tab.press("[") }
  tab
}

fn circled(tab: BrowserTab) -> List<Int?> {
  ["cx", "cy"].map(name => tab.attribute(css(".tip"), name)?.to_int())
}

test "with any tool, comma and period pull the circled tile 6 units aside, as a saved step" {
  set_time_limit(120s)
  (tool, key, x, y) =
    each(("Draw", ",", 291, 253), ("Pick up", ".", 293, 265), ("Reshape", ".", 293, 265))
  tab = circle_the_middle()
  tab.click(tool)
  tab.press(key)
  expect circled(tab) == [x, y] and has_pins_at(tab, [(112, 288), (472, 235)])
  expect has_tile_at(open_tab("/"), x, y)
  tab.press("ctrl+z")
  expect circled(tab) == [292, 259] and has_pins_at(tab, []) and timings(tab)[0] == "4 2.95 Early"
}

test "ten periods pull a line well aside, and its gong is still forecast to ring" {
  set_time_limit(120s)
  tab = circle_the_middle()
  for _ in 0..10 { tab.press(".") }
  expect circled(tab)[1] is some(y) and y > 295
  expect tab.texts(css(".tag")) == ["Will ring on {timings(tab)[0][2..6]} · Early"]
}

test "a key's pull after a push stands the tiles up" {
  tab = circle_the_middle()
  tab.press("p")
  wait(300ms)
  tab.press(".")
  expect counts(tab) == [0, 23, 157] and circled(tab) == [293, 265]
}

test "a key that can't pull says why, and is no step of Undo" {
  tab = open_tab("/")
  for key in ["up", "up", "."] { tab.press(key) }
  expect says(tab, "last tile can't be pulled")
  tab.press("[")
  expect not says(tab, "can't be pulled")
  tab.press("ctrl+z")
  expect dominoes(tab) == 2
}

test "Escape or Undo in the middle of a drag ends it, and takes it back" {
  tab = open_tab("/")
  drag_and_hold(tab, [start, (294, 291)])
  tab.press(each("escape", "ctrl+z"))
  move_through(tab, [(400, 291)])
  tab.pointer_up()
  expect dominoes(tab) == 1
}

test "a push in the middle of a drag plays what has been laid" {
  tab = open_tab("/")
  drag_and_hold(tab, [start, (294, 291)])
  tab.press("p")
  move_through(tab, [(400, 291)])
  wait(2s)
  expect counts(tab) == [11, 0, 169]
}

test "on the timeline, the arrows wind the run and lay no tiles" {
  tab = open_tab("/")
  tab.click("Push")
  tab.type("Moment of the run", "500")
  tab.press_in("Moment of the run", "right")
  expect tab.value("Moment of the run") == "525" and dominoes(tab) == 1
}

test "Escape still closes the desert picker" {
  tab = open_tab("/")
  tab.click(css(".current"))
  expect tab.is_visible("Surprise me")
  tab.press("escape")
  expect not tab.is_visible("Surprise me")
}

test "the keys do nothing to the desert from Surprise me, until Escape closes the picker" {
  tab = open_tab("/")
  draw(tab, [start, (294, 291)])
  tab.click(css(".current"))
  tab.focus("Surprise me")
  for key in ["down", "up", "4", "p", "ctrl+z"] {
    tab.press(key)
    expect counts(tab) == [0, 11, 169]
  }

  for key in ["escape", "up"] { tab.press(key) }
  expect not tab.is_visible("Surprise me") and counts(tab) == [0, 12, 168]
}

test "no key acts on the desert, wherever the focus is in the picker or the help" {
  set_time_limit(120s)
  tab = open_tab("/")
  for key in ["up", "up", "up", "ctrl+z"] { tab.press(key) }
  tip = tab.attribute(css(".tip"), "cx")
  is_picker = each(true, false)
  tab.click(if is_picker { css(".current") } else { "How to play" })
  if is_picker { tab.type(css("form input"), "7") }

  // The focus stays where it opened, goes on by Tab, or goes to the popup by a press on its edge.
  if each(true, false) {
    for _ in 0..(if is_picker { each(0..3) } else { 0 }) { tab.press("tab") }
  } else {
    tab.point_at(role(:dialog), 5.0, 40.0)
    tab.pointer_down()
    tab.pointer_up()
  }

  // Escape closes the popup, so it has to come last.
  for key in ["4", "6", "9"]
      + fixed_commands.sorted_by(it => it.id == :cancel).map(it => "{it.keys}") {
    expect tab.is_visible(role(:dialog))
    tab.press(key.replace("mod", "ctrl"))
    expect counts(tab) == [0, 3, 177] and tab.attribute(css(".tip"), "cx") == tip
  }

  expect not tab.is_visible(role(:dialog))
}

test "the keys work from each button of the top bar" {
  tab = open_tab("/?desert=2")
  for index, button in [
    "Previous desert",
    css(".current"),
    "Next desert",
    "Copy a link to this run",
    "Turn sound off",
    "How to play",
  ] {
    tab.press_in(button, "up")
    expect dominoes(tab) == index + 2
  }
}

// At either end of the deserts, the button is disabled while it has the focus.
test "the keys work just after a step to another desert" {
  (from, button) = each((1, "Next desert"), (998, "Next desert"), (2, "Previous desert"))
  tab = open_tab("/?desert={from}")
  tab.click(button)
  tab.press("up")
  expect dominoes(tab) == 2
}

test "the circle goes round from either end, and Undo brings it back but takes no step for it" {
  tab = open_tab("/")
  draw(tab, [start, (294, 291)])
  tab.press("]")
  expect circled(tab) == [94, 291]
  tab.press("[")
  expect circled(tab) == [274, 291]
  for key in ["[", "[", "down"] { tab.press(key) }
  expect counts(tab) == [0, 8, 172] and circled(tab) == [220, 291]
  tab.click("Undo")
  expect counts(tab) == [0, 11, 169] and circled(tab) == [238, 291]
  tab.click("Undo")
  expect counts(tab) == [0, 1, 179] and tab.is_disabled("Undo")
}

test "the brackets move the circle when they're typed with Option, but not with Cmd" {
  tab = open_tab("/")
  draw(tab, [start, (294, 291)])
  for (key, x) in [("alt+[", 256), ("alt+]", 274), ("meta+[", 274)] {
    tab.press(key)
    expect circled(tab) == [x, 291] and counts(tab) == [0, 11, 169]
  }
}

// Windows reports AltGr as Ctrl and Alt together.
test "a bracket works with any modifiers that can type one, and no other key works with Alt" {
  set_time_limit(120s)
  tab = open_tab("/")
  for key in ["up", "up", "up", "["] { tab.press(key) }
  middle = circled(tab)
  for held in [
    "", "alt+", "ctrl+alt+", "ctrl+", "meta+", "meta+alt+", "ctrl+meta+", "ctrl+meta+alt+",
  ] {
    is_typed = held is "" | "alt+" | "ctrl+alt+"
    for (key, back) in [("[", "]"), ("]", "[")] {
      tab.press("{held}{key}")
      expect (circled(tab) != middle) == is_typed
      if is_typed { tab.press(back) }
      expect circled(tab) == middle
    }
  }

  for key in ["up", "left", "down", ",", "p", "4"] {
    tab.press("alt+{key}")
    expect circled(tab) == middle and counts(tab) == [0, 4, 176]
  }
}

// A tab has a US keyboard, on which Shift makes a bracket a brace. So these events are made by
// hand.
test "a bracket is the same shortcut from any physical key, with or without Shift" {
  (key, code) = (each("[", "]"), each("Digit5", "Digit6", "Digit9", "Minus"))
  (alt, ctrl) = each((false, false), (true, false), (true, true))
  event = KeyEvent { key, code, alt, ctrl, shift: each(false, true) }
  expect shortcuts.keys_of(as_typed(event)) is some(keys) and keys == key
}

fn hold(tab: BrowserTab, key: Str, repeats: Int, pause: Duration = 30ms) {
  tab.key_down(key)
  for _ in 0..repeats {
    wait(pause)
    tab.key_repeat(key)
  }

  tab.key_up(key)
}

// The run ends 875 ms after its push.
test "holding P plays the run once" {
  tab = open_tab(two_bends)
  repeats = each(1, 2, 15)
  hold(tab, "p", repeats, pause: 50ms)
  wait(920ms - 50ms * repeats)
  expect counts(tab) == [5, 10, 165] and tab.is_visible("Push again")
}

test "holding F for three seconds flicks once" {
  tab = open_tab(two_bends)
  play_to_end(tab)
  hold(tab, "f", 15, pause: 200ms)
  expect counts(tab) == [12, 3, 165]
}

test "the up arrow stands a tile at each repeat" {
  tab = open_tab("/")
  hold(tab, "up", 5)
  expect counts(tab) == [0, 7, 173]
}

test "a held gong key leads each unfinished line there in turn, as a step of its own" {
  tab = open_tab("/")
  draw(tab, [start, (294, 291)])
  draw(tab, [(166, 291), (250, 200), (400, 120)])
  hold(tab, "6", 5)
  expect counts(tab) == [0, 55, 125] and timings(tab)[..2] == ["4 2.93 Early", "6 5.11 Early"]
  for expected in [[0, 43, 137], [0, 26, 154]] {
    tab.click("Undo")
    expect counts(tab) == expected
  }
}

test "a held key does what one press does if it pushes or flicks, and otherwise what many do" {
  set_time_limit(240s)
  tabs = ["held", "pressed"].map(name => open_tab(two_bends, browser: name))
  (held, pressed) = (tabs[0], tabs[1])
  for tab in tabs { tab.set_frame_rate(4) }
  for command in fixed_commands {
    keys = command.keys.replace("mod", "ctrl")
    chord = keys.split('+').list()
    for key in chord { held.key_down(key) }
    pressed.press(keys)
    for _ in 0..3 {
      wait(750ms)
      held.key_repeat(chord[chord.size - 1])
      if command.id is not :push | :flick { pressed.press(keys) }
    }

    for key in chord { held.key_up(key) }
    expect held.screen() == pressed.screen()
    if held.is_visible(css(".tip")) { expect circled(held) == circled(pressed) }
  }
}

test "holding Enter or Space on Push or Flick presses it once" {
  set_time_limit(120s)
  tab = open_tab(two_bends)
  tab.set_frame_rate(4)
  key = each("enter", "space")
  for (button, fallen) in [("Push", 5), ("Flick", 12)] {
    tab.focus(button)
    hold(tab, key, 5, pause: 400ms)
    wait(2s)
    expect counts(tab)[0] == fallen
  }
}

// Two tabs that share one browser's save.
import random
import test_tabs { open_tab }

import ../player {
  counts, dominoes, drag_and_hold, draw, has_pins_at, move_through, saved_size, stand_tiles, start,
}
import ../rules/puzzle

with test_tabs

test "a tab that was left open builds on what another has saved" {
  (one, other) = (open_tab("/"), open_tab("/"))
  stand_tiles(one, 4)
  stand_tiles(other, 2)
  one.reload()
  expect dominoes(one) == 7
}

test "a save in another desert leaves this tab's tiles and Undo, even if they couldn't be saved" {
  (one, other) = (open_tab("/?desert=1"), open_tab("/?desert=2"))
  stand_tiles(one, 1)
  one.set_storage_full(each(false, true))
  stand_tiles(one, 3)
  one.set_storage_full(false)
  stand_tiles(other, 2)
  expect dominoes(one) == 5 and not one.is_disabled("Undo")
}

test "a drag goes on through another tab's save, unless that's of the same desert" {
  (chosen, expected) = each((2, 11), (1, 3))
  one = open_tab("/?desert=1")
  stand_tiles(one, 1)
  other = open_tab("/?desert={chosen}")
  drag_and_hold(one, [(111, 297), (294, 291)])
  stand_tiles(other, 1)
  one.pointer_up()
  expect dominoes(one) == expected and saved_size(one) == expected
}

// Each of these keys stands or takes away one tile at most.
test "whichever tab a key is pressed in, the save loses no tile that the key didn't take" {
  set_time_limit(120s)
  var rng = random.new(each(0..3))
  tabs = [open_tab("/"), open_tab("/")]
  keys = ["up", "up", "up", "down", "ctrl+z", "ctrl+shift+z"]
  for _ in 0..10 {
    tab = tabs[rng.below(tabs.size)]
    for _ in 0..3 {
      before = saved_size(tab)
      tab.press(keys[rng.below(keys.size)])
      expect (saved_size(tab) - before).abs() <= 1
      expect dominoes(tab) == saved_size(tab)
    }
  }
}

test "two tabs that play different deserts keep each other's tiles" {
  (one, other) = (open_tab("/?desert=1"), open_tab("/?desert=2"))
  first = puzzle.generate(2).desert.start
  draw(one, [start, (294, 291)])
  draw(other, [(first.x, first.y), (first.x + 60, first.y)])
  one.reload()
  other.reload()
  expect dominoes(one) == 11 and dominoes(other) == 3
}

test "another tab's change ends a pull, which then can't save over it" {
  (one, other) = (open_tab("/"), open_tab("/"))
  other.press("4")
  one.click("Reshape")
  drag_and_hold(one, [(292, 259), (292, 359)])
  expect counts(one)[1] > 23 and counts(other)[1] == 23
  other.press("down")
  move_through(one, [(292, 400)])
  one.pointer_up()
  expect counts(one) == [0, 22, 158] and counts(other) == [0, 22, 158] and has_pins_at(one, [])
}

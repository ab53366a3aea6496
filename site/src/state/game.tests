import random
import test_tabs { BrowserTab, css, open_tab }

import ../player {
  best, counts, dominoes, drag_and_hold, draw, open_over_own_tiles, play_to_end, saved_size,
  stand_tiles, start,
}
import ../runs { solution_link, three_tiles, two_tiles }

with test_tabs

test "one key on a link's run doesn't erase the player's own" {
  tab = open_tab("/")
  draw(tab, [start, (294, 291)])
  tab.visit(two_tiles)
  tab.press("up")
  expect counts(tab) == [0, 3, 177]
  tab.reload()
  expect counts(tab) == [0, 11, 169]
}

test "Undo and then Redo don't save a link's run over the player's own" {
  tab = open_over_own_tiles(two_tiles, 5)
  tab.click("Undo")
  tab.click("Redo")
  expect dominoes(tab) == 2
  tab.reload()
  expect dominoes(tab) == 5
}

test "going back from a second link to the first doesn't save it" {
  tab = open_over_own_tiles(two_tiles, 5)
  tab.visit(three_tiles)
  tab.click("Undo")
  expect dominoes(tab) == 2
  tab.reload()
  expect dominoes(tab) == 5
}

test "with no tiles to lose, a change makes a link's run the player's own, unless it's undone" {
  tab = open_tab(two_tiles)
  stand_tiles(tab, 1)
  is_undone = each(false, true)
  if is_undone { tab.click("Undo") }
  tab.reload()
  expect dominoes(tab) == if is_undone { 1 } else { 3 }
}

// The player's two tiles are the very same as the link's, and their five aren't.
test "no kind of change saves a link's run over the player's own tiles" {
  own = each(2, 5)
  tab = open_tab("/")
  stand_tiles(tab, own - 1)
  saved = tab.stored(:local, "deserts")
  tab.visit(two_tiles)
  change = each("up", "down", "4", "Clear")
  if change == "Clear" { tab.click(change) } else { tab.press(change) }
  expect dominoes(tab) != 2 and saved_size(tab) == own
  stand_tiles(tab, 2)
  expect tab.stored(:local, "deserts") == saved
}

test "a link's solution earns no stars after a second link, but does once it's changed" {
  set_time_limit(120s)
  tab = open_tab(solution_link)
  tab.visit(two_tiles)
  tab.click("Undo")
  play_to_end(tab)
  expect tab.is_visible("Perfect time!") and best(tab) == "0 of 3 stars"

  // This forks from the first tile.
  for key in ["]", "right"] { tab.press(key) }
  play_to_end(tab)
  expect best(tab) == "3 of 3 stars"
}

test "a press that lays nothing, or a canceled drag, doesn't make a link's run the player's own" {
  own = each(1, 5)
  tab = open_over_own_tiles(two_tiles, own)
  draw(tab, [(111, 297)])
  drag_and_hold(tab, [(111, 297), (294, 350)])
  expect dominoes(tab) > 5
  tab.press("escape")
  tab.pointer_up()
  tab.click("Undo")
  tab.click("Redo")
  expect dominoes(tab) == 2
  tab.reload()
  expect dominoes(tab) == own
}

test "a tab that was left open builds on what another has saved" {
  (one, other) = (open_tab("/"), open_tab("/"))
  stand_tiles(one, 4)
  stand_tiles(other, 2)
  one.reload()
  expect dominoes(one) == 7
}

test "stepping to and from a link leaves what another tab has saved" {
  one = open_over_own_tiles(two_tiles, 5)
  stand_tiles(open_tab("/"), 3)
  one.click("Undo")
  one.click("Redo")
  one.reload()
  expect dominoes(one) == 8
}

test "a link's run stays when another tab saves, and Undo leads to what that tab saved" {
  one = open_over_own_tiles(two_tiles, 5)
  stand_tiles(open_tab("/"), 3)
  expect dominoes(one) == 2
  for key in ["up", "ctrl+z"] { one.press(key) }
  expect dominoes(one) == 2 and saved_size(one) == 8
  one.click("Undo")
  expect dominoes(one) == 8 and one.is_disabled("Undo")
}

test "a save in another desert leaves this tab's tiles and Undo, even if they couldn't be saved" {
  (one, other) = (open_tab("/?desert=1"), open_tab("/?desert=2"))
  stand_tiles(one, 1)
  one.set_storage_full(each(false, true))
  stand_tiles(one, 3)
  one.set_storage_full(false)
  stand_tiles(other, 2)
  expect dominoes(one) == 5 and not one.is_disabled("Undo")
}

test "a drag goes on through another tab's save, unless that's of the same desert" {
  (chosen, expected) = each((2, 11), (1, 3))
  one = open_tab("/?desert=1")
  stand_tiles(one, 1)
  other = open_tab("/?desert={chosen}")
  drag_and_hold(one, [(111, 297), (294, 291)])
  stand_tiles(other, 1)
  one.pointer_up()
  expect dominoes(one) == expected and saved_size(one) == expected
}

// Each of these keys stands or takes away one tile at most.
test "whichever tab a key is pressed in, the save loses no tile that the key didn't take" {
  set_time_limit(120s)
  var rng = random.new(each(0..3))
  tabs = [open_tab("/"), open_tab("/")]
  keys = ["up", "up", "up", "down", "ctrl+z", "ctrl+shift+z"]
  for _ in 0..10 {
    tab = tabs[rng.below(tabs.size)]
    for _ in 0..3 {
      before = saved_size(tab)
      tab.press(keys[rng.below(keys.size)])
      expect (saved_size(tab) - before).abs() <= 1
      expect dominoes(tab) == saved_size(tab)
    }
  }
}

type Step = stand | pick_up | undo | redo | open_link | open_other_link | keep | give_back | reload

// A plain model keeps a list of these. Its keys go only straight ahead, as `two_tiles` does, so a
// layout is known by its size and by whether its second tile is that of `three_tiles`.
data Line { size: Int, is_other: Bool = false }
data Version { shown: Line, own: Line, is_borrowed: Bool = false }

fn Version.change_to(edit self, line: Line) {
  if line == @shown { return }
  @shown = line
  if @own.size == 1 { @is_borrowed = false }
  if not @is_borrowed { @own = line }
}

test "through any links, changes, Undo and Redo, the save has the player's own tiles" {
  set_time_limit(120s)
  (seed, own_size) = each((0, 1), (1, 1), (2, 2), (3, 3), (4, 5))
  var rng = random.new(seed)
  tab = open_tab("/")
  stand_tiles(tab, own_size - 1)
  var versions = List.filled_by(own_size, index => {
    line = Line { size: index + 1 }
    Version { shown: line, own: line }
  })

  var at = own_size - 1
  for _ in 0..30 {
    before = copy versions[at]
    Version { shown, own, .. } = before
    var next = copy before
    match Step.all[rng.below(Step.all.size)] {
      :stand => {
        tab.press("up")
        next.change_to(Line { ..shown, size: shown.size + 1 })
      }
      :pick_up => {
        tab.press("down")
        size = max(shown.size - 1, 1)
        next.change_to(Line { size, is_other: shown.is_other and size > 1 })
      }
      :undo => {
        tab.press("ctrl+z")
        at = max(at - 1, 0)
      }
      :redo => {
        tab.press("ctrl+shift+z")
        at = min(at + 1, versions.size - 1)
      }
      :open_link => {
        tab.visit(two_tiles)
        next = Version { shown: Line { size: 2 }, own, is_borrowed: true }
      }
      :open_other_link => {
        tab.visit(three_tiles)
        next = Version { shown: Line { size: 3, is_other: true }, own, is_borrowed: true }
      }
      :keep => if before.is_borrowed {
        tab.click("Keep this run")
        next = Version { shown, own: shown }
      }
      :give_back => if before.is_borrowed {
        tab.click("Back to my tiles")
        next = Version { shown: own, own }
      }
      :reload => {
        tab.reload()
        (versions, at) = ([Version { shown: own, own }], 0)
      }
    }

    if next != before {
      at += 1
      versions.truncate(at)
      versions.push(next)
    }

    expect dominoes(tab) == versions[at].shown.size
    expect saved_size(tab) == versions[at].own.size
    expect tab.is_visible("Keep this run") == versions[at].is_borrowed
  }
}

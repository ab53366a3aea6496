// Runs from links, which are borrowed until they're kept.
import random
import test_tabs { BrowserTab, css, open_tab, wait }

import ../player {
  best, copy_link, counts, dominoes, drag_and_hold, draw, open_over_own_tiles, play_to_end,
  saved_size, stand_tiles, start, timings,
}
import ../runs { solution_link, three_tiles, two_bends, two_tiles }

with test_tabs

const buttons: List<Text> = ["Keep this run", "Back to my tiles"]

fn offered(tab: BrowserTab) -> List<Text> { buttons.filter(button => tab.is_visible(button)) }

test "a changed run is still borrowed a minute later, until a reload or a trip next door" {
  set_time_limit(120s)
  tab = open_over_own_tiles(two_tiles, 11)
  tab.press("up")
  wait(1m)
  expect counts(tab) == [0, 3, 177] and offered(tab) == buttons
  if each(true, false) {
    tab.reload()
  } else {
    tab.click("Next desert")
    expect offered(tab).is_empty()
    tab.back()
  }

  expect counts(tab) == [0, 11, 169] and offered(tab).is_empty()
}

test "Keep this run saves it, and Undo puts the earlier tiles back in the save" {
  set_time_limit(120s)
  tab = open_over_own_tiles(two_tiles, 11)
  tab.press("up")
  tab.click("Keep this run")
  expect offered(tab).is_empty() and counts(open_tab("/")) == [0, 3, 177]
  tab.click("Undo")
  expect counts(tab) == [0, 3, 177] and offered(tab) == buttons
  expect counts(open_tab("/")) == [0, 11, 169]
}

test "a cleared run is still borrowed, and Back to my tiles is one step of Undo" {
  set_time_limit(120s)
  tab = open_over_own_tiles(two_tiles, 11)
  tab.click("Clear")
  expect counts(tab) == [0, 1, 179] and offered(tab) == buttons
  tab.click("Back to my tiles")
  expect counts(tab) == [0, 11, 169] and offered(tab).is_empty()
  tab.click("Undo")
  expect counts(tab) == [0, 1, 179] and offered(tab) == buttons
  tab.reload()
  expect counts(tab) == [0, 11, 169]
}

test "with no tiles of the player's own, the buttons go at the first change" {
  tab = open_tab(two_tiles)
  expect offered(tab) == buttons
  tab.press("up")
  expect offered(tab).is_empty()
  tab.reload()
  expect counts(tab) == [0, 3, 177]
}

test "a borrowed solution earns stars only from the first push after it's kept, changed or not" {
  set_time_limit(240s)
  tab = open_over_own_tiles(solution_link, 11)
  is_changed = each(true, false)
  if is_changed { draw(tab, [start, (110, 340)]) }
  play_to_end(tab)
  expect counts(tab) == if is_changed { [119, 0, 61] } else { [117, 0, 63] }
  expect timings(tab) == ["4 3.94 Perfect", "6 5.93 Perfect", "9 8.95 Perfect"]
  expect best(tab) == "0 of 3 stars"
  tab.click("Keep this run")
  expect counts(tab)[0] == 0 and best(tab) == "0 of 3 stars"
  play_to_end(tab)
  expect best(tab) == "3 of 3 stars"
}

test "Tab reaches each button, which stands the tiles up and leaves the keys working" {
  (presses, size) = each((1, 2), (2, 3))
  tab = open_over_own_tiles(two_tiles, 3)
  tab.press_in("Push", "enter")
  expect counts(tab)[0] > 0
  for _ in 0..presses { tab.press("tab") }
  tab.press("enter")
  expect counts(tab)[..2] == [0, size] and offered(tab).is_empty()
  for key in ["up", "tab"] { tab.press(key) }
  expect dominoes(tab) == size + 1 and tab.is_focused("Push")
}

// With two tiles, the player has the very same run as the link.
test "the notice warns exactly when keeping would replace the player's tiles" {
  own = each(1, 2, 3)
  tab = open_over_own_tiles(two_tiles, own)
  expect tab.is_visible("This run is borrowed, and isn't saved.")
  expect tab.has_text(css(".borrowed"), "Keeping it replaces your own tiles.") == (own == 3)
}

test "tiles that another tab sets up meanwhile are safe too, and Back to my tiles gives them" {
  (tab, other) = (open_tab(two_tiles), open_tab("/"))
  stand_tiles(other, 4)
  expect dominoes(tab) == 2 and tab.has_text(css(".borrowed"), "replaces your own tiles")
  tab.press("up")
  other.press("up")
  expect dominoes(tab) == 3 and dominoes(other) == 6
  tab.click("Back to my tiles")
  expect dominoes(tab) == 6
}

test "a copied link is to the borrowed run, with its changes" {
  tab = open_over_own_tiles(two_tiles, 11)
  tab.press("up")
  expect copy_link(tab) == "/?desert=1#AAApHgABKR4" and offered(tab) == buttons
}

test "one key on a link's run doesn't erase the player's own" {
  tab = open_tab("/")
  draw(tab, [start, (294, 291)])
  tab.visit(two_tiles)
  tab.press("up")
  expect counts(tab) == [0, 3, 177]
  tab.reload()
  expect counts(tab) == [0, 11, 169]
}

test "Undo and then Redo don't save a link's run over the player's own" {
  tab = open_over_own_tiles(two_tiles, 5)
  tab.click("Undo")
  tab.click("Redo")
  expect dominoes(tab) == 2
  tab.reload()
  expect dominoes(tab) == 5
}

test "going back from a second link to the first doesn't save it" {
  tab = open_over_own_tiles(two_tiles, 5)
  tab.visit(three_tiles)
  tab.click("Undo")
  expect dominoes(tab) == 2
  tab.reload()
  expect dominoes(tab) == 5
}

test "with no tiles to lose, a change makes a link's run the player's own, unless it's undone" {
  tab = open_tab(two_tiles)
  stand_tiles(tab, 1)
  is_undone = each(false, true)
  if is_undone { tab.click("Undo") }
  tab.reload()
  expect dominoes(tab) == if is_undone { 1 } else { 3 }
}

// The player's two tiles are the very same as the link's, and their five aren't.
test "no kind of change saves a link's run over the player's own tiles" {
  own = each(2, 5)
  tab = open_tab("/")
  stand_tiles(tab, own - 1)
  saved = tab.stored(:local, "deserts")
  tab.visit(two_tiles)
  change = each("up", "down", "4", "Clear")
  if change == "Clear" { tab.click(change) } else { tab.press(change) }
  expect dominoes(tab) != 2 and saved_size(tab) == own
  stand_tiles(tab, 2)
  expect tab.stored(:local, "deserts") == saved
}

test "a link's solution earns no stars after a second link, but does once it's changed" {
  set_time_limit(120s)
  tab = open_tab(solution_link)
  tab.visit(two_tiles)
  tab.click("Undo")
  play_to_end(tab)
  expect tab.is_visible("Perfect time!") and best(tab) == "0 of 3 stars"

  // This forks from the first tile.
  for key in ["]", "right"] { tab.press(key) }
  play_to_end(tab)
  expect best(tab) == "3 of 3 stars"
}

test "a press that lays nothing, or a canceled drag, doesn't make a link's run the player's own" {
  own = each(1, 5)
  tab = open_over_own_tiles(two_tiles, own)
  draw(tab, [(111, 297)])
  drag_and_hold(tab, [(111, 297), (294, 350)])
  expect dominoes(tab) > 5
  tab.press("escape")
  tab.pointer_up()
  tab.click("Undo")
  tab.click("Redo")
  expect dominoes(tab) == 2
  tab.reload()
  expect dominoes(tab) == own
}

test "a shared solution earns no stars, and doesn't replace the player's own tiles" {
  tab = open_tab("/")
  draw(tab, [start, (294, 291)])
  tab.visit(solution_link)
  play_to_end(tab)
  expect tab.is_visible("Perfect time!") and best(tab) == "0 of 3 stars"
  if each(true, false) { tab.click("Undo") } else { tab.reload() }
  expect dominoes(tab) == 11
}

test "stepping to and from a link leaves what another tab has saved" {
  one = open_over_own_tiles(two_tiles, 5)
  stand_tiles(open_tab("/"), 3)
  one.click("Undo")
  one.click("Redo")
  one.reload()
  expect dominoes(one) == 8
}

test "a link's run stays when another tab saves, and Undo leads to what that tab saved" {
  one = open_over_own_tiles(two_tiles, 5)
  stand_tiles(open_tab("/"), 3)
  expect dominoes(one) == 2
  for key in ["up", "ctrl+z"] { one.press(key) }
  expect dominoes(one) == 2 and saved_size(one) == 8
  one.click("Undo")
  expect dominoes(one) == 8 and one.is_disabled("Undo")
}

test "opening the link that's already borrowed leaves its run, and is no step of Undo" {
  tab = open_over_own_tiles(two_bends, 2)
  play_to_end(tab)
  expect counts(tab) == [5, 10, 165]
  tab.visit(two_bends)
  expect counts(tab) == [5, 10, 165] and tab.is_visible("Flick")
  tab.click("Undo")
  expect counts(tab) == [0, 2, 178] and tab.count(css(".borrowed")) == 0
}

type Step = stand | pick_up | undo | redo | open_link | open_other_link | keep | give_back | reload

// A plain model keeps a list of these. Its keys go only straight ahead, as `two_tiles` does, so a
// layout is known by its size and by whether its second tile is that of `three_tiles`.
data Line { size: Int, is_other: Bool = false }
data Version { shown: Line, own: Line, is_borrowed: Bool = false }

fn Version.change_to(edit self, line: Line) {
  if line == @shown { return }
  @shown = line
  if @own.size == 1 { @is_borrowed = false }
  if not @is_borrowed { @own = line }
}

test "through any links, changes, Undo and Redo, the save has the player's own tiles" {
  set_time_limit(120s)
  (seed, own_size) = each((0, 1), (1, 1), (2, 2), (3, 3), (4, 5))
  var rng = random.new(seed)
  tab = open_tab("/")
  stand_tiles(tab, own_size - 1)
  var versions = List.filled_by(own_size, index => {
    line = Line { size: index + 1 }
    Version { shown: line, own: line }
  })

  var at = own_size - 1
  for _ in 0..30 {
    before = copy versions[at]
    Version { shown, own, .. } = before
    var next = copy before
    match Step.all[rng.below(Step.all.size)] {
      :stand => {
        tab.press("up")
        next.change_to(Line { ..shown, size: shown.size + 1 })
      }
      :pick_up => {
        tab.press("down")
        size = max(shown.size - 1, 1)
        next.change_to(Line { size, is_other: shown.is_other and size > 1 })
      }
      :undo => {
        tab.press("ctrl+z")
        at = max(at - 1, 0)
      }
      :redo => {
        tab.press("ctrl+shift+z")
        at = min(at + 1, versions.size - 1)
      }
      :open_link => {
        tab.visit(two_tiles)
        next = Version { shown: Line { size: 2 }, own, is_borrowed: true }
      }
      :open_other_link => {
        tab.visit(three_tiles)
        next = Version { shown: Line { size: 3, is_other: true }, own, is_borrowed: true }
      }
      :keep => if before.is_borrowed {
        tab.click("Keep this run")
        next = Version { shown, own: shown }
      }
      :give_back => if before.is_borrowed {
        tab.click("Back to my tiles")
        next = Version { shown: own, own }
      }
      :reload => {
        tab.reload()
        (versions, at) = ([Version { shown: own, own }], 0)
      }
    }

    if next != before {
      at += 1
      versions.truncate(at)
      versions.push(next)
    }

    expect dominoes(tab) == versions[at].shown.size
    expect saved_size(tab) == versions[at].own.size
    expect tab.is_visible("Keep this run") == versions[at].is_borrowed
  }
}

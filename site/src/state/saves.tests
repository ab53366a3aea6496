import codec
import random
import test_tabs { BrowserTab, css, open_blank_tab, open_tab }

import ../player { best, copy_link, counts, dominoes, draw, play_to_end, saved_size, start }
import ../rules/puzzle
import ../runs { link_to, solution_link, two_bends }

with test_tabs

fn notices(tab: BrowserTab) -> Int {
  tab.screen().lines().count(line => line.contains("couldn't be saved"))
}

// Two tiles are saved in the first desert. The storage is full, so a line on to gong 4 isn't.
fn fail_to_save() -> BrowserTab {
  tab = open_tab("/")
  tab.press("up")
  tab.set_storage_full(true)
  tab.press("4")
  expect counts(tab) == [0, 23, 157] and notices(tab) == 1
  tab
}

test "once there's room, a tab saves its tiles and stars again, though another has saved since" {
  set_time_limit(120s)
  tab = fail_to_save()
  tab.click("Dismiss")
  tab.set_storage_full(false)
  other = open_tab("/?desert=2")
  other.press("up")
  other.close()
  tab.press("down")
  tab.visit(solution_link)
  tab.click("Keep this run")
  play_to_end(tab)
  tab.click("Next desert")
  expect counts(tab) == [0, 2, 123]
  tab.click("Previous desert")
  tab.reload()
  expect counts(tab) == [0, 117, 63] and best(tab) == "3 of 3 stars"
}

test "a dismissed notice comes back, and goes when a change in another desert saves everything" {
  set_time_limit(120s)
  tab = fail_to_save()
  tab.click("Dismiss")
  expect notices(tab) == 0
  tab.press("down")
  expect counts(tab) == [0, 22, 158] and notices(tab) == 1
  tab.click("Next desert")
  tab.set_storage_full(false)
  open_tab("/?desert=3").press("up")
  expect notices(tab) == 1
  tab.press("up")
  expect notices(tab) == 0
  tab.reload()
  expect counts(tab) == [0, 2, 123]
  tab.click("Next desert")
  expect counts(tab) == [0, 2, 123] and counts(open_tab("/?desert=1")) == [0, 22, 158]
}

test "tiles that another tab saves take the place of unsaved ones in that desert" {
  set_time_limit(120s)
  tab = fail_to_save()
  tab.set_storage_full(false)
  other = open_tab("/?desert=1")
  expect counts(other) == [0, 2, 178]
  other.press("up")
  expect counts(tab) == [0, 3, 177] and counts(other) == [0, 3, 177]
  expect notices(tab) == 0 and tab.is_disabled("Undo")
  tab.press("up")
  tab.reload()
  expect counts(tab) == [0, 4, 176]
}

test "unsaved stars are saved later, unless another tab has saved better ones" {
  set_time_limit(120s)
  is_first_better = each(true, false)
  tab = open_tab(solution_link)
  tab.click("Keep this run")
  if not is_first_better {
    tab.click("Reshape")
    draw(tab, [(548, 365), (548, 420)])
  }

  tab.set_storage_full(true)
  play_to_end(tab)
  expect best(tab) == (if is_first_better { "3 of 3 stars" } else { "1 of 3 stars" })
  expect notices(tab) == 1
  tab.set_storage_full(false)
  tab.store(:local, "deserts", `[[1,{"tiles":"AAApHg","stars":2}]]`)
  expect counts(tab) == [0, 2, 178] and notices(tab) == if is_first_better { 1 } else { 0 }
  tab.press("up")
  tab.reload()
  expect best(tab) == if is_first_better { "3 of 3 stars" } else { "2 of 3 stars" }
}

test "unsaved tiles outlast another tab's stars in their desert, and a save that's erased" {
  tab = fail_to_save()
  tab.set_storage_full(false)
  (text, stars) = each((some(`[[1,{"tiles":"AAApHg","stars":1}]]`), 1), (none, 0))
  tab.store(:local, "deserts", text)
  expect counts(tab) == [0, 23, 157] and notices(tab) == 1 and not tab.is_disabled("Undo")
  tab.click("Try again")
  expect notices(tab) == 0
  tab.reload()
  expect counts(tab) == [0, 23, 157] and best(tab) == "{stars} of 3 stars"
}

test "a late save keeps what another tab saved while this one was frozen" {
  tab = fail_to_save()
  tab.click("Next desert")
  tab.set_storage_full(false)
  theirs = `[[1,{"tiles":"AAApHgABKR4","stars":0}],[3,{"tiles":"","stars":2}]`
  tab.store(:local, "deserts", theirs + "]", is_heard: false)
  tab.press("up")
  expect (tab.stored(:local, "deserts") else "").starts_with(theirs) and saved_size(tab, 2) == 2
}

test "Try again keeps what another tab saved while this one was frozen" {
  tab = fail_to_save()
  tab.set_storage_full(false)
  theirs = `[[1,{"tiles":"AAApHg","stars":0}],[3,{"tiles":"","stars":2}]]`
  tab.store(:local, "deserts", theirs, is_heard: false)
  tab.click("Try again")
  tab.reload()
  expect counts(tab) == [0, 23, 157]
  tab.visit("/?desert=3")
  expect best(tab) == "2 of 3 stars"
}

test "Try again in a borrowed run saves the player's own tiles" {
  tab = fail_to_save()
  tab.visit(two_bends)
  tab.press("up")
  expect counts(tab) == [0, 16, 164] and notices(tab) == 1 and tab.is_visible(css(".borrowed"))
  tab.set_storage_full(false)
  tab.click("Try again")
  expect notices(tab) == 0 and tab.is_visible(css(".borrowed"))
  tab.reload()
  expect counts(tab) == [0, 23, 157]
}

test "the sound and the last desert share the one notice, and are saved with the next change" {
  tab = open_tab("/")
  tab.set_storage_full(true)
  for button in ["Turn sound off", "Next desert"] {
    tab.click(button)
    expect notices(tab) == 1
    tab.click("Dismiss")
  }

  tab.press("up")
  tab.click("Try again")
  expect notices(tab) == 1
  tab.set_storage_full(false)
  tab.press("up")
  expect notices(tab) == 0
  tab.visit("/")
  expect tab.is_visible("Desert 2") and tab.is_visible("Turn sound on") and counts(tab)[1] == 3
}

test "a save that can't be read opens bare with no notice, and is set aside at the next change" {
  tab = open_blank_tab()
  tab.store(:local, "deserts", "nonsense")
  tab.visit("/")
  expect counts(tab) == [0, 1, 179] and not tab.is_visible("Dismiss")
  tab.press("up")
  expect saved_size(tab, 1) == 2 and tab.stored(:local, "deserts.unread") == "nonsense"
}

type Step = stand | pick_up | travel | fill_or_free | dismiss

// A plain model of a tab. Its keys go only straight ahead, so a layout is known by its size.
data Player {
  desert: Int = 1,
  unsaved: Map<Int, Int> = Map(),
  // The last desert is saved too, so a journey on full storage may leave a notice of its own.
  has_unsaved_journey: Bool = false,
  has_dismissed: Bool = false,
}

fn Player.size(self, saved: Map<Int, Int>) -> Int {
  @unsaved.get(@desert) else saved.get(@desert) else 1
}

test "as storage fills and empties under two tabs, each one's tiles are saved or it says not" {
  set_time_limit(120s)
  var rng = random.new(each(0..6))
  tabs = [open_tab("/?desert=1"), open_tab("/?desert=1")]
  var players = [Player {}, Player {}], saved = Map<Int, Int>(), is_full = false
  for _ in 0..30 {
    which = rng.below(2)
    (tab, size) = (tabs[which], players[which].size(saved))
    step = [Step.stand, :stand, :pick_up, :travel, :fill_or_free, :dismiss][rng.below(6)]
    edit player = players[which]
    match step {
      :stand | :pick_up => {
        if step == :pick_up and size == 1 { continue }
        tab.press(if step == :stand { "up" } else { "down" })
        player.unsaved[player.desert] = if step == :stand { size + 1 } else { size - 1 }
        player.unsaved.retain((number, tiles) => tiles != (saved.get(number) else 1))
        player.has_dismissed = false
      }
      :travel => {
        tab.click(if player.desert == 1 { "Next desert" } else { "Previous desert" })
        player.desert = 3 - player.desert
        player.has_unsaved_journey = true
      }
      :fill_or_free => {
        is_full = not is_full
        tab.set_storage_full(is_full)
      }
      :dismiss => if notices(tab) > 0 {
        tab.click("Dismiss")
        player.has_dismissed = true
      }
    }

    if step is :stand | :pick_up | :travel and not is_full {
      for number, tiles in copy players[which].unsaved {
        saved[number] = tiles
        _ = players[1 - which].unsaved.swap_remove(number)
      }

      players[which] = Player { desert: players[which].desert }
    }

    for number in 1..=2 { expect saved_size(tab, number) == (saved.get(number) else 1) }
    for index, model in players {
      shown = notices(tabs[index])
      expect counts(tabs[index])[1] == model.size(saved) and shown <= 1
      if not model.unsaved.is_empty() and not model.has_dismissed { expect shown == 1 }
      if model.unsaved.is_empty() and not model.has_unsaved_journey { expect shown == 0 }
    }
  }
}

test "what's undone stays undone" {
  tab = open_tab("/")
  draw(tab, [start, (294, 291)])
  tab.click("Undo")
  tab.reload()
  expect dominoes(tab) == 1
}

test "a bad address or a damaged save opens the first desert, bare" {
  tab = open_blank_tab()
  tab.store(:local, "deserts", each("nonsense", `[[1,{"tiles":"________"}]]`))
  tab.visit("/?desert=0")
  expect tab.is_visible("Desert 1") and dominoes(tab) == 1
}

// The second entry would stand on top of the first, and the third follows it. The fourth is a fork.
test "a save with a tile that doesn't fit keeps its other lines, and says so" {
  tiles = codec.base64_url([0, 0, 42, 24, 0, 1, 24, 24, 0, 2, 42, 24, 0, 0, 37, 37])
  tab = open_blank_tab()
  tab.store(:local, "deserts", `[[1,{"tiles":"` + tiles + `"}]]`)
  is_next_door = each(false, true)
  tab.visit(if is_next_door { "/?desert=2" } else { "/?desert=1" })
  if is_next_door {
    expect tab.count(css(".toast")) == 0
    tab.click("Previous desert")
  }

  expect dominoes(tab) == 3 and tab.has_text(css(".toast"), "couldn't be set up again")
}

test "whichever tile of a save is damaged, it's as if that one had been picked up" {
  set_time_limit(120s)
  var rng = random.new(each(0..4)), layout = puzzle.generate(1).solution
  var bytes = codec.from_base64_exact(notation.write(layout), codec.base64_url_safe)
    else panic("a save is in base 64")
  damaged = 1 + rng.below(layout.newest())
  bytes[4 * (damaged - 1) + rng.below(4)] = 255
  layout.lift(damaged)
  tab = open_blank_tab()
  tab.store(:local, "deserts", `[[1,{"tiles":"` + codec.base64_url(bytes) + `"}]]`)
  tab.visit("/?desert=1")
  expect dominoes(tab) == layout.tiles.size
  expect copy_link(tab) == link_to(layout)
}

test "the sound stays off after a reload" {
  tab = open_tab("/")
  tab.click("Turn sound off")
  tab.reload()
  expect tab.is_visible("Turn sound on")
}

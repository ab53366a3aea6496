// What has to show without scrolling, on a phone above all.
import random
import test_tabs { BoundingBox, BrowserTab, css, open_blank_tab, open_tab }

import ../player { board, draw, gong_4, open_over_own_tiles, play_to_end, start }
import ../runs { one_bend, two_bends, two_tiles }

with test_tabs

data Phone { tab: BrowserTab, width: Int, height: Int }

fn open_phone(address: Str, width: Int, height: Int, has_touch: Bool) -> Phone {
  tab = open_blank_tab()
  if has_touch { tab.add_touch_screen() }
  tab.resize(width, height)
  tab.visit(address)
  Phone { tab, width, height }
}

fn Phone.expect_whole(self, targets: [Text]) {
  for target in targets {
    box = @tab.bounding_box(target)
    expect box.x >= 0.0 and box.x + box.width <= F64(@width)
    expect box.y >= 0.0 and box.y + box.height <= F64(@height)
  }
}

test "with a touch screen, the desert, Push, Flick and a borrowed run's notice all show whole" {
  set_time_limit(120s)
  (width, height) = each((360, 640), (390, 664), (360, 760), (390, 800))
  phone = open_phone("/", width, height, true)
  tab = phone.tab
  phone.expect_whole([board, "Push"])
  desert = tab.bounding_box(board)
  tab.press("up")
  tab.visit(two_bends)
  phone.expect_whole(["Push", css(".borrowed"), "Keep this run", "Back to my tiles"])
  expect tab.bounding_box(board) == desert
  play_to_end(tab)
  phone.expect_whole(["Push again", "Flick", css(".borrowed")])
  expect tab.bounding_box(board) == desert
}

// Checks the page as it now stands on each of these screens, and gives the desert's place on each.
fn look_over(tab: BrowserTab, screens: [(Int, Int)], least_button: F64) -> List<BoundingBox> {
  screens.map(((width, height)) => {
    tab.resize(width, height)
    parts = [board, css(".push"), css(".flick"), css(".borrowed"), css(".toast")].filter(
      part => tab.is_visible(part)
    )
    Phone { tab, width, height }.expect_whole(parts)
    boxes = parts.map(part => tab.bounding_box(part))
    for i, box in boxes { expect not boxes[..i].any(other => other.overlaps(box)) }
    for box in tab.bounding_boxes(css("header button, .actions button")) {
      expect min(box.width, box.height) >= least_button
    }

    expect not tab.overflows_horizontally(css("html, header, header button, .actions button"))

    // The desert has most of the screen's height, unless that would make it too wide.
    desert = boxes[0]
    expect desert.height > F64(height) * 0.6 or desert.width >= F64(width - 20)
    desert
  })
}

test "on any upright screen, what's needed to play shows whole and apart, and the desert stays put" {
  set_time_limit(240s)
  (has_touch, least_button) = each((true, 44.0), (false, 32.0))
  var rng = random.new(if has_touch { 1 } else { 2 })
  screens = [(360, 640), (360, 1000), (639, 640), (820, 1180)]
    + List.filled_by(4, _ => (rng.between(360, 480), rng.between(640, 960)))

  // This desert has the widest name.
  tab = open_phone("/?desert=888", 360, 640, has_touch).tab
  deserts = look_over(tab, screens, least_button)
  tab.visit("/?desert=1")
  tab.press("up")
  tab.visit(two_bends)
  expect look_over(tab, screens, least_button) == deserts
  play_to_end(tab)
  expect tab.is_visible("Flick") and look_over(tab, screens, least_button) == deserts
  tab.set_storage_full(true)
  tab.click("Keep this run")
  play_to_end(tab)
  expect tab.is_visible("Flick") and tab.is_visible(css(".toast"))
  expect look_over(tab, screens, least_button) == deserts
}

test "on a phone the desert is turned upright, and fits with the Push button" {
  tab = open_tab("/")
  tab.resize(390, 800)
  expect not tab.overflows_horizontally(css("html"))
  push = tab.bounding_box("Push")
  expect tab.bounding_box(board).height > 550.0 and push.y + push.height <= 800.0
  draw(tab, [start, gong_4].map(((x, y)) => (640 - y, x)))
  expect tab.count(css(".domino[transform='translate(349 94)']")) == 1
  expect tab.texts(css(".tag")) == ["Will ring on 2.95 · Early"]
}

test "the notice and Push are on the screen, and neither cover the desert nor move it" {
  set_time_limit(120s)
  (width, height) = each((1280, 800), (390, 800), (360, 760), (844, 390))
  tab = open_over_own_tiles(two_tiles, 11)
  tab.resize(width, height)
  desert = tab.bounding_box(board)
  for box in [tab.bounding_box(css(".borrowed")), tab.bounding_box("Push")] {
    expect not box.overlaps(desert) and box.y + box.height <= F64(height)
  }

  expect tab.count(css(".toast")) == 0 and not tab.overflows_horizontally(css("html"))
  tab.click("Back to my tiles")
  expect tab.bounding_box(board) == desert
}

test "Flick is by Push on any screen, moves nothing, and can be pressed twice without harm" {
  set_time_limit(120s)
  (width, height) = each((1280, 800), (360, 760), (844, 390))
  tab = open_tab(one_bend)
  if each(true, false) { tab.click("Keep this run") }
  tab.resize(width, height)
  before = tab.bounding_box(css(".pushes"))
  play_to_end(tab)
  flick = tab.bounding_box("Flick")
  expect tab.bounding_box(css(".pushes")) == before and flick.y + flick.height <= F64(height)
  expect not tab.overflows_horizontally(css(".push")) and not tab.overflows_horizontally("Flick")
  tab.click("Flick")
  expect not tab.bounding_box("Stop").overlaps(flick)
}

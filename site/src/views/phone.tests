// What has to be on an upright screen, without scrolling.
import test_tabs { BrowserTab, css, open_blank_tab }

import ../player { board, play_to_end, two_bends }

with test_tabs

data Phone { tab: BrowserTab, width: Int, height: Int }

fn open_phone(address: Str, width: Int, height: Int, has_touch: Bool) -> Phone {
  tab = open_blank_tab()
  if has_touch { tab.add_touch_screen() }
  tab.resize(width, height)
  tab.visit(address)
  Phone { tab, width, height }
}

fn Phone.expect_whole(self, targets: [Text]) {
  for target in targets {
    box = @tab.bounding_box(target)
    expect box.x >= 0.0 and box.x + box.width <= F64(@width)
    expect box.y >= 0.0 and box.y + box.height <= F64(@height)
  }
}

test "with a touch screen, the desert, Push, Flick and a borrowed run's notice all show whole" {
  set_time_limit(120s)
  (width, height) = each((360, 640), (390, 664), (360, 760), (390, 800))
  phone = open_phone("/", width, height, true)
  tab = phone.tab
  phone.expect_whole([board, "Push"])
  desert = tab.bounding_box(board)
  tab.press("up")
  tab.visit("/?desert=1#{two_bends}")
  phone.expect_whole(["Push", css(".borrowed"), "Keep this run", "Back to my tiles"])
  expect tab.bounding_box(board) == desert
  play_to_end(tab)
  phone.expect_whole(["Push again", "Flick", css(".borrowed")])
  expect tab.bounding_box(board) == desert
}

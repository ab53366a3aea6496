import test_tabs { BrowserTab, css, open_tab }

import ../player { counts, play_to_end, solution_link }

with test_tabs

fn notices(tab: BrowserTab) -> Int {
  tab.screen().lines().count(line => line.contains("couldn't be saved"))
}

fn best(tab: BrowserTab) -> Text { tab.name_of(css(".picker .stars")) }

// Two tiles are saved in the first desert. The storage is full, so a line on to gong 4 isn't.
fn fail_to_save() -> BrowserTab {
  tab = open_tab("/")
  tab.press("up")
  tab.set_storage_full(true)
  tab.press("4")
  expect counts(tab) == [0, 23, 157] and notices(tab) == 1
  tab
}

test "once there's room, a tab saves its tiles and stars again, though another has saved since" {
  set_time_limit(120s)
  tab = fail_to_save()
  tab.click("Dismiss")
  tab.set_storage_full(false)
  other = open_tab("/?desert=2")
  other.press("up")
  other.close()
  tab.press("down")
  tab.visit(solution_link)
  tab.click("Keep this run")
  play_to_end(tab)
  tab.click("Next desert")
  expect counts(tab) == [0, 2, 123]
  tab.click("Previous desert")
  tab.reload()
  expect counts(tab) == [0, 117, 63] and best(tab) == "3 of 3 stars"
}

test "a dismissed notice comes back, and goes when a change in another desert saves everything" {
  set_time_limit(120s)
  tab = fail_to_save()
  tab.click("Dismiss")
  expect notices(tab) == 0
  tab.press("down")
  expect counts(tab) == [0, 22, 158] and notices(tab) == 1
  tab.click("Next desert")
  tab.set_storage_full(false)
  open_tab("/?desert=3").press("up")
  expect notices(tab) == 1
  tab.press("up")
  expect notices(tab) == 0
  tab.reload()
  expect counts(tab) == [0, 2, 123]
  tab.click("Next desert")
  expect counts(tab) == [0, 2, 123] and counts(open_tab("/?desert=1")) == [0, 22, 158]
}

test "tiles that another tab saves take the place of unsaved ones in that desert" {
  set_time_limit(120s)
  tab = fail_to_save()
  tab.set_storage_full(false)
  other = open_tab("/?desert=1")
  expect counts(other) == [0, 2, 178]
  other.press("up")
  expect counts(tab) == [0, 3, 177] and counts(other) == [0, 3, 177]
  expect notices(tab) == 0 and tab.is_disabled("Undo")
  tab.press("up")
  tab.reload()
  expect counts(tab) == [0, 4, 176]
}

import test_tabs { BrowserTab, css, open_tab }

import ../player {
  board, counts, drag_and_hold, draw, gong_4, keep_solution, move_through, play_to_end, start,
  timings,
}

with test_tabs

test "a line is marked with its beats, and forecasts its gong" {
  tab = open_tab("/")
  expect tab.texts(css(".tag")) == ["Drag from here"]
  draw(tab, [start, (128, 286)])
  expect tab.texts(css(".tag"))[0] == "→ 2.95 · Early"
  draw(tab, [gong_4])
  expect tab.texts(css(".tag")) == ["Will ring on 2.95 · Early"]
  expect tab.texts(css(".beat-mark")) == ["1", "2"]
}

test "a gong that a broken line leads to still has a forecast" {
  tab = open_tab("/")
  draw(tab, [start, (330, 100), (320, 200), gong_4])
  expect tab.count(css(".sharp")) > 0
  draw(tab, [start, (300, 400)])
  expect tab.texts(css(".tag"))[0].starts_with("→ 3.")
}

test "a press on a gong's face makes its forecast come true, even with a tile beside it" {
  tab = open_tab("/")
  draw(tab, [start, (640, 258)])
  forecast = tab.texts(css(".tag"))[0]
  draw(tab, [(521, 245)])
  expect tab.texts(css(".tag")) == [forecast.replace("→", "Will ring on")]
}

test "a pull forecasts just the gongs that it would change, and a push agrees" {
  set_time_limit(120s)
  tab = keep_solution(tool: "Reshape")
  drag_and_hold(tab, [(285, 229)])
  expect tab.texts(css(".tag")) == ["63 left"]
  move_through(tab, [(385, 304)])
  shown = tab.texts(css(".tag[data-verdict]"))
  tab.pointer_up()
  play_to_end(tab)
  [silent, late, same] = timings(tab) else panic("the desert has three gongs")
  expect silent == "4 – Silent" and late.ends_with("Late") and same == "9 8.95 Perfect"
  expect shown == ["Will fall silent", "Will ring on {late[2..6]} · Late"]
}

test "a forecast's label keeps clear of the tiles and the gongs, on a phone too" {
  set_time_limit(120s)
  (number, width) = each((12, 1280), (12, 390), (1, 1280))
  tab = keep_solution(number: number, tool: "Reshape")
  tab.resize(width, 800)
  label = tab.bounding_box(css(".tag"))
  expect not tab.bounding_boxes(css(".domino, .gong .disc")).any(box => box.overlaps(label))

  // Where it can't, the tiles are drawn over it.
  expect tab.count(css(".tag ~ .domino")) == counts(tab)[1]
}

test "a drag says how many tiles are left" {
  tab = open_tab("/")
  drag_and_hold(tab, [start, (294, 291)])
  expect tab.is_visible("169 left")
}

test "a sharp bend gets a warning" {
  tab = open_tab("/")
  draw(tab, [start, (294, 291), (274, 400)])
  expect tab.count(css(".sharp")) == 1
}

test "a wave that comes the long way to a crossing stops at its sign" {
  tab = open_tab("/")
  draw(tab, [start, (600, 291)])
  draw(tab, [(130, 291), (260, 400), (330, 410), (380, 390), (410, 340), (430, 200)])
  expect tab.count(css(".sharp")) == 0 and tab.count(css(".blocked")) == 1
  play_to_end(tab)
  expect counts(tab)[1] == 4
  sign = tab.attribute(css(".blocked"), "transform") else ""
  expect tab.count(css(".domino:not(.fallen)[transform='{sign}']")) == 1
}

test "the mirage shows a way through, without using any tiles" {
  tab = open_tab("/")
  tab.click("Show me a way")
  path = tab.attribute(css(".mirage"), "d") else ""
  expect path.starts_with("M 94 291 L") and counts(tab) == [0, 1, 179]
  tab.click("Show me a way")
  expect tab.count(css(".mirage")) == 0
}

test "on a phone, a forecast's dots lead to its gong" {
  tab = open_tab("/")
  tab.resize(390, 800)
  tab.press("up")
  gong = tab.bounding_boxes(css(".gong"))[0]
  expect tab.bounding_boxes(css(".forecast")).any(dot => dot.overlaps(gong))
}

// The middle of each mark, as a fraction of the desert's width and height on the screen.
fn places(tab: BrowserTab, mark: Str) -> List<(F64, F64)> {
  sand = tab.bounding_box(board)
  boxes = tab.bounding_boxes(css(mark))
  expect not boxes.is_empty()
  boxes.map(
    box => (
      (box.x + box.width / 2.0 - sand.x) / sand.width,
      (box.y + box.height / 2.0 - sand.y) / sand.height,
    )
  )
}

test "every kind of mark turns with the desert" {
  set_time_limit(120s)
  tab = open_tab("/")
  draw(tab, [start, (600, 291), (580, 400)])
  draw(tab, [(130, 291), (260, 400), (330, 410), (380, 390), (410, 340), (430, 200)])
  draw(tab, [start, (180, 230)])
  tab.click("Show me a way")
  marks = [".tip", ".crossing", ".mirage", ".beat-mark circle", ".sharp", ".blocked", ".forecast"]
  wide = marks.flat_map(mark => places(tab, mark))
  tab.resize(390, 800)
  upright = marks.flat_map(mark => places(tab, mark))
  for i, (x, y) in wide {
    expect (upright[i].0 - (1.0 - y)).abs() < 0.01 and (upright[i].1 - x).abs() < 0.01
  }
}

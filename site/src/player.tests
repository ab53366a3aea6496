// Steps that the page tests share.
import json
import test_tabs { BrowserTab, becomes_true, css, open_tab, role }

import ./rules/ledger { Save }
import ./rules/puzzle { DesertNumber }
import ./runs { link_to }

pub const board = css(".pieces")

// Places in the first desert.
pub const start = (94, 291)
pub const gong_4 = (521, 229)

pub fn move_through(tab: BrowserTab, path: [(Int, Int)]) {
  for (x, y) in path { tab.point_at(board, F64(x), F64(y)) }
}

// Presses at the first point, and drags through the rest without letting go.
pub fn drag_and_hold(tab: BrowserTab, path: [(Int, Int)]) {
  move_through(tab, path[..1])
  tab.pointer_down()
  move_through(tab, path[1..])
}

pub fn draw(tab: BrowserTab, path: [(Int, Int)]) {
  drag_and_hold(tab, path)
  tab.pointer_up()
}

pub fn stand_tiles(tab: BrowserTab, count: Int) {
  for _ in 0..count { tab.press("up") }
}

pub fn dominoes(tab: BrowserTab) -> Int { tab.count(css(".domino")) }

// The tiles that the page says are fallen, standing and boxed.
pub fn counts(tab: BrowserTab) -> List<Int> {
  tab.texts(css(".tile-box dd")).map(text => text.to_int() else panic("a count isn't a number"))
}

pub fn timings(tab: BrowserTab) -> List<Text> { tab.texts(css(".results tbody tr")) }

// The open desert's best stars.
pub fn best(tab: BrowserTab) -> Text { tab.name_of(css(".picker .stars")) }

// How many tiles the browser has saved in a desert. Each but the first takes four bytes, in
// base 64.
pub fn saved_size(tab: BrowserTab, number: Int = 1) -> Int {
  text = tab.stored(:local, "deserts") else return 1
  all = json.try_decode<Save>(text) else panic("the save can't be read")
  1 + (all.get(number)?.tiles.size else 0) * 3 / 16
}

pub fn wait_for_end(tab: BrowserTab) {
  expect becomes_true(20s, () => tab.is_visible("Push again"))
}

pub fn play_to_end(tab: BrowserTab) {
  tab.set_frame_rate(4)
  tab.click("Push")
  wait_for_end(tab)
}

// Draws the lines that the first desert was made around.
pub fn draw_solution(tab: BrowserTab) {
  solution = puzzle.generate(1).solution
  for line in 0..solution.line_count() {
    tiles = solution.tiles[1..].filter(tile => tile.line == line)
    path = [tiles[0].pushed_from] + tiles.map(tile => tile.spot.moved(tile.heading, 18))
    draw(tab, path.map(spot => (spot.x, spot.y)))
  }
}

// Opens a link to the desert's own solution, keeps that run, and chooses a tool.
pub fn keep_solution(number: DesertNumber = 1, tool: Str = "Draw") -> BrowserTab {
  tab = open_tab(link_to(puzzle.generate(number).solution, number: number))
  tab.click("Keep this run")
  tab.click(tool)
  tab
}

// The player has `own` tiles in the first desert, and has just opened a link.
pub fn open_over_own_tiles(link: Str, own: Int) -> BrowserTab {
  tab = open_tab("/")
  stand_tiles(tab, own - 1)
  tab.visit(link)
  tab
}

// All that the coach says.
pub fn coaching(tab: BrowserTab) -> Text { tab.texts(css(".coach"))[0] }

pub fn says(tab: BrowserTab, words: Str) -> Bool { coaching(tab).contains(words) }

pub fn has_tile_at(tab: BrowserTab, x: Int, y: Int) -> Bool {
  tab.count(css(".domino[transform='translate({x} {y})']")) == 1
}

pub fn has_pins_at(tab: BrowserTab, pins: [(Int, Int)]) -> Bool {
  tab.count(css(".pin")) == pins.size
    and pins.all(((x, y)) => tab.count(css(".pin[cx='{x}'][cy='{y}']")) == 1)
}

// The address that the share button gives, without its host.
pub fn copy_link(tab: BrowserTab) -> Text {
  tab.click(role(:button, "Copy a link to this run"))
  (_, some(query)) = (tab.copied() else "").cut('?') else panic("no link was copied")
  "/?{query}"
}

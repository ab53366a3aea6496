// Steps that the page tests share.
import test_tabs { BrowserTab, css }

pub const board = css(".pieces")

// Places in the first desert.
pub const start = (94, 291)
pub const gong_4 = (521, 229)

pub fn move_through(tab: BrowserTab, path: [(Int, Int)]) {
  for (x, y) in path { tab.point_at(board, F64(x), F64(y)) }
}

// Presses at the first point, and drags through the rest without letting go.
pub fn pull(tab: BrowserTab, path: [(Int, Int)]) {
  move_through(tab, path[..1])
  tab.pointer_down()
  move_through(tab, path[1..])
}

pub fn draw(tab: BrowserTab, path: [(Int, Int)]) {
  pull(tab, path)
  tab.pointer_up()
}

pub fn dominoes(tab: BrowserTab) -> Int { tab.count(css(".domino")) }

// The tiles that the page says are fallen, standing and boxed.
pub fn counts(tab: BrowserTab) -> List<Int> {
  tab.texts(css(".tile-box dd")).map(text => text.to_int() else panic("a count isn't a number"))
}

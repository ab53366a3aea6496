// The part of a line that moves when one of its tiles is pulled.
import ./layout { Layout }
import ./tile { Tile, indexes }

// A pin is at most this many tiles from the one that's pulled.
const reach = 10

// The kinds of tile that always stay put.
pub type Fixture = first_tile | fork | last_tile

pub fn fixture_at(layout: Layout, index: Int) -> Fixture? {
  line = layout.tiles[index].line
  if index == 0 { return :first_tile }
  if layout.tiles.any(tile => tile.pusher == index and tile.line != line) { return :fork }
  if layout.is_end(index) { :last_tile } else { none }
}

// `from` and `to` are the pins, and `between` has the tiles between them, in order.
pub data Stretch { from: Int, between: List<Int>, to: Int }

pub fn Stretch.around(layout: Layout, held: Int) -> Stretch {
  require fixture_at(layout, held) is none

  from = pin_toward(layout, held, index => layout.tiles[index].pusher)
  to = pin_toward(layout, held, index => layout.tiles.find_where(tile => tile.pusher == index))
  between = indexes(layout.tiles).filter(index => is_between(layout.tiles, from, to, index))
  Stretch { from, between, to }
}

fn pin_toward(layout: Layout, held: Int, neighbor: fn(Int) -> Int?) -> Int {
  var index = held
  for _ in 0..reach {
    index = neighbor(index) else panic("a line has a fixture at each end")
    if fixture_at(layout, index) is not none { break }
  }

  index
}

// A line's tiles are listed in order, though those of other lines may come among them. The earlier
// pin may be on the line that this one forks from.
pub fn is_between(tiles: [Tile], from: Int, to: Int, index: Int) -> Bool {
  from < index < to and tiles[index].line == tiles[to].line
}

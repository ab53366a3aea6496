// The brief's rules, for any layout that a player can set up. wave.stet proves them of the numbers
// that each tile holds, and these go on to what those numbers stand for.
import ./layout { Layout }
import ./pace { Millis }
import ./tile { Tile, are_linked, is_fork }
import ./wave { topple }

// The tile that began this one's line. Tiles are listed in the order that they were stood.
pub spec fn first_of_line(tiles: [Tile], index: Int) -> Int {
  require 0 <= index < tiles.size
  claim 0 <= result <= index and tiles[result].line == tiles[index].line
  claim if are_linked(tiles) { result == 0 or is_fork(tiles, result) }
  decreases index

  pusher = tiles[index].pusher else return index
  if 0 <= pusher < index and not is_fork(tiles, index) {
    first_of_line(tiles, pusher)
  } else {
    index
  }
}

pub proof fn a_tie_goes_to_the_older_line(layout: Layout, one: Int, other: Int, time: Millis) {
  spec tiles = layout.tiles

  require 0 <= one < tiles.size and 0 <= other < tiles.size
  require tiles[one].gap().crosses(tiles[other].gap())
  require topple(tiles).fates[one].arrival() == time
  require topple(tiles).fates[other].arrival() == time
  require first_of_line(tiles, one) < first_of_line(tiles, other)

  claim topple(tiles).fates[one] == :falls(time)
  claim topple(tiles).fates[other] == :blocked(time)
}

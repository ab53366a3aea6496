// The brief's rules, for any layout that a player can set up. wave.stet proves them of the numbers
// that each tile holds, and these go on to what those numbers stand for.
import ./layout { Layout }
import ./pace { Millis }
import ./spot { Heading, rounded }
import ./tile { Tile, are_linked, is_fork }
import ./wave { topple }

// The tile that began this one's line. Tiles are listed in the order that they were stood.
pub spec fn first_of_line(tiles: [Tile], index: Int) -> Int {
  require 0 <= index < tiles.size
  claim 0 <= result <= index and tiles[result].line == tiles[index].line
  claim if are_linked(tiles) { result == 0 or is_fork(tiles, result) }
  decreases index

  pusher = tiles[index].pusher else return index
  if 0 <= pusher < index and not is_fork(tiles, index) {
    first_of_line(tiles, pusher)
  } else {
    index
  }
}

pub proof fn the_earlier_wave_takes_a_crossing(
  layout: Layout,
  one: Int,
  other: Int,
  time: Millis,
  later: Millis,
) {
  spec tiles = layout.tiles

  require 0 <= one < tiles.size and 0 <= other < tiles.size
  require tiles[one].gap().crosses(tiles[other].gap())
  require topple(tiles).fates[one].arrival() == time
  require topple(tiles).fates[other].arrival() == later and time < later

  claim topple(tiles).fates[one] == :falls(time)
  claim topple(tiles).fates[other] == :blocked(later)
}

pub proof fn a_tie_goes_to_the_older_line(layout: Layout, one: Int, other: Int, time: Millis) {
  spec tiles = layout.tiles

  require 0 <= one < tiles.size and 0 <= other < tiles.size
  require tiles[one].gap().crosses(tiles[other].gap())
  require topple(tiles).fates[one].arrival() == time
  require topple(tiles).fates[other].arrival() == time
  require first_of_line(tiles, one) < first_of_line(tiles, other)

  claim topple(tiles).fates[one] == :falls(time)
  claim topple(tiles).fates[other] == :blocked(time)
}

// A tile falls straight away from its pusher.
pub spec fn direction(layout: Layout, index: Int) -> Heading {
  pusher = layout.tiles[index].pusher else return layout.desert.start_heading
  layout.tiles[pusher].spot.heading_to(layout.tiles[index].spot)
}

// Whether a tile is turned no more than 40 degrees from its pusher, to either side.
pub spec fn is_gentle(layout: Layout, pusher: Int, index: Int) -> Bool {
  clockwise = (direction(layout, index) - direction(layout, pusher)).floor_mod(360)
  clockwise <= 40 or clockwise >= 320
}

pub proof fn no_wave_takes_a_sharp_bend(layout: Layout, pusher: Int, index: Int) {
  require 0 <= index < layout.tiles.size and layout.tiles[index].pusher == pusher
  require topple(layout.tiles).fates[index] is :falls(_)
  claim is_gentle(layout, pusher, index)
}

pub proof fn a_wave_takes_a_gentle_bend(layout: Layout, pusher: Int, index: Int, time: Millis) {
  spec tiles = layout.tiles

  require 0 <= index < tiles.size and tiles[index].pusher == pusher
  require topple(tiles).fates[pusher] == :falls(time) and is_gentle(layout, pusher, index)
  require every other in tiles { not other.gap().crosses(tiles[index].gap()) }

  // `arrival` returns unless a time or a heading overflows.
  claim if wave.arrival(tiles, topple(tiles).fates, index) returns _ {
    topple(tiles).fates[index] is :falls(_)
  }
}

// With `uphill_is_slower`, this says that a wave is slower where the dunes are steeper.
pub proof fn the_sand_sets_the_pace(layout: Layout, pusher: Int, index: Int, time: Millis) {
  require 0 <= index < layout.tiles.size and layout.tiles[index].pusher == pusher
  require topple(layout.tiles).fates[index] == :falls(time)

  spec from = layout.tiles[pusher].spot
  spec to = layout.tiles[index].spot
  claim topple(layout.tiles).fates[pusher] is :falls(earlier)
    and time - earlier
      == pace.delay(rounded(from.distance_to(to)), layout.desert.dunes.rise(from, to))
}

// The brief's rules for a run, each stated once. They hold for any layout that a player can set up,
// after a push and any number of flicks, and go by where the tiles stand.
//
// The rule that the counts add up is on `tally.count`, which gives the page its counts.
import ./flick { play }
import ./layout { Layout }
import ./pace { Millis }
import ./spot { Heading, rounded }
import ./tile { Tile, are_linked, is_after_sharp_bend, is_fork }
import ./wave

pub proof fn no_tile_falls_twice(layout: Layout, flicks: Int, earlier: Int, later: Int) {
  spec falls = play(layout.tiles, flicks).falls

  require 0 <= earlier < later < falls.size

  claim falls[earlier] != falls[later]
}

// The earlier wave passes and the later one stops, with ties going to the older line. Waves come
// only round gentle bends, by `no_wave_takes_a_sharp_bend`.
pub proof fn the_earlier_wave_takes_a_crossing(
  layout: Layout,
  flicks: Int,
  one: Int,
  other: Int,
  time: Millis,
  other_time: Millis,
) {
  spec tiles = layout.tiles
  spec fates = play(tiles, flicks).fates

  require do_gaps_cross(tiles, one, other) and is_gentle(layout, one) and is_gentle(layout, other)
  require fates[one].arrival() == time and fates[other].arrival() == other_time
  require time < other_time
    or (time == other_time and first_of_line(tiles, one) < first_of_line(tiles, other))

  claim fates[one] == :falls(time) and fates[other] == :blocked(other_time)

  proof a_bend_is_sharp_unless_gentle(layout, one)
  proof a_bend_is_sharp_unless_gentle(layout, other)
  prove tiles[one].rival == other and tiles[other].rival == one
  prove time < other_time or tiles[one].line < tiles[other].line
}

// Whatever their times and ages, two waves never both get through a crossing, or both stop at it.
pub proof fn a_crossing_works_once(layout: Layout, flicks: Int, one: Int, other: Int) {
  spec fates = play(layout.tiles, flicks).fates

  require do_gaps_cross(layout.tiles, one, other)
  require is_gentle(layout, one) and fates[one] != :unreached

  claim (fates[one] is :falls(_)) != (is_gentle(layout, other) and fates[other] is :falls(_))

  proof a_bend_is_sharp_unless_gentle(layout, one)
  proof a_bend_is_sharp_unless_gentle(layout, other)
}

// Only a flick topples the tile just beyond a sharp bend.
pub proof fn no_wave_takes_a_sharp_bend(layout: Layout, flicks: Int, index: Int) {
  spec run = play(layout.tiles, flicks)

  require 0 <= index < layout.tiles.size and not is_gentle(layout, index)

  claim run.fates[index] == :unreached
    or (flicks > 0 and run.fates[index] is :falls(time) and run.flicks.has(time))

  proof a_bend_is_sharp_unless_gentle(layout, index)
}

// Away from a crossing, a wave never peters out.
pub proof fn a_wave_takes_a_gentle_bend(layout: Layout, flicks: Int, pusher: Int, index: Int) {
  spec tiles = layout.tiles
  spec fates = play(tiles, flicks).fates

  require 0 <= index < tiles.size and tiles[index].pusher == pusher
  require fates[pusher] is :falls(_) and is_gentle(layout, index)
  require every other in tiles { not other.gap().crosses(tiles[index].gap()) }

  // `arrival` returns unless a time or a heading overflows.
  claim if wave.arrival(tiles, fates, index) returns _ { fates[index] is :falls(_) }

  proof a_bend_is_sharp_unless_gentle(layout, index)
}

// No tile falls by itself, or ahead of its wave. With `pace.uphill_is_slower`, this also says that
// a wave is slower where the dunes are steeper.
pub proof fn the_sand_sets_the_pace(
  layout: Layout,
  flicks: Int,
  pusher: Int,
  index: Int,
  time: Millis,
) {
  spec fates = play(layout.tiles, flicks).fates

  require 0 <= index < layout.tiles.size and layout.tiles[index].pusher == pusher
  require fates[index] == :falls(time) and is_gentle(layout, index)

  spec from = layout.tiles[pusher].spot
  spec to = layout.tiles[index].spot
  claim fates[pusher] is :falls(earlier)
    and time - earlier
      == pace.delay(rounded(from.distance_to(to)), layout.desert.dunes.rise(from, to))

  proof a_bend_is_sharp_unless_gentle(layout, index)
}

pub spec fn do_gaps_cross(tiles: [Tile], one: Int, other: Int) -> Bool {
  0 <= one < tiles.size and 0 <= other < tiles.size and tiles[one].gap().crosses(tiles[other].gap())
}

// Whether a tile is turned no more than 40 degrees from its pusher, to either side.
pub spec fn is_gentle(layout: Layout, index: Int) -> Bool {
  pusher = layout.tiles[index].pusher else return true
  clockwise = (direction(layout, index) - direction(layout, pusher)).floor_mod(360)
  clockwise <= 40 or clockwise >= 320
}

proof fn a_bend_is_sharp_unless_gentle(layout: Layout, index: Int) {
  require 0 <= index < layout.tiles.size
  claim is_after_sharp_bend(layout.tiles, index) == not is_gentle(layout, index)
}

// A tile falls straight away from its pusher.
pub spec fn direction(layout: Layout, index: Int) -> Heading {
  pusher = layout.tiles[index].pusher else return layout.desert.start_heading
  layout.tiles[pusher].spot.heading_to(layout.tiles[index].spot)
}

// The tile that began this one's line. Tiles are listed in the order that they were stood.
pub spec fn first_of_line(tiles: [Tile], index: Int) -> Int {
  require 0 <= index < tiles.size
  claim 0 <= result <= index and tiles[result].line == tiles[index].line
  claim if are_linked(tiles) { result == 0 or is_fork(tiles, result) }
  decreases index

  pusher = tiles[index].pusher else return index
  if 0 <= pusher < index and not is_fork(tiles, index) {
    first_of_line(tiles, pusher)
  } else {
    index
  }
}

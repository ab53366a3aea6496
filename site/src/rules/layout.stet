// The tiles that a player has set up, and those that are still in the box.
import ./desert { Desert }
import ./rebuild { Rebuild }
import ./spot { Gap, Spot }
import ./tile { Tile, are_linked, are_numbered_by_age, is_fork }

// No tile stands this close to another, or further than `longest_gap` from its pusher.
pub const clearance = 9
pub const longest_gap = 24

pub type Layout {
  pub readonly desert: Desert,
  pub readonly tiles: List<Tile>,
  pub readonly boxed: Int,
}
  // No tile is made or lost, and none is taken from an empty box.
  claim @tiles.size + @boxed == @desert.tile_count and @boxed >= 0
  claim @tiles.size >= 1 and are_linked(@tiles)
  claim are_numbered_by_age(@tiles)
  // The first tile is always where the desert puts it.
  claim @tiles[0].spot == @desert.start and @tiles[0].pushed_from == @desert.start
  claim @tiles[0].heading == @desert.start_heading and @tiles[0].gong is none
  // Each other tile's heading, delay and gong are those of where it and its pusher stand.
  claim every tile in @tiles {
    if tile.pusher is some(pusher) {
      tile.pushed_from == @tiles[pusher].spot and is_measured_in(@desert, tile)
    }
  }
  // It stands on clear sand within its pusher's reach, and a line ends at its gong.
  claim every tile in @tiles {
    if tile.pusher is some(pusher) {
      @desert.has_sand_at(tile.spot)
        and tile.spot.is_within(longest_gap, tile.pushed_from)
        and @tiles[pusher].gong is none
    }
  }
  // No two tiles stand too close.
  claim every index, tile in @tiles {
    every earlier in 0..index { not tile.spot.is_within(clearance, @tiles[earlier].spot) }
  }
  // Two tiles are rivals exactly when their gaps cross.
  claim every index, tile in @tiles {
    every other in @tiles { tile.gap().crosses(other.gap()) == (other.rival == index) }
  }

pub spec fn is_measured_in(desert: Desert, tile: Tile) -> Bool {
  tile.heading == tile.pushed_from.heading_to(tile.spot)
    and tile.delay == desert.delay(tile.pushed_from, tile.spot)
    and tile.gong == desert.gong_struck_from(tile.spot, tile.heading)
}

// The tile that gets the push is already standing.
pub fn Layout.new(desert: Desert) -> Layout {
  first = Tile {
    spot: desert.start,
    heading: desert.start_heading,
    line: 0,
    pusher: none,
    pushed_from: desert.start,
    delay: 1,
  }

  Layout { desert, tiles: [first], boxed: desert.tile_count - 1 }
}

pub fn Layout.newest(self) -> Int { @tiles.size - 1 }

pub fn Layout.is_end(self, index: Int) -> Bool { not @tiles.any(tile => tile.pusher == index) }

// Whether this tile ends a line that hasn't come to a gong yet.
pub fn Layout.is_loose_end(self, index: Int) -> Bool {
  @tiles[index].gong is none and @is_end(index)
}

// Whether another tile has the same pusher as this one.
pub fn Layout.has_sibling(self, index: Int, apart_from: Int? = none) -> Bool {
  require 0 <= index < @tiles.size
  claim result == any other, tile in @tiles {
    other != index and other != apart_from and tile.pusher == @tiles[index].pusher
  }

  for other, tile in @tiles {
    if other != index and other != apart_from and tile.pusher == @tiles[index].pusher {
      return true
    }
  }

  false
}

// Takes a tile from the box and stands it at `spot`, where `pusher` will knock it over. It returns
// false if the box is empty or the tile won't fit.
//
// A tile at the end of a line carries that line on, and any other begins a new one. `as_fork`
// begins one even at an end, for setting up again a line that stops where several forks leave it.
pub fn Layout.stand(edit self, pusher: Int, spot: Spot, as_fork: Bool = false) -> Bool {
  claim result == old @can_stand(pusher, spot)
  claim if not result { identical(self, old self) }
  claim if result {
    @boxed == old @boxed - 1 and @tiles.size == old @tiles.size + 1
  }

  claim if result {
    @tiles[@newest()].spot == spot and @tiles[@newest()].pusher == pusher
  }

  // A line keeps its age whenever it's carried on, and any other tile is a fork.
  claim if result {
    is_fork(@tiles, @newest()) == (as_fork or not old @is_end(pusher))
  }

  // The tiles that were standing stay as they were, though one may have been crossed.
  claim identical(@desert, old @desert)
  claim every index, tile in old @tiles {
    @tiles[index] == Tile { ..tile, rival: @tiles[index].rival }
  }

  if not @can_stand(pusher, spot) { return false }
  line = if @is_end(pusher) and not as_fork { @tiles[pusher].line } else { @line_count() }
  var tile = @tile_after(pusher, spot, line)
  tile.rival = @crossed_by(tile.gap()).first()
  prove every index, other in @tiles { other.gap().crosses(tile.gap()) == (tile.rival == index) }
  prove every index, other in @tiles { tile.gap().crosses(other.gap()) == (tile.rival == index) }
  prove if tile.rival is some(rival) { @tiles[rival].rival is none }
  prove not tile.gap().crosses(tile.gap())
  if tile.rival is some(rival) { @tiles[rival].rival = @tiles.size }
  @tiles.push(tile)
  @boxed -= 1
  true
}

// These are the only reasons to refuse a tile. The number of lines isn't one of them.
pub spec fn fits(layout: Layout, pusher: Int, spot: Spot) -> Bool {
  before = layout.tiles.get(pusher) else return false
  gap = Gap { from: before.spot, to: spot }
  layout.tiles.size < layout.desert.tile_count
    and before.gong is none
    and layout.desert.has_sand_at(spot)
    and spot.is_within(longest_gap, before.spot)
    and (every tile in layout.tiles { not spot.is_within(clearance, tile.spot) })
    and layout.tiles.count(tile => tile.gap().crosses(gap)) <= 1
    and (every tile in layout.tiles {
      if tile.gap().crosses(gap) { tile.rival is none }
    })
}

pub fn Layout.can_stand(self, pusher: Int, spot: Spot) -> Bool {
  claim result == fits(self, pusher, spot)

  before = @tiles.get(pusher) else return false
  @boxed > 0
    and before.gong is none
    and @desert.has_sand_at(spot)
    and spot.is_within(longest_gap, before.spot)
    and not @tiles.any(other => spot.is_within(clearance, other.spot))
    and @has_way_for(Gap { from: before.spot, to: spot })
}

// A crossing is between just two gaps, so that it always has one winner.
fn Layout.has_way_for(self, gap: Gap) -> Bool {
  crossed = @crossed_by(gap)
  crossed.is_empty() or (crossed.size == 1 and @tiles[crossed[0]].rival is none)
}

fn Layout.crossed_by(self, gap: Gap) -> List<Int> {
  claim every index in result { 0 <= index < @tiles.size }
  claim every index, tile in @tiles { result.has(index) == tile.gap().crosses(gap) }
  claim result.size == @tiles.count(tile => tile.gap().crosses(gap))

  var crossed = List<Int>()
  for index, tile in @tiles {
    invariant every found in crossed { 0 <= found < index and @tiles[found].gap().crosses(gap) }

    if tile.gap().crosses(gap) { crossed.push(index) }
  }

  crossed
}

fn Layout.tile_after(self, pusher: Int, spot: Spot, line: Int) -> Tile {
  claim result.spot == spot
    and result.pusher == pusher
    and result.pushed_from == @tiles[pusher].spot
  claim result.line == line and is_measured_in(@desert, result)

  from = @tiles[pusher].spot
  heading = from.heading_to(spot)
  Tile {
    spot,
    heading,
    line,
    pusher,
    pushed_from: from,
    delay: @desert.delay(from, spot),
    gong: @desert.gong_struck_from(spot, heading),
  }
}

pub fn Layout.line_count(self) -> Int {
  claim every tile in @tiles { tile.line < result }

  var count = 0
  for tile in @tiles { count = max(count, tile.line + 1) }
  count
}

// Puts a tile back in the box, with all those that it leads to. The first tile always stays. A
// fork keeps its age, unless it's left as the only way on from its parent line, which it then
// joins. If `lifted` is none, no tile is picked up, and that joining is all that happens.
pub fn Layout.lift(edit self, lifted: Int?) {
  spec before = old @tiles
  claim identical(@desert, old @desert) and @tiles.size == place_after(before, lifted, before.size)

  // The other tiles stay where they were, in the same order, and after the same pushers.
  claim every index, tile in before {
    if stays(before, lifted, index) and tile.pusher is some(pusher) {
      place = place_after(before, lifted, index)
      place < @tiles.size
        and @tiles[place].spot == tile.spot
        and @tiles[place].pusher == place_after(before, lifted, pusher)
    }
  }

  // With their order, this settles every line's age.
  claim every index in 0..before.size {
    if stays(before, lifted, index) {
      is_fork(@tiles, place_after(before, lifted, index))
        == (is_fork(before, index) and not is_only_way_on(before, lifted, index))
    }
  }

  var rest = Rebuild(self)
  for index in 1..@tiles.size {
    invariant rest.places.size == index and is_lifted_so_far(self, lifted, rest)

    proof what_becomes_of_the_next_tile(self, lifted, rest)
    is_lifted = index == lifted or @tiles[index].pusher == lifted
    if not is_lifted and rest.next_pusher() is some(pusher) {
      stays_fork = is_fork(@tiles, index) and @has_sibling(index, apart_from: lifted)
      if not rest.stand_next(pusher, stays_fork) {
        panic("taking tiles away can only make more room")
      }
    } else {
      rest.skip_next()
    }
  }

  self = rest.layout
}

// Makes each fork that's the only way on from its parent line a part of it.
pub fn Layout.join_lone_forks(edit self) { @lift(none) }

// What `lift` claims, for the tiles that are done.
spec fn is_lifted_so_far(original: Layout, lifted: Int?, rest: Rebuild) -> Bool {
  (tiles, stood) = (original.tiles, rest.layout.tiles)
  identical(rest.before, tiles)
    and identical(rest.layout.desert, original.desert)
    and rest.replaced is none
    and stood.size == place_after(tiles, lifted, rest.places.size)
    and (every done, place in rest.places {
      if stays(tiles, lifted, done) {
        place == place_after(tiles, lifted, done)
      } else {
        place is none
      }
    })
    and (every done, found in rest.places {
      if found is some(place) and tiles[done].pusher is some(pusher) {
        stood[place].pusher == rest.places[pusher]
      }
    })
    and (every done, found in rest.places {
      if found is some(place) {
        is_fork(stood, place) == (is_fork(tiles, done) and not is_only_way_on(tiles, lifted, done))
      }
    })
}

// Whether a tile is still standing once `lifted` has been picked up.
pub spec fn stays(tiles: [Tile], lifted: Int?, index: Int) -> Bool {
  decreases max(index, 0)

  pusher = tiles.get(index)?.pusher else return index == 0
  index != lifted and pusher != lifted and 0 <= pusher < index and stays(tiles, lifted, pusher)
}

// Where in the list a tile that stays is then.
pub spec fn place_after(tiles: [Tile], lifted: Int?, index: Int) -> Int {
  range_list(0, index).count(earlier => stays(tiles, lifted, earlier))
}

pub spec fn is_only_way_on(tiles: [Tile], lifted: Int?, index: Int) -> Bool {
  every other, tile in tiles {
    if tile.pusher == tiles[index].pusher { other == index or other == lifted }
  }
}

// The next tile stays unless it's lifted or its pusher has gone. If it isn't to be a fork, it finds
// its pusher's end free.
proof fn what_becomes_of_the_next_tile(original: Layout, lifted: Int?, rest: Rebuild) {
  spec tiles = original.tiles
  spec index = rest.places.size

  require index < tiles.size and is_lifted_so_far(original, lifted, rest)

  claim stays(tiles, lifted, index)
    == (index != lifted and tiles[index].pusher != lifted and rest.next_pusher() is not none)
  claim place_after(tiles, lifted, index + 1)
    == place_after(tiles, lifted, index) + (if stays(tiles, lifted, index) { 1 } else { 0 })
  claim if rest.next_pusher() is some(pusher) and not rest.layout.is_end(pusher) {
    is_fork(tiles, index) and not is_only_way_on(tiles, lifted, index)
  }

  prove every done, found in rest.places { found is none or done == 0 or done != lifted }
}

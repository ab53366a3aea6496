// Stands a layout's tiles again, one at a time, so that some can be left out or replaced. They go
// in their old order, which is all that a save keeps of the lines' ages.
import ./layout { Layout }
import ./spot { Spot }
import ./tile { Tile, are_linked, are_numbered_by_age, is_after_sharp_bend, is_fork }

pub type Rebuild {
  pub readonly before: [Tile],
  pub readonly layout: Layout,
  // For each old tile that's done, this is where it is in `layout`, if it was stood again.
  pub readonly places: List<Int?> = [0],
  // The old tile that new ones were stood in place of.
  pub readonly replaced: Int? = none,
}
  claim are_linked(@before) and are_numbered_by_age(@before)
  claim 1 <= @places.size <= @before.size and @places[0] == 0
  claim if @replaced is some(index) { 0 <= index < @places.size }
  // The tiles stand where they did, and in the same order.
  claim every done, found in @places {
    if found is some(place) {
      0 <= place < @layout.tiles.size and @layout.tiles[place].spot == @before[done].spot
    }
  }
  claim every later, found in @places {
    every earlier in 0..later {
      if found is some(place) and @places[earlier] is some(other) { other < place }
    }
  }
  // Nothing follows a tile that didn't before, so a line's next tile still finds its end free.
  claim every done, found in @places {
    if found is some(place) and not @layout.is_end(place) {
      any follower, stood in @places {
        @before[follower].pusher == done and (stood is not none or follower == @replaced)
      }
    }
  }

// The first tile is already standing.
pub fn Rebuild.new(original: Layout) -> Rebuild {
  claim identical(result.before, original.tiles)
    and identical(result.layout.desert, original.desert)
  claim result.places.size == 1 and result.layout.tiles.size == 1 and result.replaced is none

  Rebuild { before: original.tiles, layout: Layout(original.desert) }
}

// Where the next tile's pusher is, if that was stood again.
pub fn Rebuild.next_pusher(self) -> Int? { @places[try @before[@places.size].pusher] }

pub fn Rebuild.skip_next(edit self) {
  proved require @places.size < @before.size
  claim identical(self, Rebuild { ..old self, places: @places }) and @places == old @places + [none]

  @places.push(none)
}

// Stands the next tile again, after its own pusher or a new tile. It returns false if that won't
// fit.
pub fn Rebuild.stand_next(edit self, pusher: Int, as_fork: Bool) -> Bool {
  proved require @places.size < @before.size
  proved require pusher == @next_pusher() or not @places.has(pusher)
  spec place = old @layout.tiles.size
  claim only_adds_tiles(old self, self) and @replaced == old @replaced
  claim if result {
    @places == old @places + [some(place)]
      and @layout.tiles.size == place + 1
      and @layout.tiles[place].pusher == pusher
      and is_fork(@layout.tiles, place) == (as_fork or not (old @layout).is_end(pusher))
  }

  if not @layout.stand(pusher, @before[@places.size].spot, as_fork: as_fork) { return false }
  @places.push(@layout.newest())
  true
}

// Stands a chain of new tiles in place of the next one, as a fork only if that was one. It returns
// false if one won't fit, or makes a sharp bend.
pub fn Rebuild.replace_next(edit self, pusher: Int, spots: [Spot]) -> Bool {
  proved require @places.size < @before.size and @replaced is none
  proved require pusher == @next_pusher() and not spots.is_empty()
  spec start = old @layout.tiles.size
  spec index = old @places.size
  claim only_adds_tiles(old self, self) and @replaced == index and @places == old @places + [none]
  claim if result {
    @layout.tiles.size == start + spots.size
      and is_chain(@layout.tiles, start, pusher, spots)
      and is_fork(@layout.tiles, start) == is_fork(@before, index)
  }

  was_fork = is_fork(@before, @places.size)
  @replaced = @places.size
  @places.push(none)
  stand_chain(edit @layout, pusher, spots, was_fork)
}

// Stands each tile after the one before. It returns false if one won't fit, or makes a sharp bend.
fn stand_chain(edit layout: Layout, from: Int, spots: [Spot], as_fork: Bool) -> Bool {
  spec before = old layout.tiles
  claim identical(layout.desert, old layout.desert) and begins_with(layout.tiles, before)
  claim leads_on_from(layout.tiles, before.size, from)
  claim if result {
    layout.tiles.size == before.size + spots.size
      and is_chain(layout.tiles, before.size, from, spots)
  }

  claim if result and not spots.is_empty() {
    is_fork(layout.tiles, before.size) == (as_fork or not (old layout).is_end(from))
  }

  for step, spot in spots {
    invariant identical(layout.desert, old layout.desert) and begins_with(layout.tiles, before)
    invariant layout.tiles.size == before.size + step
      and is_chain(layout.tiles, before.size, from, spots[..step])
    invariant if step > 0 {
      is_fork(layout.tiles, before.size) == (as_fork or not (old layout).is_end(from))
    }

    pusher = if step == 0 { from } else { layout.newest() }
    if not layout.stand(pusher, spot, as_fork: as_fork and step == 0) { return false }
    if is_after_sharp_bend(layout.tiles, layout.newest()) { return false }
  }

  true
}

// From `start` on, tiles stand at `spots`, each after the one before, with no sharp bend.
pub spec fn is_chain(tiles: [Tile], start: Int, from: Int, spots: [Spot]) -> Bool {
  0 <= start and start + spots.size <= tiles.size and every step, spot in spots {
    tiles[start + step].spot == spot
      and tiles[start + step].pusher == (if step == 0 { from } else { start + step - 1 })
      and not is_after_sharp_bend(tiles, start + step)
  }
}

// From `start` on, no tile follows an earlier one but `from`.
spec fn leads_on_from(tiles: [Tile], start: Int, from: Int) -> Bool {
  every index in start..tiles.size {
    tiles[index].pusher is some(pusher) and (pusher == from or pusher >= start)
  }
}

// No tile that has been stood moves, or begins or stops being a fork or after a sharp bend.
pub spec fn only_adds_tiles(earlier: Rebuild, later: Rebuild) -> Bool {
  (were, are) = (earlier.layout.tiles, later.layout.tiles)
  identical(later.before, earlier.before)
    and identical(later.layout.desert, earlier.layout.desert)
    and begins_with(are, were)
    and (every index in 0..were.size { is_fork(are, index) == is_fork(were, index) })
    and (every index in 0..were.size {
      is_after_sharp_bend(are, index) == is_after_sharp_bend(were, index)
    })
}

// The earlier tiles are still there, though some may have been crossed.
spec fn begins_with(tiles: [Tile], earlier: [Tile]) -> Bool {
  earlier.size <= tiles.size
    and every index, tile in earlier { tiles[index] == Tile { ..tile, rival: tiles[index].rival } }
}

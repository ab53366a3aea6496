// Swaps the tiles between two pins for others, and keeps the rest.
import ./layout { Layout }
import ./rebuild { Rebuild, is_chain }
import ./spot { Spot }
import ./stretch { is_between }
import ./tile { Tile, is_after_sharp_bend, is_fork }

// The layout with tiles at `spots`, in place of those between the pins `from` and `to`. It's none
// if a tile wouldn't fit, a sharp bend would be made, or a tile that stays would gain or lose a
// gong.
//
// In the list of tiles, the new ones go where the old stretch began, so that lines keep their ages.
pub fn spliced(layout: Layout, from: Int, to: Int, spots: [Spot]) -> Layout? {
  require 0 <= from < to < layout.tiles.size and not spots.is_empty()
  claim if result is some(after) {
    identical(after.desert, layout.desert)
      and after.boxed
        == layout.boxed + swapped_before(layout.tiles, from, to, layout.tiles.size) - spots.size
  }

  // Every other tile is kept, in the same order, and all but the later pin after the same pushers.
  claim if result is some(after) {
    every index, tile in layout.tiles {
      if not is_between(layout.tiles, from, to, index) and tile.pusher is some(pusher) {
        place = new_place(layout.tiles, from, to, spots.size, index)
        is_kept(layout.tiles, index, after.tiles, place)
          and (index == to
            or after.tiles[place].pusher == new_place(layout.tiles, from, to, spots.size, pusher))
      }
    }
  }

  // The new tiles lead gently from pin to pin. They begin where the old ones did, and as a fork
  // only if those did, which with the claim above settles every line's age.
  claim if result is some(after) {
    start = first_between(layout.tiles, from, to) else 0
    end = new_place(layout.tiles, from, to, spots.size, to)
    is_chain(after.tiles, start, from, spots)
      and is_fork(after.tiles, start) == is_fork(layout.tiles, start)
      and after.tiles[end].pusher == start + spots.size - 1
      and not is_after_sharp_bend(after.tiles, end)
  }

  tiles = layout.tiles
  first = try first_between(tiles, from, to)
  if tiles[first].pusher != from { return none }
  var rebuilt = Rebuild(layout)
  for index in 1..tiles.size {
    invariant rebuilt.places.size == index and identical(rebuilt.before, tiles)
    invariant identical(rebuilt.layout.desert, layout.desert)
    invariant is_placed_so_far(rebuilt, from, to, first, spots.size)
    invariant is_spliced_so_far(rebuilt, from, to, first, spots)

    if index == first {
      if not rebuilt.replace_next(from, spots) { return none }
    } else if is_between(tiles, from, to, index) {
      rebuilt.skip_next()
    } else {
      pusher = if index == to { first + spots.size - 1 } else { try rebuilt.next_pusher() }
      if not rebuilt.stand_next(pusher, is_fork(tiles, index)) { return none }
      may_be_sharp = index != to and is_after_sharp_bend(tiles, index)
      if is_newest_spoiled(rebuilt.layout, tiles[index].gong, may_be_sharp) { return none }
    }
  }

  rebuilt.layout
}

// Whether the tile that was just stood again has gained or lost a gong, or is turned too sharply.
fn is_newest_spoiled(layout: Layout, old_gong: Int?, may_be_sharp: Bool) -> Bool {
  (is_after_sharp_bend(layout.tiles, layout.newest()) and not may_be_sharp)
    or layout.tiles[layout.newest()].gong != old_gong
}

fn first_between(tiles: [Tile], from: Int, to: Int) -> Int? {
  for index in 0..tiles.size {
    if is_between(tiles, from, to, index) { return index }
  }

  none
}

pub spec fn swapped_before(tiles: [Tile], from: Int, to: Int, index: Int) -> Int {
  range_list(0, index).count(earlier => is_between(tiles, from, to, earlier))
}

// Where in the list a tile that stays is, once `added` tiles have replaced those between the pins.
pub spec fn new_place(tiles: [Tile], from: Int, to: Int, added: Int, index: Int) -> Int {
  swapped = swapped_before(tiles, from, to, index)
  if swapped == 0 { index } else { index - swapped + added }
}

// The tile stands where it did, strikes the same gong, begins a line only if it did, and has no new
// sharp bend.
pub spec fn is_kept(before: [Tile], index: Int, after: [Tile], place: Int) -> Bool {
  0 <= place < after.size
    and after[place].spot == before[index].spot
    and after[place].gong == before[index].gong
    and is_fork(after, place) == is_fork(before, index)
    and (is_after_sharp_bend(before, index) or not is_after_sharp_bend(after, place))
}

// The tiles that are done are at their new places, on either side of the `added` ones, which begin
// at `first`.
spec fn is_placed_so_far(rebuilt: Rebuild, from: Int, to: Int, first: Int, added: Int) -> Bool {
  (tiles, next) = (rebuilt.before, rebuilt.places.size)
  (swapped_before(tiles, from, to, next) == 0) == (next <= first)
    and (rebuilt.replaced is none) == (next <= first)
    and rebuilt.layout.tiles.size == new_place(tiles, from, to, added, next)
    and (every done, found in rebuilt.places {
      if is_between(tiles, from, to, done) {
        found is none
      } else {
        found == new_place(tiles, from, to, added, done)
      }
    })
    and (every done, found in rebuilt.places {
      if done < first { found == done } else if found is some(place) { first + added <= place }
    })
}

// What `spliced` claims, for the tiles that are done. The new ones' end is free for the later pin.
spec fn is_spliced_so_far(rebuilt: Rebuild, from: Int, to: Int, first: Int, spots: [Spot]) -> Bool {
  (tiles, stood, next) = (rebuilt.before, rebuilt.layout.tiles, rebuilt.places.size)
  last = first + spots.size - 1
  (every done, found in rebuilt.places {
    if found is some(place) and tiles[done].pusher is some(pusher) {
      is_kept(tiles, done, stood, place)
        and (if done == to {
          stood[place].pusher == last and not is_after_sharp_bend(stood, place)
        } else {
          rebuilt.places[pusher] is not none and stood[place].pusher == rebuilt.places[pusher]
        })
    }
  })
    and (if next > first {
      is_chain(stood, first, from, spots) and is_fork(stood, first) == is_fork(tiles, first)
    })
    and (if first < next <= to {
      every tile in stood { tile.pusher != last }
    })
}

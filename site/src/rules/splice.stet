// Swaps the tiles between two pins for others, and keeps the rest.
import ./layout { Layout }
import ./spot { Spot }
import ./stretch { is_between }
import ./tile { Tile, are_linked, is_after_sharp_bend, is_fork }

// The layout with tiles at `spots`, in place of those between the pins `from` and `to`. It's none
// if a tile wouldn't fit, a sharp bend would be made, or a tile that stays would gain or lose a
// gong.
//
// The order of the tiles is all that a save keeps of the lines' ages. So they're stood again in
// their old order, with the new ones where the old stretch began.
pub fn spliced(layout: Layout, from: Int, to: Int, spots: [Spot]) -> Layout? {
  require 0 <= from < to < layout.tiles.size and not spots.is_empty()
  claim if result is some(after) {
    identical(after.desert, layout.desert)
      and after.boxed
        == layout.boxed + swapped_before(layout.tiles, from, to, layout.tiles.size) - spots.size
  }

  // Every other tile is kept, in the same order, and all but the later pin after the same pushers.
  claim if result is some(after) {
    every index, tile in layout.tiles {
      if not is_between(layout.tiles, from, to, index) and tile.pusher is some(pusher) {
        place = new_place(layout.tiles, from, to, spots.size, index)
        is_kept(layout.tiles, index, after.tiles, place)
          and (index == to
            or after.tiles[place].pusher == new_place(layout.tiles, from, to, spots.size, pusher))
      }
    }
  }

  // The new tiles lead gently from pin to pin. They begin where the old ones did, and as a fork
  // only if those did, which with the claim above settles every line's age.
  claim if result is some(after) {
    start = first_between(layout.tiles, from, to) else 0
    end = new_place(layout.tiles, from, to, spots.size, to)
    is_chain(after.tiles, start, from, spots)
      and is_fork(after.tiles, start) == is_fork(layout.tiles, start)
      and after.tiles[end].pusher == start + spots.size - 1
      and not is_after_sharp_bend(after.tiles, end)
  }

  tiles = layout.tiles
  first = try first_between(tiles, from, to)
  if tiles[first].pusher != from { return none }
  var rebuilt = Layout(layout.desert), places: List<Int?> = [0]
  for index in 1..tiles.size {
    invariant places.size == index and identical(rebuilt.desert, layout.desert)
    invariant (swapped_before(tiles, from, to, index) == 0) == (index <= first)
    invariant rebuilt.tiles.size == new_place(tiles, from, to, spots.size, index)
    invariant every done, found in places {
      if is_between(tiles, from, to, done) {
        found is none
      } else {
        found == new_place(tiles, from, to, spots.size, done)
      }
    }

    // The tiles are stood again in their old order, on either side of the new ones.
    invariant every later, found in places {
      every earlier in 0..later {
        if found is some(place) and places[earlier] is some(other) { other < place }
      }
    }

    invariant every done, found in places {
      if done < first {
        found == done
      } else if found is some(place) {
        first + spots.size <= place < rebuilt.tiles.size
      }
    }

    // Nothing follows a tile that didn't before, so a line's next tile still finds its end free.
    invariant if first < index <= to { rebuilt.is_end(first + spots.size - 1) }
    invariant every done, found in places {
      if found is some(place) and not rebuilt.is_end(place) {
        any follower in 0..index { tiles[follower].pusher == done }
      }
    }

    // The rest are the claims above, for the tiles that are done.
    invariant every done, found in places {
      if found is some(place) and tiles[done].pusher is some(pusher) {
        is_kept(tiles, done, rebuilt.tiles, place)
          and (if done == to {
            rebuilt.tiles[place].pusher == first + spots.size - 1
              and not is_after_sharp_bend(rebuilt.tiles, place)
          } else {
            places[pusher] is not none and rebuilt.tiles[place].pusher == places[pusher]
          })
      }
    }

    invariant if index > first {
      is_chain(rebuilt.tiles, first, from, spots)
        and is_fork(rebuilt.tiles, first) == is_fork(tiles, first)
    }

    pusher = tiles[index].pusher else panic("only the first tile has no pusher")
    spec so_far = rebuilt.tiles
    if index == first {
      prove places[from] == from
      prove is_fork(tiles, index) or rebuilt.is_end(from)
      if not stand_chain(edit rebuilt, from, spots, is_fork(tiles, index)) { return none }
      proof keeps_forks_and_bends(rebuilt.tiles, so_far)
    }

    if is_between(tiles, from, to, index) {
      places.push(none)
      continue
    }

    after = if index == to { first + spots.size - 1 } else { try places[pusher] }
    prove is_fork(tiles, index) or rebuilt.is_end(after)
    if not rebuilt.stand(after, tiles[index].spot, as_fork: is_fork(tiles, index)) { return none }
    proof keeps_forks_and_bends(rebuilt.tiles, so_far)
    place = rebuilt.newest()
    may_be_sharp = index != to and is_after_sharp_bend(tiles, index)
    if is_after_sharp_bend(rebuilt.tiles, place) and not may_be_sharp { return none }
    if rebuilt.tiles[place].gong != tiles[index].gong { return none }
    prove is_kept(tiles, index, rebuilt.tiles, place)
    places.push(place)
  }

  rebuilt
}

fn first_between(tiles: [Tile], from: Int, to: Int) -> Int? {
  for index in 0..tiles.size {
    if is_between(tiles, from, to, index) { return index }
  }

  none
}

// Stands each tile after the one before. It returns false if one won't fit, or makes a sharp bend.
fn stand_chain(edit layout: Layout, from: Int, spots: [Spot], as_fork: Bool) -> Bool {
  spec before = old layout.tiles
  claim identical(layout.desert, old layout.desert) and begins_with(layout.tiles, before)
  claim if result {
    layout.tiles.size == before.size + spots.size
      and is_chain(layout.tiles, before.size, from, spots)
  }

  claim if result and not spots.is_empty() {
    is_fork(layout.tiles, before.size) == (as_fork or not (old layout).is_end(from))
  }

  for step, spot in spots {
    invariant identical(layout.desert, old layout.desert) and begins_with(layout.tiles, before)
    invariant layout.tiles.size == before.size + step
      and is_chain(layout.tiles, before.size, from, spots[..step])
    invariant if step > 0 {
      is_fork(layout.tiles, before.size) == (as_fork or not (old layout).is_end(from))
    }

    pusher = if step == 0 { from } else { layout.newest() }
    if not layout.stand(pusher, spot, as_fork: as_fork and step == 0) { return false }
    if is_after_sharp_bend(layout.tiles, layout.newest()) { return false }
  }

  true
}

pub spec fn swapped_before(tiles: [Tile], from: Int, to: Int, index: Int) -> Int {
  range_list(0, index).count(earlier => is_between(tiles, from, to, earlier))
}

// Where in the list a tile that stays is, once `added` tiles have replaced those between the pins.
pub spec fn new_place(tiles: [Tile], from: Int, to: Int, added: Int, index: Int) -> Int {
  swapped = swapped_before(tiles, from, to, index)
  if swapped == 0 { index } else { index - swapped + added }
}

// The tile stands where it did, strikes the same gong, begins a line only if it did, and has no new
// sharp bend.
pub spec fn is_kept(before: [Tile], index: Int, after: [Tile], place: Int) -> Bool {
  0 <= place < after.size
    and after[place].spot == before[index].spot
    and after[place].gong == before[index].gong
    and is_fork(after, place) == is_fork(before, index)
    and (is_after_sharp_bend(before, index) or not is_after_sharp_bend(after, place))
}

// From `start` on, tiles stand at `spots`, each after the one before, with no sharp bend.
pub spec fn is_chain(tiles: [Tile], start: Int, from: Int, spots: [Spot]) -> Bool {
  0 <= start and start + spots.size <= tiles.size and every step, spot in spots {
    tiles[start + step].spot == spot
      and tiles[start + step].pusher == (if step == 0 { from } else { start + step - 1 })
      and not is_after_sharp_bend(tiles, start + step)
  }
}

// The earlier tiles are still there, though some may have been crossed.
spec fn begins_with(tiles: [Tile], earlier: [Tile]) -> Bool {
  earlier.size <= tiles.size
    and every index, tile in earlier { tiles[index] == Tile { ..tile, rival: tiles[index].rival } }
}

proof fn keeps_forks_and_bends(tiles: [Tile], earlier: [Tile]) {
  require are_linked(earlier) and begins_with(tiles, earlier)
  claim every index in 0..earlier.size { is_fork(tiles, index) == is_fork(earlier, index) }
  claim every index in 0..earlier.size {
    is_after_sharp_bend(tiles, index) == is_after_sharp_bend(earlier, index)
  }
}

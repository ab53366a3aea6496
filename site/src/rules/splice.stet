// Swaps the tiles between two pins for others, and keeps the rest.
import ./layout { Layout }
import ./spot { Spot }
import ./stretch { is_between }
import ./tile { is_after_sharp_bend, is_fork }

// The layout with tiles at `spots`, in place of those between the pins `from` and `to`. It's none
// if a tile wouldn't fit, a sharp bend would be made, or a tile that stays would gain or lose a
// gong.
//
// The order of the tiles is all that a save keeps of the lines' ages. So they're stood again in
// their old order, with the new ones where the old stretch began.
pub fn spliced(layout: Layout, from: Int, to: Int, spots: [Spot]) -> Layout? {
  require 0 <= from < to < layout.tiles.size and not spots.is_empty()

  tiles = layout.tiles
  first = try tiles.find_where(tile => tile.pusher == from and tile.line == tiles[to].line)
  if not is_between(tiles, from, to, first) { return none }
  var rebuilt = Layout(layout.desert), places: List<Int?> = [0]
  for index in 1..tiles.size {
    pusher = tiles[index].pusher else panic("only the first tile has no pusher")
    if index == first {
      if not stand_chain(edit rebuilt, from, spots, is_fork(tiles, index)) { return none }
    }

    if is_between(tiles, from, to, index) {
      places.push(none)
      continue
    }

    after = if index == to { first + spots.size - 1 } else { try places[pusher] }
    if not rebuilt.stand(after, tiles[index].spot, as_fork: is_fork(tiles, index)) { return none }
    place = rebuilt.newest()
    may_be_sharp = index != to and is_after_sharp_bend(tiles, index)
    if is_after_sharp_bend(rebuilt.tiles, place) and not may_be_sharp { return none }
    if rebuilt.tiles[place].gong != tiles[index].gong { return none }
    places.push(place)
  }

  rebuilt
}

// Stands each tile after the one before. It returns false if one won't fit, or makes a sharp bend.
fn stand_chain(edit layout: Layout, from: Int, spots: [Spot], as_fork: Bool) -> Bool {
  for step, spot in spots {
    pusher = if step == 0 { from } else { layout.newest() }
    if not layout.stand(pusher, spot, as_fork: as_fork and step == 0) { return false }
    if is_after_sharp_bend(layout.tiles, layout.newest()) { return false }
  }

  true
}

// Writes a layout as a short text, for a save or a link.
import codec

import ./desert { Desert }
import ./layout { Layout, longest_gap }
import ./spot { Spot }
import ./tile { is_fork }

// A tile takes two bytes for its pusher, and one each for how far east and south of that it stands.
const tile_size = 4

// The first tile to follow a pusher usually carries its line on. If it's a fork instead, because
// the line was picked up from there, this is added to its pusher. No box holds nearly so many
// tiles.
const fork_mark = 0x8000

pub fn write(layout: Layout) -> Text {
  var bytes = List<u8>()
  for index, tile in layout.tiles {
    pusher = tile.pusher else continue
    is_marked = is_fork(layout.tiles, index)
      and not layout.tiles[..index].any(earlier => earlier.pusher == pusher)
    bytes.put_be16(u16(if is_marked { pusher + fork_mark } else { pusher }))
    bytes.push(u8(tile.spot.x - tile.pushed_from.x + longest_gap))
    bytes.push(u8(tile.spot.y - tile.pushed_from.y + longest_gap))
  }

  codec.base64_url(bytes)
}

// Each tile is stood up by the usual rules, so no text can give a layout that breaks them.
pub fn parse(desert: Desert, text: Str) -> Layout? {
  bytes = try codec.from_base64_exact(text, codec.base64_url_safe)
  var layout = Layout(desert), marked = List<Int>()
  for entry in bytes.chunks(tile_size) {
    [_, _, east, south] = entry else return none
    word = Int(try entry.be16(0))
    (pusher, is_marked) = (word % fork_mark, word >= fork_mark)
    from = (try layout.tiles.get(pusher)).spot
    spot = Spot { x: from.x + east - longest_gap, y: from.y + south - longest_gap }
    if not layout.stand(pusher, spot, as_fork: is_marked) { return none }
    if is_marked { marked.push(layout.newest()) }
  }

  // The only way on from a line is never a fork.
  if not marked.all(index => layout.has_sibling(index)) { return none }
  layout
}

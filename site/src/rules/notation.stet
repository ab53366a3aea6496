// Writes a layout as a short text, for a save or a link.
import codec

import ./desert { Desert }
import ./layout { Layout, longest_gap }
import ./spot { Spot }
import ./tile { is_fork }

// A tile takes two bytes for its pusher, and one each for how far east and south of that it stands.
const tile_size = 4

// The first tile to follow a pusher usually carries its line on. If it's a fork instead, because
// the line was picked up from there, this is added to its pusher. No box holds nearly so many
// tiles.
const fork_mark = 0x8000

pub fn write(layout: Layout) -> Text {
  var bytes = List<u8>()
  for index, tile in layout.tiles {
    pusher = tile.pusher else continue
    is_marked = is_fork(layout.tiles, index)
      and not layout.tiles[..index].any(earlier => earlier.pusher == pusher)
    bytes.put_be16(u16(if is_marked { pusher + fork_mark } else { pusher }))
    bytes.push(u8(tile.spot.x - tile.pushed_from.x + longest_gap))
    bytes.push(u8(tile.spot.y - tile.pushed_from.y + longest_gap))
  }

  codec.base64_url(bytes)
}

// Reads a text only if all of it can be set up.
pub fn parse(desert: Desert, text: Str) -> Layout? {
  layout = salvage(desert, text)
  if write(layout) == text { layout } else { none }
}

// Sets up as much of a text as it can, leaving out any tile that doesn't fit and those that it
// leads to. Each is stood by the usual rules, so no text can give a layout that breaks them.
pub fn salvage(desert: Desert, text: Str) -> Layout {
  var layout = Layout(desert), places: List<Int?> = [0]
  bytes = codec.from_base64_exact(text, codec.base64_url_safe) else return layout
  for entry in bytes.chunks(tile_size) {
    if places.size == desert.tile_count { break }
    places.push(stand_entry(edit layout, places, entry))
  }

  layout.join_lone_forks()
  layout
}

// Returns the tile's place in the layout. `places` has those of the tiles before it in the text.
fn stand_entry(edit layout: Layout, places: [Int?], entry: [u8]) -> Int? {
  [_, _, east, south] = entry else return none
  word = Int(try entry.be16(0))
  pusher = try (try places.get(word % fork_mark))
  from = layout.tiles[pusher].spot
  spot = Spot { x: from.x + east - longest_gap, y: from.y + south - longest_gap }
  if layout.stand(pusher, spot, as_fork: word >= fork_mark) { layout.newest() } else { none }
}

// Writes a layout as a short text, for a save or a link.
import codec

import ./desert { Desert }
import ./layout { Layout, longest_gap }
import ./spot { Spot }

// A tile takes two bytes for its pusher, and one each for how far east and south of that it stands.
const tile_size = 4

pub fn write(layout: Layout) -> Text {
  var bytes = List<u8>()
  for tile in layout.tiles {
    bytes.put_be16(u16(tile.pusher else continue))
    bytes.push(u8(tile.spot.x - tile.pushed_from.x + longest_gap))
    bytes.push(u8(tile.spot.y - tile.pushed_from.y + longest_gap))
  }

  codec.base64_url(bytes)
}

// Each tile is stood up by the usual rules, so no text can give a layout that breaks them.
pub fn parse(desert: Desert, text: Str) -> Layout? {
  bytes = try codec.from_base64_exact(text, codec.base64_url_safe)
  var layout = Layout(desert)
  for entry in bytes.chunks(tile_size) {
    [_, _, east, south] = entry else return none
    pusher = Int(try entry.be16(0))
    from = (try layout.tiles.get(pusher)).spot
    spot = Spot { x: from.x + east - longest_gap, y: from.y + south - longest_gap }
    if not layout.stand(pusher, spot) { return none }
  }

  layout
}

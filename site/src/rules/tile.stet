import ./pace { Delay }
import ./spot { Gap, Heading, Spot }

// A tile that has been set up. Tiles refer to each other by their places in the layout's list.
pub data Tile {
  spot: Spot,
  // The direction that it falls in.
  heading: Heading,
  // Lines are numbered from the oldest.
  line: Int,
  // The tile that knocks this one over. Only the first tile has none, since the player pushes it.
  pusher: Int?,
  pushed_from: Spot,
  delay: Delay,
  // If the gap before this tile crosses another gap, this is the tile at the end of that one.
  rival: Int? = none,
  // The gong that it lands on.
  gong: Int? = none,
}

pub fn Tile.gap(self) -> Gap { Gap { from: @pushed_from, to: @spot } }

pub fn indexes(tiles: [Tile]) -> List<Int> { List.filled_by(tiles.size, index => index) }

// Whether the tile begins a line that branches off another.
pub fn is_fork(tiles: [Tile], index: Int) -> Bool {
  tiles[index].pusher is some(pusher) and tiles[pusher].line != tiles[index].line
}

// Whether the tile is turned too far for the one before it to knock it over.
pub fn is_after_sharp_bend(tiles: [Tile], index: Int) -> Bool {
  pusher = tiles[index].pusher else return false
  pace.is_sharp(tiles[pusher].heading, tiles[index].heading)
}

// Each tile comes after its pusher, and the two tiles at a crossing name each other.
pub spec fn are_linked(tiles: [Tile]) -> Bool {
  every index, tile in tiles {
    (if tile.pusher is some(pusher) { 0 <= pusher < index } else { index == 0 })
      and (if tile.rival is some(rival) {
        0 <= rival < tiles.size and rival != index and tiles[rival].rival == index
      })
  }
}

// Tiles are listed in the order that they were stood. A fork's number is higher than that of every
// line that was there before it, and only the first tile to follow a pusher can share its line.
pub spec fn are_numbered_by_age(tiles: [Tile]) -> Bool {
  every index, tile in tiles {
    every earlier in 0..index {
      if is_fork(tiles, index) {
        tiles[earlier].line < tile.line
      } else {
        tiles[earlier].pusher != tile.pusher
      }
    }
  }
}

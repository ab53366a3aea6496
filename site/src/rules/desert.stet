// All that a player is given: the sand, what stands on it, and a box of tiles.
import ./dunes { Dunes }
import ./pace { Delay }
import ./spot { Heading, Spot, rounded }

pub const width = 1000
pub const height = 640
pub const gong_radius = 22
pub const tile_height = 24

// How far the middle of a tile stays from the edge, and from a rock or a gong.
const edge_margin = 16
const solid_margin = 5

pub type TileCount = Int where it >= 1

pub data Gong { spot: Spot, beat: Int }
pub data Rock { spot: Spot, radius: Int }

pub data Desert {
  dunes: Dunes,
  start: Spot,
  start_heading: Heading,
  tile_count: TileCount,
  gongs: List<Gong> = [],
  rocks: List<Rock> = [],
}

pub fn is_inside(spot: Spot, margin: Int) -> Bool {
  margin <= spot.x <= width - margin and margin <= spot.y <= height - margin
}

pub fn Desert.has_sand_at(self, spot: Spot) -> Bool {
  is_inside(spot, edge_margin)
    and not @rocks.any(rock => spot.is_within(rock.radius + solid_margin, rock.spot))
    and not @gongs.any(gong => spot.is_within(gong_radius + solid_margin, gong.spot))
}

pub fn Desert.has_gong_at(self, spot: Spot) -> Bool {
  @gongs.any(gong => spot.is_within(gong_radius, gong.spot))
}

pub fn Desert.delay(self, from: Spot, to: Spot) -> Delay {
  pace.delay(rounded(from.distance_to(to)), @dunes.rise(from, to))
}

// The gong that a tile would land on, if it stood here and fell this way.
pub fn Desert.gong_struck_from(self, spot: Spot, heading: Heading) -> Int? {
  spec top = spot.moved(heading, tile_height)
  claim match result {
    some(gong) => 0 <= gong < @gongs.size and top.is_within(gong_radius, @gongs[gong].spot)
    none => every gong in @gongs { not top.is_within(gong_radius, gong.spot) }
  }

  landing = spot.moved(heading, tile_height)
  @gongs.find_where(gong => landing.is_within(gong_radius, gong.spot))
}

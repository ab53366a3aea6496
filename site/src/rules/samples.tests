// Deserts for tests, which are level so that their timings can be worked out by hand.
import ./desert { Desert, Gong, Rock, TileCount }
import ./dunes { Dunes }
import ./layout { Layout }
import ./spot { Spot }
import ./stroke { Stroke }

pub fn at(x: Int, y: Int) -> Spot { Spot { x, y } }

pub fn level_desert(
  tile_count: TileCount = 200,
  gongs: List<Gong> = [],
  rocks: List<Rock> = [],
) -> Desert {
  Desert {
    dunes: Dunes { height: 0.0 },
    start: at(100, 300),
    start_heading: 0,
    tile_count,
    gongs,
    rocks,
  }
}

// Drags from a tile through each of these spots.
pub fn draw(edit layout: Layout, from: Int, path: [Spot]) {
  var stroke = Stroke { tip: from }
  for pointer in path { stroke.follow(edit layout, pointer) }
}

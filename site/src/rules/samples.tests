// Deserts for tests, which are level so that their timings can be worked out by hand.
import ./desert { Desert, Gong, Rock, TileCount }
import ./dunes { Dunes }
import ./spot { Spot }

pub fn at(x: Int, y: Int) -> Spot { Spot { x, y } }

pub fn level_desert(
  tile_count: TileCount = 200,
  gongs: List<Gong> = [],
  rocks: List<Rock> = [],
) -> Desert {
  Desert {
    dunes: Dunes { height: 0.0 },
    start: at(100, 300),
    start_heading: 0,
    tile_count,
    gongs,
    rocks,
  }
}

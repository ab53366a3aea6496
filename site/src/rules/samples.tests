// Deserts for tests, which are level so that their timings can be worked out by hand.
import random { Rng }

import ./desert { Desert, Gong, Rock, TileCount }
import ./dunes { Dunes }
import ./layout { Layout }
import ./puzzle
import ./spot { Spot, rounded }
import ./stroke { Stroke }
import ./tile { indexes }

pub fn at(x: Int, y: Int) -> Spot { Spot { x, y } }

pub fn level_desert(
  tile_count: TileCount = 200,
  gongs: List<Gong> = [],
  rocks: List<Rock> = [],
) -> Desert {
  Desert {
    dunes: Dunes { height: 0.0 },
    start: at(100, 300),
    start_heading: 0,
    tile_count,
    gongs,
    rocks,
  }
}

// A line of three tiles, with a fork from its first and then two from its second.
pub fn two_forks_on_one_tile() -> Layout {
  var layout = Layout(level_desert())
  for (pusher, spot) in [
    (0, at(118, 300)), (1, at(136, 300)), (0, at(112, 285)), (1, at(133, 311)), (1, at(133, 289)),
  ] {
    expect layout.stand(pusher, spot)
  }

  layout
}

// In the first desert, a line of 21 tiles after the first, with two more on each of those.
pub fn feather() -> Layout {
  var layout = Layout(puzzle.generate(1).desert)
  for k in 1..=21 { expect layout.stand(k - 1, at(94 + 18 * k, 291)) }
  for k in 1..=21 {
    for y in [281, 301] { expect layout.stand(k, at(108 + 18 * k, y)) }
  }

  layout
}

// Drags from a tile through each of these spots.
pub fn draw(edit layout: Layout, from: Int, path: [Spot]) {
  var stroke = Stroke { tip: from }
  for pointer in path { stroke.follow(edit layout, pointer) }
}

// The same path as a hand would give it, in many small moves.
pub fn by_hand(path: [Spot]) -> List<Spot> {
  var moves = List<Spot>()
  for leg in 1..path.size {
    (from, to) = (path[leg - 1], path[leg])
    steps = 1 + rounded(from.distance_to(to)) / 3
    for step in 1..=steps {
      moves.push(
        at(from.x + (to.x - from.x) * step / steps, from.y + (to.y - from.y) * step / steps)
      )
    }
  }

  moves
}

pub fn tile_at(layout: Layout, spot: Spot) -> Int {
  layout.tiles.find_where(tile => tile.spot == spot) else panic("no tile stands there")
}

// Lines that fork, cross, bend sharply and strike gongs. Some are carried on after newer ones.
pub fn tangle(edit rng: Rng) -> Layout {
  gongs: List<Gong> = [Gong { spot: at(300, 200), beat: 2 }, Gong { spot: at(340, 390), beat: 3 }]
  rocks: List<Rock> = [Rock { spot: at(200, 400), radius: 20 }]
  var layout = Layout(level_desert(tile_count: 70, gongs: gongs, rocks: rocks))
  for _ in 0..8 {
    end = if rng.chance(0.4) {
      indexes(layout.tiles).first_where(it => layout.is_loose_end(it))
    } else {
      none
    }

    path = List.filled_by(2, _ => gongs[rng.below(2)].spot.moved(rng.below(360), rng.below(150)))
    draw(edit layout, end else rng.below(layout.tiles.size), path[..1 + rng.below(2)])
  }

  layout
}

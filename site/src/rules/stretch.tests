import random

import ./puzzle
import ./samples { at, tangle, tile_at }

test "a stretch ends at the first tile, a fork, the last tile or the tenth tile away" {
  layout = puzzle.generate(1).solution
  for (held, from, to, size) in [
    (at(111, 297), at(94, 291), at(158, 322), 3),
    (at(183, 349), at(158, 322), at(204, 379), 3),
    (at(176, 323), at(158, 322), at(304, 198), 10),
    (at(548, 365), at(394, 453), at(680, 476), 19),
    (at(781, 546), at(650, 431), at(908, 464), 18),
  ] {
    found = Stretch.around(layout, tile_at(layout, held))
    expect layout.tiles[found.from].spot == from and layout.tiles[found.to].spot == to
    expect found.between.size == size
  }
}

test "the first tile, a fork's tile and a last tile are fixed" {
  layout = puzzle.generate(1).solution
  expect fixture_at(layout, tile_at(layout, at(94, 291))) == :first_tile
  expect fixture_at(layout, tile_at(layout, at(158, 322))) == :fork
  expect fixture_at(layout, tile_at(layout, at(908, 464))) == :last_tile
}

test "in any tangle, a stretch is one chain of tiles that nothing else hangs on" (seed: Int) {
  var rng = random.new(seed)
  layout = tangle(edit rng)
  for held in indexes(layout.tiles).filter(index => fixture_at(layout, index) is none) {
    found = Stretch.around(layout, held)
    expect layout.tiles[found.between[0]].pusher == found.from
    for place, index in found.between {
      followers = indexes(layout.tiles).filter(other => layout.tiles[other].pusher == index)
      expect followers == [found.between.get(place + 1) else found.to]
    }

    place = found.between.find(held) else panic("the held tile isn't in its stretch")
    for (pin, away) in [(found.from, place + 1), (found.to, found.between.size - place)] {
      expect away == 10 or (away < 10 and fixture_at(layout, pin) is not none)
    }
  }
}

import ./desert { Gong }
import ./dunes { Dunes }
import ./samples { at, level_desert }
import ./wave

// A line of four tiles going east, and a fork of two that leaves the second and comes back over it.
fn crossed() -> Layout {
  var layout = Layout(level_desert(tile_count: 100))
  for (pusher, spot) in [
    (0, at(118, 300)), (1, at(136, 300)), (2, at(158, 300)), (1, at(138, 311)), (4, at(150, 291)),
  ] {
    expect layout.stand(pusher, spot)
  }

  layout
}

test "a fork begins a new line, and a crossing pairs the tiles just past it" {
  layout = crossed()
  expect layout.tiles.map(tile => tile.line) == [0, 0, 0, 0, 1, 1]
  expect layout.tiles.map(tile => tile.rival) == [none, none, none, 5, none, 3]
  expect layout.boxed == 94
}

test "a third line can't use a crossing" {
  var layout = crossed()
  expect layout.stand(4, at(156, 311))
  expect not layout.stand(6, at(159, 288))
  layout.lift(5)
  expect layout.stand(5, at(159, 288))
}

test "a tile needs a pusher within reach, and room to stand" {
  layout = crossed()
  expect layout.can_stand(3, at(182, 300)) and not layout.can_stand(3, at(183, 300))
  expect layout.can_stand(3, at(168, 300)) and not layout.can_stand(3, at(167, 300))
  expect not layout.can_stand(each(-1, 6), at(176, 300))
}

test "an empty box gives no more tiles" {
  var layout = Layout(level_desert(tile_count: 2))
  expect layout.stand(0, at(118, 300))
  expect not layout.stand(1, at(136, 300))
}

test "a line ends at the gong that it strikes" {
  var layout = Layout(level_desert(gongs: [Gong { spot: at(160, 300), beat: 1 }]))
  expect layout.stand(0, at(118, 300))
  expect layout.tiles[1].gong == 0 and not layout.can_stand(1, at(125, 316))
}

test "a tile that's uphill takes longer to fall, and one that's downhill less" {
  dunes = Dunes { height: 40.0 }
  expect dunes.height_at(82.0, 300.0)
    < dunes.height_at(100.0, 300.0)
    < dunes.height_at(118.0, 300.0)
  var layout = Layout(Desert { ..level_desert(), dunes })
  expect layout.stand(0, at(118, 300)) and layout.stand(0, at(82, 300))
  expect layout.tiles[2].delay < 75 < layout.tiles[1].delay
}

test "lifting a tile boxes all that it leads to, and frees their crossings" {
  var layout = crossed()
  layout.lift(2)
  expect layout.tiles.map(tile => tile.spot)
    == [at(100, 300), at(118, 300), at(138, 311), at(150, 291)]
  expect layout.tiles.all(tile => tile.rival is none) and layout.boxed == 96
}

test "lifting the first tile boxes all the others" {
  var layout = crossed()
  layout.lift(0)
  expect layout.tiles.size == 1 and layout.boxed == 99
}

fn leads_to(tiles: [Tile], from: Int, to: Int) -> Bool {
  from == to or (tiles[to].pusher is some(pusher) and leads_to(tiles, from, pusher))
}

test "lifting from a tangle leaves every other tile as it was" (steps: List<(u8, u8)>, choice: u8) {
  var layout = crossed()
  for (tile, heading) in steps {
    pusher = Int(tile) % layout.tiles.size
    _ = layout.stand(pusher, layout.tiles[pusher].spot.moved(7 * Int(heading), 22))
  }

  before = copy layout.tiles
  lifted = 1 + Int(choice) % layout.newest()
  layout.lift(lifted)
  kept = List.filled_by(before.size, i => i).filter(i => not leads_to(before, lifted, i))
  expect layout.tiles.map(tile => tile.gap()) == kept.map(i => before[i].gap())
}

test "of two lines that mirror each other into a crossing, the older gets through" {
  var layout = Layout(level_desert())
  older_side = each(-1, 1)
  for side in [older_side, -older_side] {
    for step, (x, y) in [(116, 9), (133, 14), (151, 14), (168, 7), (186, -7)] {
      expect layout.stand(if step == 0 { 0 } else { layout.newest() }, at(x, 300 + side * y))
    }
  }

  // The gaps are 18, 18, 18, 18 and 23 long.
  fates = wave.topple(layout.tiles).fates
  expect fates[5] == :falls(395) and fates[10] == :blocked(395)
}

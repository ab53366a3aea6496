import random

import ./desert { Gong }
import ./dunes { Dunes }
import ./notation
import ./samples { at, feather, level_desert, two_forks_on_one_tile }
import ./wave

// A line of four tiles going east, and a fork of two that leaves the second and comes back over it.
fn crossed() -> Layout {
  var layout = Layout(level_desert(tile_count: 100))
  for (pusher, spot) in [
    (0, at(118, 300)), (1, at(136, 300)), (2, at(158, 300)), (1, at(138, 311)), (4, at(150, 291)),
  ] {
    expect layout.stand(pusher, spot)
  }

  layout
}

fn lines(layout: Layout) -> List<Int> { layout.tiles.map(tile => tile.line) }

test "a fork begins a new line, and a crossing pairs the tiles just past it" {
  layout = crossed()
  expect lines(layout) == [0, 0, 0, 0, 1, 1]
  expect layout.tiles.map(tile => tile.rival) == [none, none, none, 5, none, 3]
  expect layout.boxed == 94
}

test "a line keeps its age when it's carried on after a newer one was drawn" {
  var layout = crossed()
  expect layout.stand(3, at(176, 300)) and layout.stand(5, at(160, 275))
  expect lines(layout) == [0, 0, 0, 0, 1, 1, 0, 1]
}

test "a third line can't use a crossing" {
  var layout = crossed()
  expect layout.stand(4, at(156, 311))
  expect not layout.stand(6, at(159, 288))
  layout.lift(5)
  expect layout.stand(5, at(159, 288))
}

test "a tile needs a pusher within reach, and room to stand" {
  layout = crossed()
  expect layout.can_stand(3, at(182, 300)) and not layout.can_stand(3, at(183, 300))
  expect layout.can_stand(3, at(168, 300)) and not layout.can_stand(3, at(167, 300))
  expect not layout.can_stand(each(-1, 6), at(176, 300))
}

test "a tile that fits is accepted, even as the 42nd line" {
  layout = feather()
  expect layout.tiles.size == 64 and layout.line_count() == 42
}

test "an empty box gives no more tiles" {
  var layout = Layout(level_desert(tile_count: 2))
  expect layout.stand(0, at(118, 300))
  expect not layout.stand(1, at(136, 300))
}

test "a line ends at the gong that it strikes" {
  var layout = Layout(level_desert(gongs: [Gong { spot: at(160, 300), beat: 1 }]))
  expect layout.stand(0, at(118, 300))
  expect layout.tiles[1].gong == 0 and not layout.can_stand(1, at(125, 316))
}

test "a tile that's uphill takes longer to fall, and one that's downhill less" {
  dunes = Dunes { height: 40.0 }
  expect dunes.height_at(82.0, 300.0)
    < dunes.height_at(100.0, 300.0)
    < dunes.height_at(118.0, 300.0)
  var layout = Layout(Desert { ..level_desert(), dunes })
  expect layout.stand(0, at(118, 300)) and layout.stand(0, at(82, 300))
  expect layout.tiles[2].delay < 75 < layout.tiles[1].delay
}

test "lifting a tile boxes all that it leads to, and frees their crossings" {
  var layout = crossed()
  layout.lift(2)
  expect layout.tiles.map(tile => tile.spot)
    == [at(100, 300), at(118, 300), at(138, 311), at(150, 291)]
  expect layout.tiles.all(tile => tile.rival is none) and layout.boxed == 96
}

test "lifting the first tile boxes all the others" {
  var layout = crossed()
  layout.lift(0)
  expect layout.tiles.size == 1 and layout.boxed == 99
}

test "a fork that's left as the only way on becomes part of its parent line" {
  var layout = crossed()
  layout.lift(2)
  expect lines(layout) == [0, 0, 0, 0]
}

test "two forks that are left on one tile keep their own ages, until one of them is lifted" {
  var layout = two_forks_on_one_tile()
  expect lines(layout) == [0, 0, 0, 1, 2, 3]
  layout.lift(2)
  expect lines(layout) == [0, 0, 1, 2, 3]
  (lifted, expected) = each((2, [0, 0, 1, 2]), (3, [0, 0, 1, 0]), (4, [0, 0, 1, 0]))
  layout.lift(lifted)
  expect lines(layout) == expected
}

fn leads_to(tiles: [Tile], from: Int, to: Int) -> Bool {
  from == to or (tiles[to].pusher is some(pusher) and leads_to(tiles, from, pusher))
}

test "lifting from a tangle leaves every other tile as it was" (steps: List<(u8, u8)>, choice: u8) {
  var layout = crossed()
  for (tile, heading) in steps {
    pusher = Int(tile) % layout.tiles.size
    _ = layout.stand(pusher, layout.tiles[pusher].spot.moved(7 * Int(heading), 22))
  }

  before = copy layout.tiles
  lifted = 1 + Int(choice) % layout.newest()
  layout.lift(lifted)
  kept = List.filled_by(before.size, i => i).filter(i => not leads_to(before, lifted, i))
  expect layout.tiles.map(tile => tile.gap()) == kept.map(i => before[i].gap())
}

test "of two lines that mirror each other into a crossing, the older gets through" {
  var layout = Layout(level_desert())
  older_side = each(-1, 1)
  for side in [older_side, -older_side] {
    for step, (x, y) in [(116, 9), (133, 14), (151, 14), (168, 7), (186, -7)] {
      expect layout.stand(if step == 0 { 0 } else { layout.newest() }, at(x, 300 + side * y))
    }
  }

  // The gaps are 18, 18, 18, 18 and 23 long.
  fates = wave.topple(layout.tiles).fates
  expect fates[5] == :falls(395) and fates[10] == :blocked(395)
}

// The two lines mirror each other into a crossing, as above. The older is the last to get there.
test "a line that's carried on later still wins a tie" {
  var layout = Layout(level_desert())
  older_side = each(-1, 1)
  expect layout.stand(0, at(116, 300 + older_side * 9))
  expect layout.stand(0, at(116, 300 - older_side * 9))
  for (from, side) in [(2, -older_side), (1, older_side)] {
    for step, (x, y) in [(133, 14), (151, 14), (168, 7), (186, -7)] {
      expect layout.stand(if step == 0 { from } else { layout.newest() }, at(x, 300 + side * y))
    }
  }

  fates = wave.topple(layout.tiles).fates
  expect fates[10] == :falls(395) and fates[6] == :blocked(395)
}

// The fork comes from the north, shares the stretch from x = 201 to 211, and leaves to the south.
test "lines that change sides along a shared stretch make a crossing" {
  var layout = Layout(level_desert())
  for line in [
    [
      (118, 300), (136, 300), (154, 300), (172, 300), (190, 300), (211, 300), (226, 290),
      (241, 280),
    ],
    [
      (116, 290), (134, 286), (152, 286), (168, 286), (184, 290), (201, 300), (222, 300),
      (239, 306),
    ],
  ] {
    for step, (x, y) in line {
      expect layout.stand(if step == 0 { 0 } else { layout.newest() }, at(x, y))
    }
  }

  fates = wave.topple(layout.tiles).fates
  expect fates[8] is :falls(_) and fates[15] is :blocked(_)
}

// A plain model of the README's rules for ages. It knows a tile by its spot, and a line by the step
// at which it was begun.
data ModelTile { spot: Spot, after: Spot?, begun_at: Int }

fn stand_in_model(edit model: List<ModelTile>, pusher: Int, spot: Spot, now: Int) {
  before = copy model[pusher]
  is_followed = model.any(tile => tile.after == before.spot)
  begun_at = if is_followed { now } else { before.begun_at }
  model.push(ModelTile { spot, after: before.spot, begun_at })
}

fn lift_in_model(edit model: List<ModelTile>, index: Int) {
  lifted = copy model[index]
  var gone: List<Spot?> = [lifted.spot]
  for tile in model {
    if gone.has(tile.after) { gone.push(tile.spot) }
  }

  model.retain(tile => tile.after is none or not gone.has(tile.spot))
  [only_way_on] = model.filter(tile => tile.after == lifted.after) else return
  [parent] = model.filter(tile => tile.spot == lifted.after) else return
  for edit tile in model {
    if tile.begun_at == only_way_on.begun_at { tile.begun_at = parent.begun_at }
  }
}

test "through any standing and lifting, lines are numbered by age, and saved so" (seed: Int) {
  var rng = random.new(seed), layout = Layout(level_desert())
  var model: List<ModelTile> = [ModelTile { spot: layout.desert.start, after: none, begun_at: 0 }]
  for now in 1..=40 {
    chosen = rng.below(model.size)
    if rng.chance(0.2) {
      layout.lift(chosen)
      lift_in_model(edit model, chosen)
      expect notation.parse(layout.desert, notation.write(layout)) == layout
    } else {
      spot = model[chosen].spot.moved(rng.below(360), 22)
      if layout.stand(chosen, spot) { stand_in_model(edit model, chosen, spot, now) }
    }

    ages = Set.of(model.map(tile => tile.begun_at))
    expect layout.tiles.map(tile => tile.spot) == model.map(tile => tile.spot)
    expect lines(layout) == model.map(tile => ages.count(age => age < tile.begun_at))
  }
}

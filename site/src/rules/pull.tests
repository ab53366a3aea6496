import random

import ./desert { Rock }
import ./notation
import ./puzzle
import ./samples { at, draw, level_desert, tangle, tile_at }
import ./score { Timing }
import ./tile { indexes }
import ./wave

fn timings(layout: Layout) -> List<Timing> { score.timings(layout, wave.topple(layout.tiles)) }

fn all_fall(layout: Layout) -> Bool { wave.topple(layout.tiles).falls.size == layout.tiles.size }

fn sharpest_turn(layout: Layout) -> Int {
  tiles = layout.tiles
  tiles.filter_map(tile => turn(tiles[try tile.pusher].heading, tile.heading).abs()).max() else 0
}

// What each move gives, as the pointer goes straight, two units at a time.
fn steps(layout: Layout, from: Spot, to: Spot) -> (List<Layout>, List<Snag>) {
  held = Pull(layout, tile_at(layout, from))
  count = rounded(from.distance_to(to) / 2.0)
  var shapes = List<Layout>(), snags = List<Snag>()
  for step in 1..=count {
    pointer = at(from.x + (to.x - from.x) * step / count, from.y + (to.y - from.y) * step / count)
    shape = held.shape_through(pointer) catch snag {
      snags.push(snag)
      continue
    }

    check(held, pointer, shape)
    shapes.push(shape.layout)
  }

  (shapes, snags)
}

// The rules for any shape. This knows a tile by its spot, and not by its place in the list.
fn check(held: Pull, pointer: Spot, shape: Shape) {
  (before, after) = (held.before, shape.layout)
  staying = indexes(before.tiles).filter(index => not held.stretch.between.has(index))
  places = staying.map(index => tile_at(after, before.tiles[index].spot))
  for step, index in staying {
    (was, now) = (before.tiles[index], after.tiles[places[step]])
    expect now.line == was.line and now.gong == was.gong
    expect index == held.stretch.to or now.gap() == was.gap()
    may_be_sharp = index != held.stretch.to and is_after_sharp_bend(before.tiles, index)
    expect may_be_sharp or not is_after_sharp_bend(after.tiles, places[step])
  }

  for index in indexes(after.tiles).filter(index => not places.has(index)) {
    expect after.tiles[index].line == before.tiles[held.held].line
    expect not is_after_sharp_bend(after.tiles, index)
  }

  expect after.tiles[shape.tip].spot.is_within(12, pointer) and not places.has(shape.tip)
  expect notation.parse(after.desert, notation.write(after)) == after
}

test "in any tangle, each pull keeps the rules, or is refused" (seed: Int) {
  set_time_limit(120s)
  var rng = random.new(seed)
  var layout = tangle(edit rng)
  for _ in 0..6 {
    index = rng.below(layout.tiles.size)
    pointer = layout.tiles[index].spot.moved(rng.below(360), rng.below(90))
    held = Pull(layout, index) catch _ { continue }
    shape = held.shape_through(pointer) catch _ { continue }
    check(held, pointer, shape)
    layout = shape.layout
  }
}

test "a straight line follows in a smooth, evenly spaced curve, and its gong passes the beat" {
  var layout = Layout(puzzle.generate(1).desert)
  draw(edit layout, 0, [at(521, 229)])
  (shapes, snags) = steps(layout, at(292, 259), at(292, 458))
  expect snags.is_empty() and shapes.count(shape => timings(shape)[0].verdict() == :perfect) >= 4
  expect shapes.all(shape => sharpest_turn(shape) <= 28)
  expect shapes.all(
    shape => shape.tiles[1..].all(it => 15.0 < it.spot.distance_to(it.pushed_from) < 21.0)
  )
}

test "a stretch that's pulled straighter returns tiles, and one by the edge follows right up to it" {
  set_time_limit(120s)
  layout = puzzle.generate(1).solution
  (shapes, snags) = steps(layout, at(548, 365), at(548, 420))
  expect snags.is_empty() and shapes[shapes.size - 1].boxed > 63

  // The clear sand ends at y = 624.
  expect steps(layout, at(781, 546), at(781, 638)).1 == List.filled(7, Snag.no_room)
}

test "a pull right onto either pin keeps the rules, or is refused" {
  layout = puzzle.generate(1).solution
  held = Pull(layout, each(1, 6, 31, 56))
  pointer = held.pins()[each(0, 1)]
  check(held, pointer, held.shape_through(pointer)) catch snag { expect snag == :too_tight }
}

test "a short stretch between two forks moves the gongs beyond it by the same time" {
  layout = puzzle.generate(1).solution
  (shapes, snags) = steps(layout, at(183, 349), at(175, 357))
  after = shapes[shapes.size - 1]
  moved = List.filled_by(
    3,
    gong => (timings(after)[gong].rings_at else 0) - (timings(layout)[gong].rings_at else 0),
  )
  expect snags.is_empty() and all_fall(after)
  expect moved[0] > 0 and moved == [moved[0], 0, moved[0]]
}

test "a stretch threads through another line without a snag, and can be pulled back out" {
  set_time_limit(120s)
  (shapes, snags) = steps(puzzle.generate(1).solution, at(285, 229), at(385, 304))
  crossed = shapes[shapes.size - 1]
  expect snags.is_empty() and crossed.tiles.count(tile => tile.rival is not none) == 4
  (back, _) = steps(crossed, at(385, 304), at(300, 230))
  expect all_fall(back[back.size - 1])
}

test "a stretch follows until the box is empty, and then has too few tiles" {
  set_time_limit(120s)
  layout = puzzle.generate(12).solution
  (shapes, snags) = steps(layout, at(579, 363), at(579, 540))
  expect not snags.is_empty() and snags.all(snag => snag == :too_few_tiles)
  expect shapes[shapes.size - 1].boxed == 0 and shapes.all(all_fall)
}

test "a pull says why it can't be made" {
  layout = puzzle.generate(1).solution
  expect Pull(layout, 0) fails Snag.fixed(:first_tile)
  expect Pull(layout, tile_at(layout, at(183, 349)))
    .shape_through(at(140, 390)) fails Snag.too_tight

  // One is off the edge, and the other is on a rock.
  for pointer in [at(730, 630), at(626, 524)] {
    expect Pull(layout, tile_at(layout, at(730, 529))).shape_through(pointer) fails Snag.no_room
  }
}

test "there's no room if the pointer is on clear sand, but a rock is in the line's way" {
  var layout = Layout(level_desert(rocks: [Rock { spot: at(200, 385), radius: 75 }]))
  draw(edit layout, 0, [at(600, 300)])
  expect Pull(layout, 11).shape_through(at(298, 470)) fails Snag.no_room
}

test "a short pull keeps a line's wandering, and so nearly keeps its timing" {
  var layout = Layout(level_desert())
  for step in 0..22 {
    heading = [0, 30, 60, 30, 0, -30, -60, -30][step % 8]
    expect layout.stand(step, layout.tiles[step].spot.moved(heading, 18))
  }

  after = Pull(layout, 11).shape_through(layout.tiles[11].spot.moved(each(90, -90), 6)).layout
  (was, now) = (wave.topple(layout.tiles), wave.topple(after.tiles))
  expect after.boxed == layout.boxed
    and (score.duration(now) - score.duration(was)).abs() < score.perfect_margin
}

import random

import ./desert { Desert, Gong, Rock }
import ./samples { at, by_hand, draw, level_desert }
import ./tile { is_after_sharp_bend }
import ./wave

fn sharp_bends(layout: Layout) -> Int {
  indexes(layout.tiles).count(i => is_after_sharp_bend(layout.tiles, i))
}

// Eleven tiles, from x = 100 to x = 280.
fn straight() -> Layout {
  var layout = Layout(level_desert())
  draw(edit layout, 0, [at(300, 300)])
  layout
}

test "tiles stand evenly behind the pointer" {
  expect straight().tiles.map(tile => tile.spot) == List.filled_by(11, i => at(100 + 18 * i, 300))
}

test "a press picks the nearest tile, but favors the end of a line" {
  expect pick(straight(), at(197, 305)) == 5
  expect pick(straight(), at(269, 305)) == 10 and pick(straight(), at(262, 300)) == 9
  expect pick(straight(), at(190, 329)) is none
}

test "the newest unfinished line is the one that was begun last, and not carried on last" {
  var layout = Layout(level_desert(gongs: [Gong { spot: at(200, 500), beat: 2 }]))
  draw(edit layout, 0, [at(300, 300)])
  draw(edit layout, 2, [at(300, 150)])
  fork_end = layout.newest()
  draw(edit layout, 10, [at(400, 300)])
  first_end = layout.newest()
  draw(edit layout, 4, [at(200, 500)])
  at_gong = layout.newest()
  for pointer in [at(700, 100), at(200, 485)] {
    expect [at_gong, 1, first_end].map(tip => origin(layout, tip, pointer))
      == [some(fork_end), some(fork_end), some(first_end)]
  }

  expect [at_gong, 1, first_end].map(tip => key_origin(layout, tip)) == [fork_end, 1, first_end]
}

test "a line that stops where several forks leave it has no end to lead on" {
  var layout = samples.two_forks_on_one_tile()
  layout.lift(2)
  expect origin(layout, 1, at(700, 100)) == samples.tile_at(layout, at(133, 289))
}

test "a square corner makes a sharp bend" {
  var layout = Layout(level_desert())
  draw(edit layout, 0, [at(300, 300), at(300, 500)])
  expect sharp_bends(layout) == 1
}

test "a fork works whichever way it's pulled" {
  var layout = straight()
  target = layout.tiles[5].spot.moved(each(-1, 1) * each(20, 45, 90, 135), 200)
  draw(edit layout, 5, [target])
  expect layout.line_count() == 2 and layout.tiles[layout.newest()].spot.is_within(28, target)
  expect wave.topple(layout.tiles).falls.size == layout.tiles.size
}

test "a fork leaves the inside of a curve wherever there's room for a gentle one" (seed: Int) {
  var rng = random.new(seed)
  desert = Desert { ..level_desert(), start: at(500, 300), start_heading: rng.between(-179, 180) }
  side = if rng.chance(0.5) { 1 } else { -1 }
  var layout = Layout(desert)
  expect layout.stand(0, desert.start.moved(desert.start_heading + side * rng.below(22), spacing))

  has_room = List.filled_by(49 * 49, n => at(476 + n % 49, 276 + n / 49)).any(spot => {
    bend = side * turn(desert.start_heading, desert.start.heading_to(spot))
    0 <= bend <= 40 and layout.can_stand(0, spot)
  })

  draw(edit layout, 0, [desert.start.moved(desert.start_heading + side * 60, 100)])
  if has_room { expect layout.line_count() == 2 }
  expect sharp_bends(layout) == 0
}

// The pointer is behind the line, which would turn straight back if it weren't steered.
test "a drag's first five tiles are steered, and its sixth isn't" {
  (laid, bends) = each((0, 0), (4, 0), (5, 1))
  var layout = Layout(level_desert(tile_count: laid + 2))
  draw(edit layout, 0, [at(120 + 18 * laid, 300), at(60, 500)])
  expect layout.boxed == 0 and sharp_bends(layout) == bends
}

test "a drag that backs up into its first five tiles is steered again" {
  var layout = Layout(level_desert())
  draw(edit layout, 0, [at(228, 300), at(136, 300)])
  expect layout.tiles.size == 3
  layout.lift(0)
  draw(edit layout, 0, [at(228, 300), at(136, 300), at(136, 500)])
  expect layout.tiles.size > 10 and sharp_bends(layout) == 0
}

test "a swerve round a rock doesn't make a gentle turn sharp" {
  var layout = Layout(level_desert(rocks: [Rock { spot: at(120, 305), radius: 10 }]))
  var stroke = Stroke { tip: 0 }
  expect layout.can_stand(0, at(100, 300).moved(72, spacing))
  _ = stroke.step(edit layout, 36)
  expect sharp_bends(layout) == 0
}

test "a line can loop round and cross itself, and its wave stops there" {
  var layout = Layout(level_desert())
  circle = List.filled_by(28, step => at(400, 240).moved(90 - 10 * step, 60))
  draw(edit layout, 0, by_hand([at(100, 300)] + circle + [at(340, 400)]))
  crossing = indexes(layout.tiles).filter(index => layout.tiles[index].rival is not none)
  expect layout.line_count() == 1 and crossing.size == 2
  fates = wave.topple(layout.tiles).fates
  expect fates[crossing[0]] is :falls(_) and fates[crossing[1]] is :blocked(_)
}

test "a line threads through another, wherever it meets it" {
  var layout = Layout(level_desert())
  draw(edit layout, 0, [at(700, 300)])
  (x, y) = (400 + 2 * each(0..9), 170 + 3 * each(0..6))
  draw(edit layout, 1, [at(260, 130), at(330, 120), at(380, 140), at(x, y), at(x, 420)])
  expect layout.tiles[layout.newest()].spot.y > 390
  expect layout.tiles.count(tile => tile.rival is not none) == 2
}

test "dragging back along a line picks it up, as far as a fork" {
  var layout = straight()
  draw(edit layout, 10, [at(226, 305)])
  expect layout.tiles.size == 8
  draw(edit layout, 4, [at(220, 400)])
  size = layout.tiles.size
  draw(edit layout, 7, [at(172, 300), at(154, 300)])
  expect layout.tiles.size == size - 3
}

test "a pointer that jumps back past a fork leaves the fork standing" {
  var layout = straight()
  draw(edit layout, 7, [at(280, 400)])
  fork_end = layout.tiles[layout.newest()].spot
  draw(edit layout, 10, [at(190, 300)])
  expect layout.tiles.any(tile => tile.spot == fork_end)
}

test "a pointer on a gong's rim leads the line onto the gong, and no further" {
  var layout = Layout(level_desert(gongs: [Gong { spot: at(400, 300), beat: 2 }]))
  draw(edit layout, 0, [at(400, 325), at(600, 300)])
  expect layout.tiles[layout.newest()].gong == 0 and layout.tiles.size == 16
}

test "a line stops at a rock, at the edge, and when the box is empty" {
  (desert, pointer, size) = each(
    (level_desert(rocks: [Rock { spot: at(300, 300), radius: 100 }]), at(300, 300), 6),
    (level_desert(), at(2000, 300), 50),
    (level_desert(tile_count: 4), at(900, 300), 4),
  )
  var layout = Layout(desert)
  draw(edit layout, 0, [pointer])
  expect layout.tiles.size == size
}

test "no scribble loses a tile or fells one twice" (strokes: List<(u8, List<(u8, u8)>)>) {
  var layout = Layout(level_desert(tile_count: 60))
  for (from, path) in strokes {
    draw(edit layout, Int(from) % layout.tiles.size, path.map(((x, y)) => at(Int(x), 200 + Int(y))))
  }

  falls = wave.topple(layout.tiles).falls
  expect layout.tiles.size + layout.boxed == 60 and Set.of(falls).size == falls.size
}

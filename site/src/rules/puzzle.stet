// Makes a desert from its number. It sketches some wandering lines first, and then puts a gong
// where each one ends, so every desert comes with a way to solve it.
import math
import random { Rng }

import ./desert { Desert, Gong, Rock, height, is_inside, width }
import ./dunes { random_dunes }
import ./layout { Layout }
import ./pace { Millis }
import ./score
import ./spot { Heading, Spot, rounded, turn }
import ./wave

pub const last_number = 999

// A sketch stays this far from the edge.
const border = 60

const beat_choices = [3, 4, 5, 6, 7, 8, 9]

pub type DesertNumber = Int where 1 <= it <= last_number, "Choose a desert from 1 to 999."

pub data Puzzle { desert: Desert, solution: Layout }

table gong_count(number: DesertNumber) -> Int {
  1..=3 => 3
  4..=7 => 4
  else  => 5
}

// The box has this many more tiles than the sketch used.
table spare_percent(number: DesertNumber) -> Int {
  1     => 50
  2..=3 => 25
  4..=7 => 12
  else  => 5
}

pub fn generate(number: DesertNumber) -> Puzzle {
  var rng = random.new(number)
  loop {
    sketch = sketch_lines(edit rng, gong_count(number)) else continue
    desert = Desert {
      ..sketch.layout.desert,
      tile_count: (sketch.layout.tiles.size * (100 + spare_percent(number))).ceil_div(500) * 5,
      gongs: sketch.gongs.sorted_by(gong => gong.beat),
      rocks: sketch.scatter_rocks(edit rng),
    }

    solution = sketch.set_up_in(desert) else continue
    timings = score.timings(solution, wave.topple(solution.tiles))
    if timings.all(timing => timing.verdict() == :perfect) { return Puzzle { desert, solution } }
  }
}

type Sketch { layout: Layout, gongs: List<Gong> = [] }

fn sketch_lines(edit rng: Rng, count: Int) -> Sketch? {
  bare = Desert {
    dunes: random_dunes(edit rng),
    start: Spot { x: rng.between(90, 150), y: rng.between(200, 440) },
    start_heading: rng.between(-25, 25),
    tile_count: 1000,
  }

  var sketch = Sketch { layout: Layout(bare) }

  // The longest line goes first, so that the others have somewhere to fork from.
  beats = rng.sample(beat_choices, count).sorted()
  for beat in reverse beats {
    if not sketch.add_line(edit rng, beat) { return none }
  }

  sketch
}

// Tries many lines, and keeps the first that suits. It returns false if none does.
fn Sketch.add_line(edit self, edit rng: Rng, beat: Int) -> Bool {
  fates = wave.topple(@layout.tiles).fates
  for _ in 0..150 {
    from = rng.below(fates.size)
    time = beat * pace.beat - score.strike_delay - (fates[from].fall_time() else continue)
    if time < 2 * pace.beat { continue }
    (path, spot) = @wander(edit rng, from, time) else continue
    gong = Gong { spot, beat }
    if not @suits(path, gong) { continue }
    @gongs.push(gong)
    return @stand_along(from, path)
  }

  false
}

// A winding line that takes about this long to fall, and the spot for its gong. There's none if it
// strays near the edge.
fn Sketch.wander(self, edit rng: Rng, from: Int, time: Millis) -> (List<Spot>, Spot)? {
  (sway, phase) = (4.0 + 9.0 * rng.float(), math.tau * rng.float())
  fork_turn = if @layout.is_end(from) { 0 } else if rng.chance(0.5) { 35 } else { -35 }
  var here = @layout.tiles[from].spot, heading = @layout.tiles[from].heading
  var path = List<Spot>(), time_left = time
  while time_left > score.perfect_margin {
    meander = rounded(sway * (phase + 0.2 * F64(path.size)).sin())
    heading += if path.size < 2 { fork_turn } else { turn_from_edge(here, heading) else meander }
    next = here.moved(heading, pace.spacing)
    if not is_inside(next, border) { return none }
    time_left -= @layout.desert.delay(here, next)
    path.push(next)
    here = next
  }

  (path, here.moved(heading, 38))
}

// If the edge is coming up, this is a turn toward the middle.
fn turn_from_edge(here: Spot, heading: Heading) -> Int? {
  if is_inside(here.moved(heading, 70), border) { return none }
  turn(heading, here.heading_to(Spot { x: width / 2, y: height / 2 })).clamp(-16, 16)
}

// A gong should be far from the start, but not so far that a straight line would do. Its line needs
// room, once it has left its fork.
fn Sketch.suits(self, path: [Spot], gong: Gong) -> Bool {
  straight_time = pace.delay(rounded(@layout.desert.start.distance_to(gong.spot)), 0)
  least_percent = if @gongs.is_empty() { 52 } else { 38 }
  least_percent <= 100 * straight_time / (gong.beat * pace.beat) <= 78
    and @is_roomy_at(gong.spot, from_tiles: 65, from_gongs: 150)
    and path[3..].all(spot => @is_roomy_at(spot, from_tiles: 34, from_gongs: 70))
}

fn Sketch.is_roomy_at(self, spot: Spot, from_tiles: Int = 0, from_gongs: Int = 0) -> Bool {
  is_inside(spot, border)
    and not @gongs.any(gong => spot.is_within(from_gongs, gong.spot))
    and not @layout.tiles.any(tile => spot.is_within(from_tiles, tile.spot))
}

fn Sketch.stand_along(edit self, from: Int, path: [Spot]) -> Bool {
  for index, spot in path {
    if not @layout.stand(if index == 0 { from } else { @layout.newest() }, spot) { return false }
  }

  true
}

fn Sketch.scatter_rocks(self, edit rng: Rng) -> List<Rock> {
  var rocks = List<Rock>()
  for _ in 0..60 {
    if rocks.size == @gongs.size + 2 { break }
    spot = Spot { x: rng.below(width), y: rng.below(height) }
    radius = rng.between(18, 38)
    if spot.is_within(130, @layout.desert.start) { continue }
    if rocks.any(rock => spot.is_within(150, rock.spot)) { continue }
    if @is_roomy_at(spot, from_tiles: radius + 30, from_gongs: radius + 75) {
      rocks.push(Rock { spot, radius })
    }
  }

  rocks
}

fn Sketch.set_up_in(self, finished: Desert) -> Layout? {
  var solution = Layout(finished)
  for tile in @layout.tiles {
    if tile.pusher is some(pusher) and not solution.stand(pusher, tile.spot) { return none }
  }

  solution
}

// Smooth curves over the sand, for the tiles of a pulled stretch to stand along.
import vectors { Vec2, vec2 }

import ./spot { Heading, Spot, rounded, turn }

// A curve is worked out as this many straight pieces.
const pieces = 48

// An end that faces further than this from the other swings out no wider.
const widest_swing = 110

// A spot, and the direction in which a curve passes it.
pub data Pose { spot: Spot, heading: Heading }

pub type Curve { points: List<Vec2<F64>> }

// A cubic curve that's close to an arc of a circle, where one would do. With more `slack`, it holds
// the headings of its ends for longer.
pub fn Curve.new(from: Pose, to: Pose, slack: F64 = 1.0) -> Curve {
  (start, end) = (point_at(from.spot), point_at(to.spot))
  chord = from.spot.heading_to(to.spot)
  span = slack * from.spot.distance_to(to.spot)
  lead = start + handle(from.heading, chord) * span
  trail = end - handle(to.heading, chord) * span
  points = List.filled_by(pieces + 1, piece => {
    done = F64(piece) / F64(pieces)
    middle = lead.mix(trail, done)
    start.mix(lead, done).mix(middle, done).mix(middle.mix(trail.mix(end, done), done), done)
  })

  Curve { points }
}

// From one end of a curve to its control point, for a chord of length 1.
fn handle(heading: Heading, chord: Heading) -> Vec2<F64> {
  swing = F64(min(turn(chord, heading).abs(), widest_swing)).to_radians()
  angle = F64(heading).to_radians()
  vec2(angle.cos(), angle.sin()) * (2.0 / (3.0 * (1.0 + swing.cos())))
}

fn point_at(spot: Spot) -> Vec2<F64> { vec2(F64(spot.x), F64(spot.y)) }

pub fn Curve.length(self) -> F64 {
  var length = 0.0
  for index in 1..@points.size { length += (@points[index] - @points[index - 1]).length() }
  length
}

// The spots that cut the curve into equal gaps, with both of its ends.
pub fn Curve.spots(self, gaps: Int) -> List<Spot> {
  @divided(gaps).map(point => Spot { x: rounded(point.x), y: rounded(point.y) })
}

fn Curve.divided(self, gaps: Int) -> List<Vec2<F64>> {
  require gaps >= 1

  gap = @length() / F64(gaps)
  var cuts: List<Vec2<F64>> = [@points[0]], to_next_cut = gap
  for index in 1..@points.size {
    piece = @points[index] - @points[index - 1]
    while to_next_cut <= piece.length() and cuts.size < gaps {
      cuts.push(@points[index - 1] + piece.normalize_or_zero() * to_next_cut)
      to_next_cut += gap
    }

    to_next_cut -= piece.length()
  }

  cuts + [@points[@points.size - 1]]
}

// Makes this curve wander as a row of tiles does about `plain`, which has the same ends as the row.
// `share` is how much of that wandering to take, from 0 to 1.
pub fn Curve.wander_like(edit self, row: [Spot], plain: Curve, share: F64) {
  gaps = row.size - 1
  (drawn, even) = (Curve { points: row.map(point_at) }.divided(gaps), plain.divided(gaps))
  offsets = without_jitter(List.filled_by(row.size, index => drawn[index] - even[index]))
  @points = @divided(pieces)
  for piece in 0..pieces {
    (index, part) = (piece * gaps / pieces, F64(piece * gaps % pieces) / F64(pieces))
    @points[piece] += offsets[index].mix(offsets[index + 1], part) * share
  }
}

// Rounding tiles to whole spots leaves a zigzag, which would build up from one pull to the next.
// This takes that out, and hardly touches a wave that's several tiles long.
fn without_jitter(offsets: [Vec2<F64>]) -> List<Vec2<F64>> {
  var smooth: List<Vec2<F64>> = offsets
  for index, zigzag in kinks(kinks(offsets)) { smooth[index] -= zigzag }
  smooth
}

// Half of how far each point is from the middle of its neighbors. The two ends have no kink.
fn kinks(points: [Vec2<F64>]) -> List<Vec2<F64>> {
  var found = List.filled(points.size, vec2(0.0, 0.0))
  for index in 1..points.size - 1 {
    found[index] = (points[index] - points[index - 1].mix(points[index + 1], 0.5)) * 0.5
  }

  found
}

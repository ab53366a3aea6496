expect tilt_after(-5) == 0.0 and tilt_after(85) == 32.0 and tilt_after(9000) == 80.0

test "a tile falls the way that it's heading" {
  top = Corner { up: length, back: 0.0, right: 0.0 }
  (heading, landing) = each((0, (26.0, 0.0)), (90, (0.0, 26.0)), (180, (-26.0, 0.0)))
  expect Solid { heading, tilt: 90.0 }.project(top, viewpoint) == landing
}

test "a tile that faces the eye shows its front, and then its back once it has fallen" {
  expect Solid { heading: 90, tilt: 0.0 }.nearest_corner().back == 0.0
  expect Solid { heading: 90, tilt: 80.0 }.nearest_corner().back == thickness
}

// How much of its line the picture of a tile covers.
fn covered(solid: Solid) -> F64 {
  angle = F64(solid.heading).to_radians()
  reaches = [(0.0, 0.0), (0.0, thickness), (length, 0.0), (length, thickness)]
    .map(((up, back)) => solid.project(Corner { up, back, right: 0.0 }, solid.eye()))
    .map(((x, y)) => x * angle.cos() + y * angle.sin())
  (reaches.max() else 0.0) - (reaches.min() else 0.0)
}

// Tiles are 18 apart.
test "in every direction, standing tiles point up and have sand between them, unlike fallen ones" {
  for heading in 0..360 {
    standing = Solid { heading, tilt: 0.0 }
    expect -standing.eye().y > 2.0 * standing.eye().x.abs()
    expect covered(standing) <= 12.0 and covered(Solid { heading, tilt: resting_degrees }) > 18.0
  }
}

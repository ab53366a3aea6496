expect tilt_after(-5) == 0.0 and tilt_after(85) == 32.0 and tilt_after(9000) == 80.0

test "a tile falls the way that it's heading" {
  top = Corner { up: length, back: 0.0, right: 0.0 }
  (heading, landing) = each((0, (26.0, 0.0)), (90, (0.0, 26.0)), (180, (-26.0, 0.0)))
  expect Solid { heading, tilt: 90.0 }.project(top, eye) == landing
}

test "a tile that faces the eye shows its front, and then its back once it has fallen" {
  expect Solid { heading: 90, tilt: 0.0 }.nearest_corner().back == 0.0
  expect Solid { heading: 90, tilt: 80.0 }.nearest_corner().back == thickness
}

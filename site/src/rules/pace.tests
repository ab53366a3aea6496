expect 8 * delay(spacing, 0) == beat
expect delay(24, 0) == 100

test "a climb costs more than the same descent gives back" {
  expect delay(spacing, 60) == 135
  expect delay(spacing, -60) == 55
}

test "no slope more than doubles the speed" { expect delay(spacing, -900) == 38 }

test "a bend is sharp beyond 40 degrees, to either side" {
  expect not is_sharp(0, 40) and not is_sharp(0, -40) and not is_sharp(170, -170)
  expect is_sharp(0, 41) and is_sharp(0, -41) and is_sharp(0, 180)
}

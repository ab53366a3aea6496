fn peaks_at(xs: [F64]) -> Grid {
  Grid(60, 20, 10, (x, y) => if xs.has(x) and y == 10.0 { 1.0 } else { 0.0 })
}

test "a peak's outline passes where the slope reaches the level" {
  expect peaks_at([10.0]).outline(0.75) == "M 7.5,10 10,7.5 12.5,10 10,12.5 Z"
}

test "each peak has its own outline, and nothing has one below the level" {
  expect peaks_at([10.0, 40.0]).outline(0.5).bytes.count(byte => byte == 'M') == 2
  expect peaks_at([10.0]).outline(1.0) == ""
}

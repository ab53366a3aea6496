import ./samples { at }

fn eastward(from: Spot, to: Spot) -> Curve {
  Curve(Pose { spot: from, heading: 0 }, Pose { spot: to, heading: 0 })
}

test "a straight curve is cut into equal gaps" {
  expect eastward(at(0, 0), at(54, 0)).spots(3) == [at(0, 0), at(18, 0), at(36, 0), at(54, 0)]
}

test "a quarter turn is an arc of a circle, and more slack makes it longer" {
  (from, to) = (Pose { spot: at(0, -100), heading: 0 }, Pose { spot: at(100, 0), heading: 90 })
  expect Curve(from, to).spots(3) == [at(0, -100), at(50, -87), at(87, -50), at(100, 0)]
  expect rounded(Curve(from, to).length()) == 157
  expect Curve(from, to, slack: 1.5).length() > 165.0
}

test "a curve that goes nowhere can still be cut" {
  expect eastward(at(5, 5), at(5, 5)).spots(2) == [at(5, 5), at(5, 5), at(5, 5)]
}

test "a curve takes on a share of a row's wave, but not its zigzag" {
  (ys, share, expected) = each(
    ([0, 4, 8, 10, 8, 4, 0], 1.0, [0, 4, 8, 10, 8, 4, 0]),
    ([0, 4, 8, 10, 8, 4, 0], 0.5, [0, 2, 4, 5, 4, 2, 0]),
    ([0, 1, -1, 1, -1, 1, 0], 1.0, [0, 0, 0, 0, 0, 0, 0]),
  )
  row = List.filled_by(7, index => at(18 * index, ys[index]))
  var moved = eastward(at(0, 50), at(108, 50))
  moved.wander_like(row, eastward(row[0], row[6]), share)
  expect moved.spots(6).map(spot => spot.y - 50) == expected
}

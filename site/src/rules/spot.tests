const origin = Spot { x: 0, y: 0 }

fn gap(x1: Int, y1: Int, x2: Int, y2: Int) -> Gap {
  Gap { from: Spot { x: x1, y: y1 }, to: Spot { x: x2, y: y2 } }
}

expect origin.distance_to(Spot { x: 3, y: -4 }) == 5.0
expect origin.is_within(5, Spot { x: 3, y: 4 }) and not origin.is_within(5, Spot { x: 4, y: 4 })
expect origin.heading_to(Spot { x: 0, y: 9 }) == 90
expect origin.moved(-30, 20) == Spot { x: 17, y: -10 }
expect turn(170, -170) == 20 and turn(-170, 170) == -20

test "gaps cross only where they pass over each other" {
  expect gap(0, 0, 18, 0).crosses(gap(9, -9, 9, 9))
  expect not gap(0, 0, 18, 0).crosses(gap(9, 1, 9, 19))
  expect not gap(0, 0, 18, 0).crosses(gap(20, -9, 20, 9))
}

test "the gaps at a fork or a bend don't cross" {
  side = each(-10, 10)
  expect not gap(0, 0, 18, 0).crosses(gap(0, 0, 15, side))
  expect not gap(0, 0, 18, 0).crosses(gap(18, 0, 33, side))
}

test "a line through the middle of a tile crosses just one of its gaps" {
  through = each(gap(18, -11, 18, 11), gap(18, 11, 18, -11))
  expect through.crosses(gap(0, 0, 18, 0)) != through.crosses(gap(18, 0, 36, 0))
}

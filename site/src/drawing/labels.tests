import ../rules/samples { at }

fn label(x: Int, y: Int) -> Patch { Patch { middle: at(x, y), half_width: 100, half_height: 12 } }

fn square(x: Int, y: Int) -> Patch { Patch { middle: at(x, y), half_width: 30, half_height: 30 } }

test "a label goes above, unless something is there or the picture ends" {
  expect arrange([label(500, 300)], [], 1000, 640) == [at(500, 244)]
  expect arrange([label(500, 300)], [square(500, 240)], 1000, 640) == [at(500, 356)]
  expect arrange([label(30, 30)], [square(30, 30), square(30, 90)], 1000, 640) == [at(174, 30)]
}

test "labels keep clear of each other" {
  expect arrange([label(500, 300), label(650, 300)], [], 1000, 640) == [at(500, 244), at(650, 356)]
}

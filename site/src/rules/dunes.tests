import ./samples { at }

test "a dune has a long, gentle climb and a short, steep drop" {
  dunes = Dunes { height: 50.0 }
  rises = List.filled_by(78, step => dunes.rise(at(10 * step, 0), at(10 * step + 10, 0)))
  expect rises.count(rise => rise > 0) > rises.count(rise => rise < 0)
  expect rises.any(rise => rise < -50) and not rises.any(rise => rise > 50)
}

test "the sand stays between the floor and the dunes' height" (seed: Int, x: u16, y: u16) {
  var rng = random.new(seed)
  dunes = random_dunes(edit rng)
  expect 0.0 <= dunes.height_at(F64(x), F64(y)) <= dunes.height
}

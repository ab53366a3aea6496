import ./samples { at, level_desert }

const sample = level_desert(gongs: [Gong { spot: at(500, 300), beat: 3 }], rocks: [
  Rock { spot: at(300, 100), radius: 30 },
])

test "tiles keep clear of the edges, the rocks and the gongs" {
  expect sample.has_sand_at(at(16, 16)) and sample.has_sand_at(at(984, 624))
  expect not sample.has_sand_at(each(at(15, 99), at(99, 15), at(985, 99), at(99, 625)))
  expect sample.has_sand_at(at(336, 100)) and not sample.has_sand_at(at(335, 100))
  expect sample.has_sand_at(at(472, 300)) and not sample.has_sand_at(at(473, 300))
}

test "a tile strikes a gong only if it's near enough, and falls toward it" {
  expect sample.gong_struck_from(at(454, 300), 0) == 0
  expect sample.gong_struck_from(at(453, 300), 0) is none
  expect sample.gong_struck_from(at(460, 300), 90) is none
}

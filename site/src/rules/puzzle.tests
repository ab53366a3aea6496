test "every desert can be solved perfectly, with the tiles in its box" {
  set_time_limit(300s)
  for number in 1..=last_number {
    Puzzle { desert, solution } = generate(number)
    expect solution.desert == desert and solution.boxed >= 3
    expect desert.gongs.size >= 3
    expect Set.of(desert.gongs.map(gong => gong.beat)).size == desert.gongs.size
    expect score.stars(score.timings(solution, wave.topple(solution.tiles))) == 3
  }
}

test "later deserts have more gongs" {
  expect [1, 3, 4, 7, 8].map(number => generate(number).desert.gongs.size) == [3, 3, 4, 4, 5]
}

// Saves and links hold only a desert's number, so changing what it gives would spoil them.
test "a number always gives the same desert" {
  first = generate(1).desert
  expect first.start == Spot { x: 94, y: 291 } and first.tile_count == 180
  expect first.gongs.map(gong => (gong.beat, gong.spot.x, gong.spot.y))
    == [(4, 521, 229), (6, 736, 183), (9, 919, 428)]
}

test "every desert can be solved perfectly, with the tiles in its box" {
  set_time_limit(300s)
  for number in 1..=last_number {
    Puzzle { desert, solution } = generate(number)
    expect solution.desert == desert and solution.boxed >= 3
    expect desert.gongs.size >= 3
    expect Set.of(desert.gongs.map(gong => gong.beat)).size == desert.gongs.size
    expect score.stars(score.timings(solution, wave.topple(solution.tiles))) == 3
  }
}

test "later deserts have more gongs" {
  expect [1, 3, 4, 7, 8].map(number => generate(number).desert.gongs.size) == [3, 3, 4, 4, 5]
}

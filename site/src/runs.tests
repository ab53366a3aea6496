// Links to the runs that the page tests open.
import ./rules/layout { Layout }
import ./rules/notation
import ./rules/puzzle { DesertNumber }
import ./rules/samples { at }

pub fn link_to(layout: Layout, number: DesertNumber = 1) -> Text {
  "/?desert={number}#{notation.write(layout)}"
}

// The first goes straight ahead, as the up arrow does, and the second doesn't.
pub const two_tiles = "/?desert=1#AAApHg"
pub const three_tiles = "/?desert=1#AAAqFQABKhU"

// A line to gong 4, with a sharp bend halfway.
pub const one_bend = "/?desert=1#"
  + "AAAqFQABKhUAAioVAAMqFQAEKhUABSoVAAYqFQAHKhUACCoVAAkqFQAKKiIACyoKAAwqFQANKhYADioWAA8qFQAQ"
  + "KhYAESoVABIqFgATKhYAFCoVABUqFg"

// Two sharp bends, with a fork between them.
pub const two_bends =
  "/?desert=1#AAAqGAABKhgAAioYAAMqGAAEISgABSEoAAYhKAAHISgACCoYAAkqGAAKKhgABhgqAAwYKgANGCo"

pub const three_stalls = "/?desert=1#"
  + "AAAqGAABKhgAAioYAAMqGAAEKhgABSoYAAYqGAAHKhgACCEoAAkhKAADHgcACx4HAAweBwADHikADh4pAA8eKQAQ"
  + "Hik"

// The first desert's solution, as an earlier version wrote it.
pub const solution_link = "/?desert=1#"
  + "AAApHgABKR4AAiggAAMmIwAEJSUABSQmAAYjJwAHIicACCInAAkiJwAKIycACyQmAAwlJAANJyIADiggAA8pHQAQ"
  + "KhoAESoWABIpFAATKREAFCgPABUnDgAWJg0AFyYMABgmDAAZJg0AGicOABsoDwAcKREAHSkUAB4qFgAfKhoAICkd"
  + "ACEoIAAiJyIAIyUkACQkJgAlIycAJiInACciJwAoIicAKSMnACokJgArJSUALCYjAC0oIAAuKR4ALyobADAqGAAx"
  + "KhUAMikSADMoEAA0Jw4ANSYNADYmDAA3IgkAOB0HAAQqGQA6Jw4AOycOADwnDgA9Jg0APiYMAD8lCwBAJAoAQSMK"
  + "AEIiCQBDIQgARCAIAEUfBwBGHgcARx4HAEgeBwBJIgkASiYMAEsoEQBMKhUATSoWAE4qGABPKhkAUCoaAFEqGwBS"
  + "KR0AUykeAFQpHwBVKCAAViggAFcoIABYKCAAWSggAFooIABbKCAAXCkfAF0pHgBeKR0ACCkeAGApFABhKBAAYicO"
  + "AGMlCwBkIwoAZSIJAGYgCABnIAgAaCAIAGkgCABqIgkAayMKAGwlDABtJw4AbigRAG8qFABwKhcAcSobAHIpHgBz"
  + "KCA"

expect solution_link == link_to(puzzle.generate(1).solution)

// The solution, with one tile moved aside to make a sharp bend on the way to gong 4.
pub fn bent_solution() -> Text {
  solution = puzzle.generate(1).solution
  var bent = Layout(solution.desert)
  for tile in solution.tiles {
    spot = if tile.spot == at(303, 321) { at(297, 316) } else { tile.spot }
    expect bent.stand(tile.pusher else continue, spot)
  }

  link_to(bent)
}

// The solution, with a spur of three tiles that stalls.
pub fn spurred_solution() -> Text {
  var spurred = puzzle.generate(1).solution
  expect spurred.stand(samples.tile_at(spurred, at(548, 365)), at(550, 383))
  for spot in [at(552, 401), at(554, 419)] { expect spurred.stand(spurred.newest(), spot) }
  link_to(spurred)
}

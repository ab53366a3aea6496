// How fast a wave of falling tiles travels, and which bends it can take.
import ./spot { Heading, turn }

// A time since the push, or between two events, in milliseconds.
pub type Millis = Int

// The time that one tile takes to knock over the next.
pub type Delay = Int where it >= 1

// On level sand, with tiles at their usual spacing, eight of them fall to a beat.
pub const beat = 600
pub const spacing = 18
pub const level_delay = 75

// In degrees, from one tile to the next.
pub const sharpest_bend = 40

// `rise` is how much higher the next tile stands, in tenths of the unit of `distance`. A climb
// costs more than the same descent gives back, so going over a dune uses up time without using up
// tiles.
pub fn delay(distance: Int, rise: Int) -> Delay {
  level = max(distance * level_delay / spacing, 1)
  if rise >= 0 { level + rise } else { max(level + rise / 3, (level + 1) / 2) }
}

pub proof fn uphill_is_slower(distance: Int, rise: Int, greater_rise: Int) {
  require rise < greater_rise
  claim delay(distance, rise) <= delay(distance, greater_rise)
  claim if greater_rise > 0 { delay(distance, rise) < delay(distance, greater_rise) }
}

pub proof fn a_descent_gives_back_a_third_at_most(distance: Int, rise: Int, drop: Int) {
  require rise >= 0 and drop == -rise

  spec level = delay(distance, 0)
  claim 3 * (level - delay(distance, drop)) <= delay(distance, rise) - level
}

pub fn is_sharp(from: Heading, to: Heading) -> Bool { turn(from, to).abs() > sharpest_bend }

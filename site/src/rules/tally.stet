// Where every tile is at one moment of a run.
import ./layout { Layout }
import ./pace { Millis }
import ./wave { Fate, Run }

pub data Tally { standing: Int, fallen: Int, boxed: Int }

pub fn has_fallen(fate: Fate, now: Millis) -> Bool { fate is :falls(time) and time <= now }

pub fn count(layout: Layout, run: Run, now: Millis) -> Tally {
  require run.fates.size == layout.tiles.size
  claim result.standing + result.fallen + result.boxed == layout.desert.tile_count
  claim result.standing >= 0 and result.fallen >= 0 and result.boxed >= 0
  claim result.boxed == layout.boxed
  claim result.fallen == run.fates.count(fate => fate is :falls(time) and time <= now)

  Tally {
    standing: run.fates.count(fate => not has_fallen(fate, now)),
    fallen: run.fates.count(fate => has_fallen(fate, now)),
    boxed: layout.boxed,
  }
}

pub proof fn a_fallen_tile_stays_down(fate: Fate, now: Millis, later: Millis) {
  require has_fallen(fate, now) and now <= later
  claim has_fallen(fate, later)
}

// Carries a run on from the tiles that sharp bends have left standing.
import ./pace { Millis }
import ./score
import ./tile { Tile, are_linked, indexes, is_after_sharp_bend }
import ./wave { Run, topple }

// One push, and then this many flicks, or as many as there are tiles for.
pub fn play(tiles: [Tile], flicks: Int) -> Run {
  proved require are_linked(tiles)

  var run = topple(tiles)
  for _ in 0..flicks { flick(tiles, edit run) }
  run
}

fn flick(tiles: [Tile], edit run: Run) {
  stalled = next_stalled(tiles, run) else return
  end = score.duration(run)
  run.fates[stalled] = :falls(end)
  run.falls.push(stalled)
  run.flicks.push(end)
  run.carry_on(tiles)
}

// The tile that a flick would topple.
pub fn next_stalled(tiles: [Tile], run: Run) -> Int? {
  stalls = indexes(tiles).filter_map(index => stall_at(tiles, run, index))
  stalls.min_by(stall => (stall.since, tiles[stall.tile].line))?.tile
}

// A stalled tile, and when the one before it fell.
data Stall { tile: Int, since: Millis }

fn stall_at(tiles: [Tile], run: Run, index: Int) -> Stall? {
  if run.fates[index] != :unreached or not is_after_sharp_bend(tiles, index) { return none }
  Stall { tile: index, since: try run.fates[try tiles[index].pusher].fall_time() }
}

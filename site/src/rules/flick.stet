// Carries a run on from the tiles that sharp bends have left standing.
import ./layout { Layout }
import ./pace { Millis }
import ./score { Timing }
import ./tile { Tile, are_linked, indexes, is_after_sharp_bend }
import ./wave { Fate, Run, has_stopped, is_lawful, topple }

// One push, and then this many flicks, or as many as there are stalled tiles for.
pub fn play(tiles: [Tile], flicks: Int) -> Run {
  proved require are_linked(tiles)
  claim terminates
  claim result.fates.size == tiles.size
  claim is_lawful(tiles, result) and has_stopped(tiles, result.fates)
  claim carries_on_from(topple(tiles), result)
  claim if flicks == 0 { result == topple(tiles) }
  claim result.flicks.size <= max(flicks, 0) and only_flicks_pass_sharp_bends(tiles, result)

  var run = topple(tiles)
  for done in 0..flicks {
    // Each flick finds the run at rest, and leaves it so.
    invariant is_lawful(tiles, run) and has_stopped(tiles, run.fates)
    invariant carries_on_from(topple(tiles), run)
    invariant if run.flicks.first() is some(first) { run.fates.has(:falls(first)) }
    invariant if done == 0 { run == topple(tiles) }
    invariant run.flicks.size <= done and only_flicks_pass_sharp_bends(tiles, run)

    flick(tiles, edit run)
  }

  run
}

fn flick(tiles: [Tile], edit run: Run) {
  proved require are_linked(tiles) and is_lawful(tiles, run) and has_stopped(tiles, run.fates)
  spec before = old run
  claim terminates
  claim is_lawful(tiles, run) and has_stopped(tiles, run.fates)
  claim adds_only_from(before.fates, run.fates, score.duration(before))

  // One stalled tile falls, at the moment when the run ended, and no other beyond a sharp bend.
  claim match next_stalled(tiles, before) {
    some(stalled) => run.fates[stalled] == :falls(score.duration(before))
      and run.flicks == before.flicks + [score.duration(before)]
      and (every index in 0..tiles.size {
        if index != stalled and is_after_sharp_bend(tiles, index) {
          run.fates[index] == before.fates[index]
        }
      })
    none => run == before
  }

  stalled = next_stalled(tiles, run) else return
  end = score.duration(run)
  run.fates[stalled] = :falls(end)
  run.falls.push(stalled)
  run.flicks.push(end)
  run.carry_on(tiles)
}

// The tile that a flick would topple.
pub fn next_stalled(tiles: [Tile], run: Run) -> Int? {
  require run.fates.size == tiles.size
  claim if result is some(chosen) {
    0 <= chosen < tiles.size and stalled_since(tiles, run.fates, chosen) is not none
  }

  // No stalled tile is passed over for one that stalled later, or as soon on a newer line.
  claim every index, tile in tiles {
    if stalled_since(tiles, run.fates, index) is some(time) {
      result is some(chosen)
        and stalled_since(tiles, run.fates, chosen) is some(first)
        and (first < time or (first == time and tiles[chosen].line <= tile.line))
    }
  }

  stalls = indexes(tiles).filter_map(index => {
    some(Stall { tile: index, since: try stalled_since(tiles, run.fates, index) })
  })

  stalls.min_by(stall => (stall.since, tiles[stall.tile].line))?.tile
}

data Stall { tile: Int, since: Millis }

// If a tile is stalled, this is when the one before it fell.
fn stalled_since(tiles: [Tile], fates: [Fate], index: Int) -> Millis? {
  if fates[index] != :unreached or not is_after_sharp_bend(tiles, index) { return none }
  fates[try tiles[index].pusher].fall_time()
}

// Every fate that was settled stays as it was, and no other is settled before `start`.
spec fn adds_only_from(before: [Fate], after: [Fate], start: Millis) -> Bool {
  every index, fate in before {
    after[index] == fate
      or (fate == :unreached and after[index].arrival() is some(time) and time >= start)
  }
}

// The flicks, if there are any, begin only once the push's run has ended, and change nothing before
// that.
spec fn carries_on_from(push: Run, run: Run) -> Bool {
  first = run.flicks.first() else return run == push
  (every fate in push.fates {
    if fate is :falls(time) { time + pace.beat <= first }
  }) and adds_only_from(push.fates, run.fates, first)
}

spec fn only_flicks_pass_sharp_bends(tiles: [Tile], run: Run) -> Bool {
  every index, fate in run.fates {
    if is_after_sharp_bend(tiles, index) and fate != :unreached {
      fate is :falls(time) and run.flicks.has(time)
    }
  }
}

pub proof fn a_run_has_the_stars_of_its_push(
  layout: Layout,
  flicks: Int,
  pushed: List<Timing>,
  flicked: List<Timing>,
) {
  require pushed == score.timings(layout, topple(layout.tiles))
  require flicked == score.timings(layout, play(layout.tiles, flicks))

  // A gong that the push rang keeps its timing, and any other is silent or flicked.
  claim every gong, timing in pushed {
    if timing.rings_at is not none { flicked[gong] == timing }
  }

  claim every gong, timing in pushed {
    if timing.rings_at is none {
      flicked[gong].is_flicked == (flicked[gong].rings_at is not none)
    }
  }

  claim score.stars(flicked) == score.stars(pushed)
}

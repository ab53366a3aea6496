import ./wave { Choice, Fate, tile, tiles_from }

test "a flick topples a stalled tile a beat after the last fall, and its forks follow" {
  tiles = [
    tile(none),
    tile(0),
    tile(1, heading: 41),
    tile(2, heading: 41),
    tile(2, delay: 90, line: 1, heading: 60),
    tile(3, heading: 0),
  ]
  expect play(tiles, 0) == topple(tiles) and next_stalled(tiles, topple(tiles)) == 2
  once = play(tiles, 1)
  expect once.fates == [:falls(0), :falls(75), :falls(675), :falls(750), :falls(765), :unreached]
  twice = play(tiles, 2)
  expect twice.fates[5] == :falls(1365) and twice.flicks == [675, 1365]
  expect next_stalled(tiles, twice) is none and play(tiles, 3) == twice
}

test "the earliest stall is flicked first, and then the older line, whichever was set up first" {
  tiles = [
    tile(none),
    tile(0),
    tile(1, heading: 90),
    tile(0, line: 2, heading: 90),
    tile(0, line: 1, heading: -90),
  ]
  expect play(tiles, 3).falls == [0, 1, 4, 3, 2]
}

test "a tile that's stopped at a crossing isn't stalled, and nor is a sharp bend beyond it" {
  tiles = [tile(none), tile(0, rival: 2), tile(0, line: 1, rival: 1), tile(2, line: 1, heading: 90)]
  expect next_stalled(tiles, topple(tiles)) is none
}

test "a flicked wave stops at a crossing that the push went through, even on the older line" {
  tiles = [
    tile(none),
    tile(0, heading: 90),
    tile(1, heading: 90, rival: 3),
    tile(0, line: 1, rival: 2),
  ]
  expect play(tiles, 1).fates == [:falls(0), :falls(675), :blocked(750), :falls(75)]
}

test "a stalled tile falls though a wave has crossed just before it" {
  tiles = [tile(none), tile(0, heading: 90, rival: 2), tile(0, line: 1, rival: 1)]
  expect play(tiles, 1).fates == [:falls(0), :falls(675), :falls(75)]
}

test "a flick leaves a crossing in its own bend open" {
  tiles = [
    tile(none),
    tile(0, heading: 90, rival: 3),
    tile(1, heading: 90),
    tile(2, heading: 90, rival: 1),
  ]
  expect play(tiles, 1).fates == [:falls(0), :falls(600), :falls(675), :falls(750)]
}

// A slow model, which watches every tile for each millisecond in turn. No delay is over 3, so it
// skips the rest of the beat that ends a run.
fn watch_flicks(tiles: [Tile], flicks: Int) -> List<Fate> {
  var fates = List.filled(tiles.size, Fate.unreached), crossed = Set<Int>()
  var stalled = List<Int>(), toppled = 0, now = 0
  oldest_first = List.filled_by(tiles.size, i => i).sorted_by(i => tiles[i].line)
  for _ in 0..=flicks {
    fates[toppled] = :falls(now)
    var last_fall = now
    while now <= last_fall + 3 {
      for i in oldest_first {
        pusher = tiles[i].pusher else continue
        if (tiles[i].heading - tiles[pusher].heading).abs() > 40 { continue }
        if fates[pusher] != :falls(now - tiles[i].delay) { continue }
        if tiles[i].rival is some(rival) and crossed.has(rival) {
          fates[i] = :blocked(now)
        } else {
          fates[i] = :falls(now)
          crossed.add(i)
          last_fall = now
        }
      }

      for i in oldest_first {
        pusher = tiles[i].pusher else continue
        is_sharp = (tiles[i].heading - tiles[pusher].heading).abs() > 40
        if is_sharp and fates[pusher] == :falls(now) { stalled.push(i) }
      }

      now += 1
    }

    if stalled.is_empty() { break }
    toppled = stalled.remove(0)
    now = last_fall + 600
  }

  fates
}

test "a flicked run matches the slow model" (choices: List<Choice>, flicks: u8) {
  // Doubling the headings makes about a third of the bends sharp.
  tiles = tiles_from(choices).map(it => Tile { ..it, heading: 2 * it.heading })
  count = Int(flicks) % tiles.size
  expect play(tiles, count).fates == watch_flicks(tiles, count)
}

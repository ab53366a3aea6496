import ./pace { Delay }
import ./spot { Spot }

// A wave goes only by how the tiles are linked, so these all stand on one spot.
pub fn tile(
  pusher: Int?,
  delay: Delay = 75,
  line: Int = 0,
  heading: Int = 0,
  rival: Int? = none,
) -> Tile {
  here = Spot { x: 0, y: 0 }
  Tile { spot: here, pushed_from: here, heading, line, pusher, delay, rival }
}

test "a wave runs down both sides of a fork" {
  run = topple([tile(none), tile(0), tile(1), tile(0, delay: 100, line: 1)])
  expect run.fates == [:falls(0), :falls(75), :falls(150), :falls(100)]
  expect run.falls == [0, 1, 3, 2]
}

test "a wave ends at a sharp bend" {
  run = topple([tile(none), tile(0, heading: 40), tile(1, heading: 81), tile(2, heading: 81)])
  expect run.fates == [:falls(0), :falls(75), :unreached, :unreached]
}

test "the earlier wave passes a crossing, even on the newer line" {
  run = topple([
    tile(none),
    tile(0, delay: 76, rival: 2),
    tile(0, line: 1, rival: 1),
    tile(1),
    tile(2, line: 1),
  ])
  expect run.fates == [:falls(0), :blocked(76), :falls(75), :unreached, :falls(150)]
}

test "a tie goes to the older line, whichever tile was set up first" {
  first = topple([tile(none), tile(0, rival: 2), tile(0, line: 1, rival: 1)])
  expect first.fates == [:falls(0), :falls(75), :blocked(75)]
  second = topple([tile(none), tile(0, line: 1, rival: 2), tile(0, rival: 1)])
  expect second.fates == [:falls(0), :blocked(75), :falls(75)]
}

test "a crossing stays open if the wave that would have been first never comes" {
  run = topple([
    tile(none),
    tile(0, heading: 90),
    tile(1, heading: 90, rival: 3),
    tile(0, delay: 500, line: 1, rival: 2),
  ])
  expect run.fates == [:falls(0), :unreached, :unreached, :falls(500)]
}

pub data Choice { pusher: u8, delay: u8, line: u8, heading: u8, rival: u8? }

// The delays are short, so that there are many ties.
pub fn tiles_from(choices: [Choice]) -> List<Tile> {
  var tiles: List<Tile> = [tile(none)]
  for choice in choices {
    index = tiles.size
    tiles.push(
      tile(
        Int(choice.pusher) % index,
        delay: 1 + Int(choice.delay) % 3,
        line: Int(choice.line) % 3,
        heading: Int(choice.heading) % 50,
      )
    )
    rival = Int(choice.rival else continue) % index
    if rival > 0 and tiles[rival].rival is none {
      tiles[rival].rival = index
      tiles[index].rival = rival
    }
  }

  tiles
}

// A slow model, which watches every tile for each millisecond in turn.
fn watch(tiles: [Tile]) -> List<Fate> {
  var fates = List.filled(tiles.size, Fate.unreached)
  fates[0] = :falls(0)
  oldest_first = List.filled_by(tiles.size, i => i).sorted_by(i => tiles[i].line)
  for now in 1..=3 * tiles.size {
    for i in oldest_first {
      pusher = tiles[i].pusher else continue
      if fates[pusher] != :falls(now - tiles[i].delay) { continue }
      if (tiles[i].heading - tiles[pusher].heading).abs() > 40 { continue }
      is_taken = tiles[i].rival is some(rival) and fates[rival] is :falls(_)
      fates[i] = if is_taken { :blocked(now) } else { :falls(now) }
    }
  }

  fates
}

test "a run matches the slow model" (choices: List<Choice>) {
  tiles = tiles_from(choices)
  expect topple(tiles).fates == watch(tiles)
}

import codec
import sha256

import ./samples { at, by_hand, draw }
import ./stroke { pick }

test "every desert can be solved perfectly, with the tiles in its box" {
  set_time_limit(300s)
  for number in 1..=last_number {
    Puzzle { desert, solution } = generate(number)
    expect solution.desert == desert and solution.boxed >= 3
    expect desert.gongs.size >= 3
    expect Set.of(desert.gongs.map(gong => gong.beat)).size == desert.gongs.size
    expect score.stars(score.timings(solution, wave.topple(solution.tiles))) == 3
  }
}

test "later deserts have more gongs" {
  expect [1, 3, 4, 7, 8].map(number => generate(number).desert.gongs.size) == [3, 3, 4, 4, 5]
}

// Saves and links hold only a desert's number, so changing what it gives would spoil them.
test "a number always gives the same desert" {
  first = generate(1).desert
  expect first.start == Spot { x: 94, y: 291 } and first.tile_count == 180
  expect first.gongs.map(gong => (gong.beat, gong.spot.x, gong.spot.y))
    == [(4, 521, 229), (6, 736, 183), (9, 919, 428)]
}

// All of a desert that a save or a link depends on. The climbs are there because the dunes' shape
// comes from a formula as well as from their fields.
fn describe(desert: Desert) -> Text {
  Desert { dunes: sand, start, start_heading, tile_count, gongs, rocks } = desert
  var numbers: List<Int> = [start.x, start.y, start_heading, tile_count, gongs.size, rocks.size]
  for gong in gongs { numbers.extend([gong.spot.x, gong.spot.y, gong.beat]) }
  for rock in rocks { numbers.extend([rock.spot.x, rock.spot.y, rock.radius]) }
  for x in 0..=1000 by 100 {
    for y in 0..=640 by 80 { numbers.push(sand.rise(start, at(x, y))) }
  }

  numbers.map(number => "{number}").join(" ")
}

fn fingerprint(first: DesertNumber, last: DesertNumber) -> Text {
  var hash = sha256.Sha256()
  for number in first..=last { hash.add("{describe(generate(number).desert)}\n") }
  codec.hex(hash.digest()[..8])
}

// If this fails, players' saves and links would be spoiled. Mend the code, and not the fingerprint.
test "all 999 deserts stay as they were first published" {
  set_time_limit(300s)
  (first, last, published) = each(
    (1, 1, "095d2652f20c9ce0"),
    (2, 3, "71450fbe5893ba5b"),
    (4, 7, "3406dc24598010f1"),
    (8, 99, "e5ca9c69722efa6a"),
    (100, 399, "2dd34cc92903d5dd"),
    (400, 699, "ee82c14f780bdb4e"),
    (700, 999, "010a6b6c88e0907b"),
  )
  expect fingerprint(first, last) == published
}

fn stars_for_tracing(number: DesertNumber) -> Int {
  Puzzle { desert, solution } = generate(number)
  var layout = Layout(desert)
  for line in 0..solution.line_count() {
    tiles = solution.tiles[1..].filter(tile => tile.line == line)
    gong = desert.gongs[tiles.last()?.gong else panic("a line ends at a gong")]
    from = pick(layout, tiles[0].pushed_from) else return 0
    draw(
      edit layout,
      from,
      by_hand([tiles[0].pushed_from] + tiles.map(tile => tile.spot) + [gong.spot]),
    )
  }

  score.stars(score.timings(layout, wave.topple(layout.tiles)))
}

test "a hand can trace a fork that leaves the inside of a curve" {
  expect stars_for_tracing(each(108, 423, 903)) >= 2
}

// A line trails the pointer and cuts its corners, so a traced solution can be a little off the
// beat.
test "a hand that traces the solution rings every gong, and nearly always on the beat" {
  set_time_limit(120s)
  stars = List.filled_by(100, index => stars_for_tracing(index + 1))
  expect not stars.has(0) and stars.count(earned => earned >= 2) >= 95
}

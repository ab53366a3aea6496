import random

import ./desert { Gong, Rock }
import ./flick
import ./samples { at, draw, level_desert }

const gongs: List<Gong> = [
  Gong { spot: at(300, 99), beat: 1 },
  Gong { spot: at(544, 300), beat: 4 },
]

test "on level sand, every eighth tile marks a beat" {
  var layout = Layout(level_desert())
  draw(edit layout, 0, [at(450, 300)])
  expect beat_marks(layout.tiles, wave.topple(layout.tiles))
    == [BeatMark { tile: 8, beat: 1 }, BeatMark { tile: 16, beat: 2 }]
}

test "the tiles that a flick topples mark no beats" {
  var layout = Layout(level_desert())
  draw(edit layout, 0, [at(300, 300), at(280, 500)])
  run = flick.play(layout.tiles, 1)
  expect run.falls.size == layout.tiles.size and run.flicks == [1350]
  expect beat_marks(layout.tiles, run) == [BeatMark { tile: 8, beat: 1 }]
}

test "each gong has a forecast, which comes true" {
  var layout = Layout(level_desert(gongs: gongs))
  draw(edit layout, 0, [at(300, 300)])
  third_beat = Timing { beat: 4, rings_at: 1800 }
  expect forecasts(layout, 10).size == 2 and forecasts(layout, 10)[1].timing == third_beat
  draw(edit layout, 10, [at(544, 300)])
  expect score.timings(layout, wave.topple(layout.tiles))[1] == third_beat
}

test "there's no forecast if a rock is in the way, or the tiles would run out" {
  desert = each(
    level_desert(gongs: gongs, rocks: [Rock { spot: at(380, 300), radius: 100 }]),
    level_desert(tile_count: 20, gongs: gongs),
  )
  expect forecast(Layout(desert), 0, 1) is none
}

test "there's no forecast from the middle of a line, or for a gong that another line has" {
  var layout = Layout(level_desert(gongs: gongs))
  draw(edit layout, 0, [at(544, 300)])
  expect forecasts(layout, 3).is_empty()
  draw(edit layout, 3, [at(240, 250)])
  expect forecast(layout, layout.newest(), 1) is not none
  expect forecasts(layout, layout.newest()).map(found => found.gong) == [at(300, 99)]
}

test "there's no forecast beyond a sharp bend" {
  var layout = Layout(level_desert(gongs: gongs))
  (spot, count) = each((at(115, 310), 2), (at(110, 315), 0))
  expect layout.stand(0, spot)
  expect forecasts(layout, 1).size == count
}

fn ring_times(layout: Layout) -> List<Int?> {
  score.timings(layout, wave.topple(layout.tiles)).map(timing => timing.rings_at)
}

test "in any tangle, a press anywhere on a silent gong does just what was forecast" (seed: Int) {
  near: List<Gong> = [Gong { spot: at(260, 220), beat: 2 }, Gong { spot: at(300, 380), beat: 3 }]
  var rng = random.new(seed), layout = Layout(level_desert(gongs: near))
  for _ in 0..5 {
    var drag = Stroke { tip: rng.below(layout.tiles.size) }
    for _ in 0..2 {
      drag.follow(edit layout, near[rng.below(2)].spot.moved(rng.below(360), rng.below(120)))
    }

    if not layout.is_loose_end(drag.tip) { continue }
    shown = forecasts(layout, drag.tip)
    for index, gong in near {
      if ring_times(layout)[index] is not none { continue }
      pointer = gong.spot.moved(rng.below(360), rng.below(22))
      var pressed = copy layout
      from = stroke.origin(layout, drag.tip, pointer) else panic("the press was ignored")
      draw(edit pressed, from, [pointer, pointer])
      expect pressed.tiles.size >= layout.tiles.size
      expect ring_times(pressed)[index]
        == shown.first_where(found => found.gong == gong.spot)?.timing.rings_at
    }
  }
}

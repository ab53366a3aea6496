import ./desert { Gong, Rock }
import ./samples { at, draw, level_desert }

const gongs: List<Gong> = [
  Gong { spot: at(300, 99), beat: 1 },
  Gong { spot: at(544, 300), beat: 4 },
]

test "on level sand, every eighth tile marks a beat" {
  var layout = Layout(level_desert())
  draw(edit layout, 0, [at(450, 300)])
  expect beat_marks(layout.tiles, wave.topple(layout.tiles))
    == [BeatMark { tile: 8, beat: 1 }, BeatMark { tile: 16, beat: 2 }]
}

test "each gong has a forecast, which comes true" {
  var layout = Layout(level_desert(gongs: gongs))
  draw(edit layout, 0, [at(300, 300)])
  third_beat = Timing { beat: 4, rings_at: 1800 }
  expect forecasts(layout, 10).size == 2 and forecasts(layout, 10)[1].timing == third_beat
  draw(edit layout, 10, [at(544, 300)])
  expect score.timings(layout, wave.topple(layout.tiles))[1] == third_beat
}

test "there's no forecast if a rock is in the way, or the tiles would run out" {
  desert = each(
    level_desert(gongs: gongs, rocks: [Rock { spot: at(380, 300), radius: 100 }]),
    level_desert(tile_count: 20, gongs: gongs),
  )
  expect forecast(Layout(desert), 0, 1) is none
}

test "there's no forecast from the middle of a line, or for a gong that another line has" {
  var layout = Layout(level_desert(gongs: gongs))
  draw(edit layout, 0, [at(544, 300)])
  expect forecasts(layout, 3).is_empty()
  draw(edit layout, 3, [at(240, 250)])
  expect forecast(layout, layout.newest(), 1) is not none
  expect forecasts(layout, layout.newest()).map(found => found.gong) == [at(300, 99)]
}

test "there's no forecast beyond a sharp bend" {
  var layout = Layout(level_desert(gongs: gongs))
  (spot, count) = each((at(115, 310), 2), (at(110, 315), 0))
  expect layout.stand(0, spot)
  expect forecasts(layout, 1).size == count
}

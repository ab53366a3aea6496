import ./desert { Gong }
import ./flick
import ./samples { at, draw, level_desert }

fn second_beat(rings_at: Millis?) -> Timing { Timing { beat: 2, rings_at } }

test "a tenth of a beat is perfect, and a quarter is on the beat" {
  times = [1049, 1050, 1139, 1140, 1260, 1261, 1350, 1351]
  expect times.map(time => second_beat(time).verdict())
    == [:early, :on_beat, :on_beat, :perfect, :perfect, :on_beat, :on_beat, :late]
}

test "a near miss never reads as a hit" {
  times = [1049, 1050, 1200, 1206, 1260, 1261]
  expect times.filter_map(time => second_beat(time).beat_rung())
    == ["1.74", "1.75", "2.00", "2.01", "2.10", "2.11"]
}

test "the worst gong sets the stars" {
  (worst, expected) = each(
    (second_beat(none), 0),
    (Timing { beat: 2, rings_at: 1200, is_flicked: true }, 0),
    (second_beat(9), 1),
    (second_beat(1300), 2),
    (second_beat(1200), 3),
  )
  expect stars([second_beat(1200), worst, second_beat(1200)]) == expected
}

test "sixteen level tiles ring a gong on the second beat, and a later line changes nothing" {
  gongs: List<Gong> = [Gong { spot: at(400, 300), beat: 2 }, Gong { spot: at(800, 99), beat: 5 }]
  var layout = Layout(level_desert(gongs: gongs))
  draw(edit layout, 0, [at(400, 300)])
  draw(edit layout, 2, [at(260, 340), at(320, 340), at(400, 300)])
  run = wave.topple(layout.tiles)
  expect layout.tiles.count(tile => tile.gong == 0) == 2 and run.falls.size == layout.tiles.size
  expect timings(layout, run) == [second_beat(1200), Timing { beat: 5, rings_at: none }]
}

// The line's first tile is turned 45 degrees, and the gong is straight on from it.
test "a gong that a flick rings is flicked, even on its beat, unless the push has rung it" {
  var layout = Layout(level_desert(gongs: [Gong { spot: at(230, 430), beat: 2 }]))
  for step in 1..=8 {
    expect layout.stand(step - 1, at(100 + 13 * step, 300 + 13 * step))
  }

  [flicked] = timings(layout, flick.play(layout.tiles, 1)) else panic("there's one gong")
  expect flicked.beat_rung() == "2.00" and flicked.verdict() == :flicked and stars([flicked]) == 0

  draw(edit layout, 0, [at(160, 300), at(205, 325), at(230, 370), at(230, 430)])
  pushed = timings(layout, wave.topple(layout.tiles))
  run = flick.play(layout.tiles, 1)
  expect stars(pushed) == 1 and run.fates[8] is :falls(_) and timings(layout, run) == pushed
}

test "a run lasts until a beat after its last fall" {
  run = Run {
    fates: [:falls(0), :falls(200), :falls(75), :blocked(900), :unreached],
    falls: [0, 2, 1],
  }

  expect duration(run) == 800
}

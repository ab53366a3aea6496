import ./samples { at, draw, level_desert }

test "tiles move from standing to fallen as the wave passes, and stay up beyond a sharp bend" {
  var layout = Layout(level_desert(tile_count: 30))
  draw(edit layout, 0, [at(300, 300), at(280, 380)])
  run = wave.topple(layout.tiles)
  expect count(layout, run, -1) == Tally { standing: 14, fallen: 0, boxed: 16 }
  expect count(layout, run, 149) == Tally { standing: 12, fallen: 2, boxed: 16 }
  expect count(layout, run, 150) == Tally { standing: 11, fallen: 3, boxed: 16 }
  expect count(layout, run, 9000) == Tally { standing: 3, fallen: 11, boxed: 16 }
}

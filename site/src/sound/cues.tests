test "each beat, fall and ring is heard once, and nothing else is" {
  run = Run { fates: [:falls(0), :falls(80), :blocked(90), :unreached], falls: [0, 1] }
  timings = [Timing { beat: 1, rings_at: none }, Timing { beat: 2, rings_at: 155 }]
  expect cues_for(run, timings).map(cue => (cue.time, cue.sound))
    == [(0, :drum), (0, :clack), (80, :clack), (155, :gong(1)), (600, :drum)]
}

test "a flick repeats no sound, and the drum keeps the push's time" {
  run = Run {
    fates: [:falls(0), :falls(600), :falls(1200), :falls(1280)],
    falls: [0, 1, 2, 3],
    flicks: [600, 1200],
  }

  timings = [Timing { beat: 1, rings_at: 75 }, Timing { beat: 2, rings_at: 1355, is_flicked: true }]
  expect cues_for(run, timings).map(cue => (cue.time, cue.sound))
    == [(1200, :drum), (1200, :clack), (1280, :clack), (1355, :gong(1)), (1800, :drum)]
}

test "each beat, fall and ring is heard once, and nothing else is" {
  run = Run { fates: [:falls(0), :falls(80), :blocked(90), :unreached], falls: [0, 1] }
  timings = [Timing { beat: 1, rings_at: none }, Timing { beat: 2, rings_at: 155 }]
  expect cues_for(run, timings).map(cue => (cue.time, cue.sound))
    == [(0, :drum), (0, :clack), (80, :clack), (155, :gong(1)), (600, :drum)]
}

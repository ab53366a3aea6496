// Plays a run's sounds as its clock passes them.
import browser

import ../sound/cues { Cue, cues_for }
import ../sound/instruments
import ./outcome
import ./playback
import ./saves

// Sounds trail the picture by about a frame, so that each can begin at its own exact time.
const lag = 20

pub live is_on = saves.is_sound_on

// A browser allows sound only after a click or a key press, so this is made at the first push.
var audio: AudioContext? = none

pub fn toggle() { saves.keep_sound(not @is_on) }

task accompany {
  run while playback.is_playing

  for cue in cues_for(outcome.run, outcome.timings) {
    while playback.now < cue.time { _ = await Window.next_frame() }
    if @is_on { play(cue) }
  }
}

fn play(cue: Cue) {
  if @audio is none and window.supports("AudioContext") { @audio = AudioContext() }
  context = @audio else return
  wait = max(cue.time + lag - playback.now, 0)
  instruments.play(context, cue.sound, context.current_time + F64(wait) / 1000.0)
}

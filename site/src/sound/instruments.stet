// Makes each sound from tones that die away.
import browser

import ./cues { Sound }

// A pentatonic scale, so that gongs sound well together in whatever order they ring.
const gong_pitches = [196.0, 233.08, 293.66, 349.23, 392.0]

// A gong's overtones aren't whole multiples of its pitch. The close pair gives it a slow throb.
const gong_overtones = [0.5, 1.0, 1.012, 2.02, 2.76, 4.07, 5.43]

pub fn play(audio: AudioContext, sound: Sound, start: F64) {
  match sound {
    :drum => Tone { hertz: 140.0, volume: 0.2, seconds: 0.16 }.play(audio, start)
    :clack => {
      hertz = 1500.0 + F64(Random.below(900))
      Tone { hertz, volume: 0.05, seconds: 0.03 }.play(audio, start)
    }
    :gong(index) => strike_gong(audio, gong_pitches[index], start)
  }
}

fn strike_gong(audio: AudioContext, pitch: F64, start: F64) {
  for ratio in gong_overtones {
    strength = 1.0 / max(ratio, 1.0)
    Tone { hertz: pitch * ratio, volume: 0.09 * strength, seconds: 1.5 + 4.0 * strength }.play(
      audio, start,
    )
  }
}

data Tone { hertz: F64, volume: F64, seconds: F64 }

fn Tone.play(self, audio: AudioContext, start: F64) {
  wave = OscillatorNode(audio, frequency: @hertz)
  loudness = GainNode(audio, gain: 0.0)
  loudness.gain.set_value_at_time(@volume, start)
  loudness.gain.exponential_ramp_to_value_at_time(0.0003, start + @seconds)
  wave.connect(loudness)
  loudness.connect(audio.destination)
  wave.start(start)
  wave.stop(start + @seconds)
}

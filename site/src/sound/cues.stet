// What there is to hear in a run, and when.
import ../rules/pace { Millis, beat }
import ../rules/score { Timing }
import ../rules/wave { Run }

pub type Sound = drum | clack | gong(Int)
pub data Cue { time: Millis, sound: Sound }

// They're in order of time. A run plays on from its latest flick, so those before it are left out.
pub fn cues_for(run: Run, timings: [Timing]) -> List<Cue> {
  var cues = List<Cue>()
  for time in 0..score.duration(run) by beat { cues.push(Cue { time, sound: :drum }) }
  for fate in run.fates {
    if fate is :falls(time) { cues.push(Cue { time, sound: :clack }) }
  }

  for index, timing in timings {
    if timing.rings_at is some(time) { cues.push(Cue { time, sound: :gong(index) }) }
  }

  from = run.flicks.last() else 0
  cues.filter(cue => cue.time >= from).sorted_by(cue => cue.time)
}

// A line of beats, with what was asked for above it and what happened on it. It also scrubs the
// run.
import ../rules/pace { Millis, beat }
import ../rules/score { Timing, on_beat_margin }
import ../state/outcome
import ../state/playback

live beats = max((outcome.timings.last()?.beat else 0) + 1, outcome.duration.ceil_div(beat))

// Each flick adds at least a beat, so a flicked run can have more of them than there's room to
// number.
const most_numbers = 13
live stride = if playback.flicks == 0 { 1 } else { @beats.ceil_div(most_numbers) }

fn percent(time: Millis) -> F64 { (100.0 * F64(time) / F64(@beats * beat)).round_to(2) }

pub view Timeline() {
  live shown = max(playback.now, 0)

  <div class="timeline">
    <svg aria-hidden="true">
      <line class="axis" x2="100%" y1="42" y2="42"/>
      for number in 0..=@beats by @stride {
        x = percent(number * beat)
        <line class="axis" x1="{x}%" x2="{x}%" y1="36" y2="48"/>
        <text class="count" x="{x}%" y="21">"{number}"</text>
      }
      for timing in outcome.timings key timing.beat { <Note timing={timing}/> }
      if playback.is_pushed {
        <line class="playhead" x1="{percent(@shown)}%" x2="{percent(@shown)}%" y1="33" y2="51"/>
      }
    </svg>
    <input
      type="range"
      aria-label="Moment of the run"
      aria-valuetext="Beat {score.in_beats(@shown).to_fixed(1)}"
      min="0"
      max={@beats * beat}
      step="25"
      disabled={not playback.is_pushed}
      value={@shown}
      on.keydown={if event.key.starts_with("Arrow") { event.stop_propagation() }}
      on.input={playback.seek(value)}
    />
  </div>
}

view Note(timing: Timing) {
  live due = timing.due()

  <rect
    class="window"
    x="{percent(@due - on_beat_margin)}%"
    width="{percent(2 * on_beat_margin)}%"
    y="33"
    height="18"
    rx="4"
  />
  if timing.rings_at is some(time) and timing.has_rung(playback.now) {
    <g class="strike" data-verdict={timing.verdict().name}>
      <line x1="{percent(@due)}%" x2="{percent(time)}%" y1="16" y2="42"/>
      <circle cx="{percent(time)}%" cy="42" r="6"/>
    </g>
  }
  <circle class="due" cx="{percent(@due)}%" cy="16" r="12"/>
  <text class="due-number" x="{percent(@due)}%" y="21">"{timing.beat}"</text>
}

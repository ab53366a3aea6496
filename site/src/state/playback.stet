// The clock of a run. A run is worked out all at once, and everything that shows follows this
// clock.
import ../rules/pace { Millis }
import ../rules/spot { rounded }

// No tile has fallen at any time before the push.
const before_push = -1

// A hidden tab gets no frames, so a long gap between two counts as a short one.
const longest_frame = 250

pub var now: Millis = before_push

// While the clock runs, this is when it will stop.
var stops_at: Millis? = none

// How many times the run has been flicked since its push.
pub var flicks = 0

pub live is_pushed = @now != before_push
pub live is_playing = @stops_at is not none

pub fn play(from: Millis, until: Millis) {
  @now = from
  @stops_at = until
}

pub fn add_flick() { @flicks += 1 }

pub fn seek(time: Millis) {
  @now = time
  @stops_at = none
}

pub fn stand_up() {
  @flicks = 0
  seek(before_push)
}

task tick {
  run while @is_playing

  var last_frame = rounded(await Window.next_frame())
  loop {
    frame = rounded(await Window.next_frame())
    end = @stops_at else return
    @now = min(@now + min(frame - last_frame, longest_frame), end)
    last_frame = frame
    if @now == end { @stops_at = none }
  }
}

// When each gong rings, and how well that keeps time.
import ./layout { Layout }
import ./pace { Millis }
import ./tile { Tile }
import ./wave { Fate, Run }

// The time that a line's last tile takes to come down on its gong.
pub const strike_delay = pace.level_delay

// How far from its beat a gong may ring.
pub const perfect_margin = pace.beat / 10
pub const on_beat_margin = pace.beat / 4

pub table Verdict | label: Str | stars: Int {
  silent          | "Silent"   | 0
  flicked         | "Flicked"  | 0
  early           | "Early"    | 1
  late            | "Late"     | 1
  on_beat         | "On beat"  | 2
  perfect         | "Perfect"  | 3
}

pub data Timing { beat: Int, rings_at: Millis?, is_flicked: Bool = false }

pub fn timings(layout: Layout, run: Run) -> List<Timing> {
  require run.fates.size == layout.tiles.size
  claim result.size == layout.desert.gongs.size
  claim every gong, timing in result { timing.beat == layout.desert.gongs[gong].beat }

  // A gong rings only when a tile falls on it, and no later than the first one does.
  claim every gong, timing in result {
    if timing.rings_at is some(time) {
      any index in 0..layout.tiles.size {
        lands_on(layout, index, gong)
          and run.fates[index] is :falls(fall)
          and time == fall + strike_delay
      }
    }
  }

  claim every gong, timing in result {
    every index in 0..layout.tiles.size {
      if lands_on(layout, index, gong) and run.fates[index] is :falls(fall) {
        timing.rings_at is some(time) and time <= fall + strike_delay
      }
    }
  }

  claim every timing in result {
    timing.is_flicked == (timing.rings_at is some(time) and run.is_flicked_by(time))
  }

  gongs = layout.desert.gongs
  List.filled_by(gongs.size, gong => {
    rings_at = ring_time(layout.tiles, run.fates, gong)
    is_flicked = rings_at is some(time) and run.is_flicked_by(time)
    Timing { beat: gongs[gong].beat, rings_at, is_flicked }
  })
}

// This goes by where the tiles stand, and not by what each has noted.
pub spec fn lands_on(layout: Layout, index: Int, gong: Int) -> Bool {
  pusher = layout.tiles[index].pusher else return false
  (from, spot) = (layout.tiles[pusher].spot, layout.tiles[index].spot)
  layout.desert.gong_struck_from(spot, from.heading_to(spot)) == gong
}

// A gong rings once, for the first tile that falls on it.
fn ring_time(tiles: [Tile], fates: [Fate], gong: Int) -> Millis? {
  require fates.size == tiles.size
  claim if result is some(time) {
    any index, tile in tiles {
      tile.gong == gong and fates[index] is :falls(fall) and time == fall + strike_delay
    }
  }

  claim every index, tile in tiles {
    if tile.gong == gong and fates[index] is :falls(fall) {
      result is some(time) and time <= fall + strike_delay
    }
  }

  var first: Millis? = none
  for index, tile in tiles {
    if tile.gong == gong and fates[index] is :falls(fall) {
      strike = fall + strike_delay
      first = min(strike, first else strike)
    }
  }

  first
}

pub fn Timing.due(self) -> Millis { @beat * pace.beat }

pub fn Timing.verdict(self) -> Verdict {
  lateness = (@rings_at else return :silent) - @due()
  if @is_flicked { return :flicked }
  if lateness.abs() <= perfect_margin { return :perfect }
  if lateness.abs() <= on_beat_margin { return :on_beat }
  if lateness < 0 { :early } else { :late }
}

// The beat that it rang on, to two places. That's rounded away from the one that was asked for, so
// that a near miss never reads as a hit.
pub fn Timing.beat_rung(self) -> Text? {
  lateness = (try @rings_at) - @due()
  missed_by = (100 * lateness.abs()).ceil_div(pace.beat)
  hundredths = 100 * @beat + (if lateness < 0 { -missed_by } else { missed_by })
  "{hundredths / 100}.{(hundredths % 100).zero_pad(2)}"
}

pub fn Timing.has_rung(self, now: Millis) -> Bool { @rings_at is some(time) and time <= now }

// A run is only as good as its worst gong, and one that a flick rang counts as silent.
pub fn stars(all: [Timing]) -> Int {
  claim 0 <= result <= 3
  claim if not all.is_empty() {
    (result >= 1) == (every timing in all { timing.rings_at is not none and not timing.is_flicked })
      and (result >= 2) == (every timing in all { rings_within(timing, 150) })
      and (result == 3) == (every timing in all { rings_within(timing, 60) })
  }

  all.map(timing => timing.verdict().stars).min() else 0
}

pub spec fn rings_within(timing: Timing, margin: Millis) -> Bool {
  not timing.is_flicked
    and timing.rings_at is some(time)
    and -margin <= time - 600 * timing.beat <= margin
}

// A run lasts until a beat after its last fall, which gives the last gong time to be heard.
pub fn duration(run: Run) -> Millis {
  claim every fate in run.fates {
    if fate is :falls(time) { time + pace.beat <= result }
  }

  claim if run.fates.any(fate => fate is :falls(_)) {
    any fate in run.fates { fate is :falls(time) and time + pace.beat == result }
  }

  (run.fates.filter_map(fate => fate.fall_time()).max() else 0) + pace.beat
}

pub fn in_beats(time: Millis) -> F64 { F64(time) / F64(pace.beat) }

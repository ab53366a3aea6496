// What a player is told about their lines while they draw.
import ./layout { Layout }
import ./pace
import ./score { Timing }
import ./spot { Spot }
import ./stroke { Stroke }
import ./tile { Tile }
import ./wave { Run }

// Along each line, the first tile to fall on or after a beat is marked with it. The marks are for
// planning, so they ignore flicks.
pub data BeatMark { key tile: Int, beat: Int }

pub fn beat_marks(tiles: [Tile], run: Run) -> List<BeatMark> {
  run.falls.filter_map(index => {
    beat_before = (try run.fates[try tiles[index].pusher].fall_time()) / pace.beat
    fall = try run.fates[index].fall_time()
    if run.is_flicked_by(fall) { return none }
    beat = fall / pace.beat
    if beat > beat_before { some(BeatMark { tile: index, beat }) } else { none }
  })
}

pub data Forecast { gong: Spot, path: List<Spot>, timing: Timing }

// What would happen if the line that ends at `tip` went straight on to each gong that's still
// silent, leaving out those that it wouldn't ring. Once it's at a gong, there's just that one's.
pub fn forecasts(layout: Layout, tip: Int) -> List<Forecast> {
  if not layout.is_end(tip) { return [] }
  timings = score.timings(layout, wave.topple(layout.tiles))
  List
    .filled_by(layout.desert.gongs.size, gong => gong)
    .filter(gong => layout.tiles[tip].gong == gong or timings[gong].rings_at is none)
    .filter_map(gong => forecast(layout, tip, gong))
}

fn forecast(layout: Layout, tip: Int, gong: Int) -> Forecast? {
  spot = layout.desert.gongs[gong].spot
  var trial = copy layout, stroke = Stroke { tip }
  stroke.advance(edit trial, spot)
  timing = score.timings(trial, wave.topple(trial.tiles))[gong]
  if timing.rings_at is none { return none }
  Forecast { gong: spot, path: trial.tiles[layout.tiles.size..].map(tile => tile.spot), timing }
}

// A forecast for each gong that would ring at another time than it did `before`, or fall silent.
pub fn changes(layout: Layout, before: [Timing], after: [Timing]) -> List<Forecast> {
  List
    .filled_by(after.size, gong => gong)
    .filter(gong => after[gong] != before[gong])
    .map(gong => Forecast { gong: layout.desert.gongs[gong].spot, path: [], timing: after[gong] })
}

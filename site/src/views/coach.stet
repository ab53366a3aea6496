// One sentence that says what to try next. In each table, the first row that matches wins.
import icons { Icon }

import ../rules/pull { Snag }
import ../rules/score { Timing }
import ../rules/tile { indexes, is_after_sharp_bend }
import ../state/game
import ../state/hand
import ../state/outcome
import ../state/playback
import ../state/toolbox { Tool }

pub view Coach() {
  <p class="coach" role="status"><Icon name={icons.compass}/><span>{advice()}</span></p>
}

// A snag comes first, since it answers what the player has just tried. A bare desert has no run
// worth speaking of, even if it's pushed. After that, the advice follows the run's clock.
fn advice() -> Text {
  if hand.snag is some(snag) { return explanation(snag) }
  if game.is_bare { return way_to_begin(toolbox.shows_mirage) }
  if playback.is_playing { return "There it goes. Count along with the drum." }
  if outcome.is_over and review(ending_of(outcome.timings), outcome.can_flick) is some(words) {
    return words
  }

  plan_for(outcome.timings)
}

table explanation(snag: Snag) -> Str {
  :fixed(:first_tile) => "The first tile can't be pulled. Try one further along the line."
  :fixed(:fork)       => "A tile where a fork leaves can't be pulled. Try one to either side of it."
  :fixed(:last_tile)  => "A line's last tile can't be pulled. Try one further back."
  :too_few_tiles      => "There are too few tiles in the box to pull the line that far."
  :too_tight          => "That's too tight: the line would have to bend sharply to get there."
  :no_room            => "There's no room for the line there."
}

table way_to_begin(shows_mirage: Bool) -> Str {
  true  => "The mirage shows one way to ring every gong in time. Trace it, or find your own."
  false => "Drag from the tile on the round stone, and lead a line toward a gong."
}

// How a run went for its worst gong. One that's on the beat, but not perfect, is early or late.
type Ending = perfect | early(beat: Int) | late(beat: Int) | flicked | silent

fn ending_of(results: [Timing]) -> Ending {
  if results.any(timing => timing.is_flicked) { return :flicked }
  worst = results.min_by(timing => timing.verdict().stars) else panic("a desert has gongs")
  rang_at = worst.rings_at else return :silent
  if worst.verdict() == :perfect { return :perfect }
  if rang_at < worst.due() { :early(worst.beat) } else { :late(worst.beat) }
}

// A silent gong with nothing to flick gets no review, since the way to it has yet to be planned.
table review(ending: Ending, can_flick: Bool) -> Text? {
  :perfect            | true  => "Beautifully done. Flick the stalled line to see it fall, or Reshape its bend."
  :perfect            | false => "Beautifully done. Drag along the beats to watch it again, or try the next desert."
  :early(beat)        | true  => "Gong {beat} rang early. {reshape_or_flick}"
  :early(beat)        | false => "Gong {beat} rang early. Reshape its line to make it longer, or take it over a dune."
  :late(beat)         | true  => "Gong {beat} rang late. {reshape_or_flick}"
  :late(beat)         | false => "Gong {beat} rang late. Reshape its line to make it shorter, or keep it to level sand."
  :flicked or :silent | true  => "That bend is too sharp. Flick the next tile to see the rest fall, or smooth it with Reshape."
  :flicked            | false => "A flicked gong still counts as silent. Smooth the sharp bend with Reshape."
  :silent             | false => none
}

const reshape_or_flick = "Reshape its line, or Flick the stalled one to see it fall."

// Pick up can't mend a line, so it only says what it does. With another tool, a silent gong matters
// more than a miss, and what stops a line matters more than what to draw next.
fn plan_for(forecast: [Timing]) -> Str {
  if toolbox.tool == :lift {
    return "Press a tile to put it back in the box, with all those after it."
  }

  will_miss = forecast.any(timing => timing.verdict() is :early | :late | :on_beat)
  will_all_ring = score.stars(forecast) > 0
  if will_all_ring { return last_touch(toolbox.tool, will_miss) }
  obstacle() else next_line(
    toolbox.tool,
    will_miss,
    game.layout.boxed == 0,
    game.layout.is_loose_end(game.tip),
  )
}

table last_touch(tool: Tool, will_miss: Bool) -> Str {
  _        | false => "Every gong has a line. Give it a push!"
  :reshape | true  => how_to_reshape
  _        | true  => "Every gong has a line. Give it a push, or Reshape any that will miss its beat."
}

// A bend comes first, since smoothing it can change which wave is first at a crossing.
fn obstacle() -> Str? {
  tiles = game.layout.tiles
  if indexes(tiles).any(index => is_after_sharp_bend(tiles, index)) {
    "The bend at the warning sign is too sharp. Pull a tile there with Reshape to smooth it."
  } else if outcome.run.fates.any(fate => fate is :blocked(_)) {
    "Only the first wave gets through a crossing. The other stops at the red cross."
  } else {
    none
  }
}

// Reshape can mend a miss even with an empty box, but no new line can be drawn then. An unfinished
// line is led to its gong before another is forked.
table next_line(tool: Tool, will_miss: Bool, is_box_empty: Bool, is_at_loose_end: Bool) -> Str {
  :reshape | true  | _    | _    => how_to_reshape
  _        | _     | true | _    => "The box is empty. Fork later, so that your lines share more of their tiles."
  :reshape | _     | _    | _    => "Drag a tile to pull its line, or choose Draw to lead one to a silent gong."
  _        | _     | _    | true => "Wander until a gong's forecast meets its beat. Then let go, and press that gong."
  _        | true  | _    | _    => "Drag from any tile to fork a new line, or Reshape one that misses its beat."
  _        | false | _    | _    => "Drag from any tile to fork a new line toward another gong."
}

const how_to_reshape =
  "Drag a tile to pull its line like a string, until the forecast meets the beat."

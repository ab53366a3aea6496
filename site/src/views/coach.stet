// One sentence that says what to try next.
import icons { Icon }

import ../rules/pull { Snag }
import ../rules/score { Timing }
import ../rules/tile { indexes, is_after_sharp_bend }
import ../state/game
import ../state/hand
import ../state/outcome
import ../state/playback
import ../state/toolbox

pub view Coach() {
  <p class="coach" role="status"><Icon name={icons.compass}/><span>{advice()}</span></p>
}

table explanation(snag: Snag) -> Str {
  :fixed(:first_tile) => "The first tile can't be pulled. Try one further along the line."
  :fixed(:fork)       => "A tile where a fork leaves can't be pulled. Try one to either side of it."
  :fixed(:last_tile)  => "A line's last tile can't be pulled. Try one further back."
  :too_few_tiles      => "There are too few tiles in the box to pull the line that far."
  :too_tight          => "That's too tight: the line would have to bend sharply to get there."
  :no_room            => "There's no room for the line there."
}

fn advice() -> Text {
  if hand.snag is some(snag) { return explanation(snag) }
  if game.is_bare and toolbox.shows_mirage {
    return "The mirage shows one way to ring every gong in time. Trace it, or find your own."
  }

  if game.is_bare {
    return "Drag from the tile on the round stone, and lead a line toward a gong."
  }

  if playback.is_playing { return "There it goes. Count along with the drum." }
  if outcome.can_flick { return offer_of_flick() }
  if outcome.is_over and outcome.stars > 0 { return review(outcome.timings) }
  if outcome.is_over and outcome.timings.any(timing => timing.is_flicked) {
    return "A flicked gong still counts as silent. Smooth the sharp bend with Reshape."
  }

  if toolbox.tool == :lift {
    return "Press a tile to put it back in the box, with all those after it."
  }

  if outcome.stars == 3 { return "Every gong has a line. Give it a push!" }
  if outcome.stars == 0 { return way_to_silent_gong() }
  if toolbox.tool == :reshape { return how_to_reshape }
  "Every gong has a line. Give it a push, or Reshape any that will miss its beat."
}

fn offer_of_flick() -> Text {
  if outcome.stars == 0 {
    return "That bend is too sharp. Flick the next tile to see the rest fall, or smooth it with Reshape."
  }

  if outcome.stars == 3 {
    return "Beautifully done. Flick the stalled line to see it fall, or Reshape its bend."
  }

  "{miss(worst_of(outcome.timings))} Reshape its line, or Flick the stalled one to see it fall."
}

const how_to_reshape =
  "Drag a tile to pull its line like a string, until the forecast meets the beat."

fn way_to_silent_gong() -> Str {
  tiles = game.layout.tiles
  will_miss = outcome.timings.any(timing => timing.verdict() is :early | :late | :on_beat)
  if indexes(tiles).any(index => is_after_sharp_bend(tiles, index)) {
    "The bend at the warning sign is too sharp. Pull a tile there with Reshape to smooth it."
  } else if outcome.run.fates.any(fate => fate is :blocked(_)) {
    "Only the first wave gets through a crossing. The other stops at the red cross."
  } else if toolbox.tool == :reshape and will_miss {
    how_to_reshape
  } else if game.layout.boxed == 0 {
    "The box is empty. Fork later, so that your lines share more of their tiles."
  } else if toolbox.tool == :reshape {
    "Drag a tile to pull its line, or choose Draw to lead one to a silent gong."
  } else if game.layout.is_loose_end(game.tip) {
    "Wander until a gong's forecast meets its beat. Then let go, and press that gong."
  } else if will_miss {
    "Drag from any tile to fork a new line, or Reshape one that misses its beat."
  } else {
    "Drag from any tile to fork a new line toward another gong."
  }
}

fn worst_of(timings: [Timing]) -> Timing {
  timings.min_by(timing => timing.verdict().stars) else panic("a desert has gongs")
}

fn miss(timing: Timing) -> Text {
  side = if timing.has_rung(timing.due()) { "early" } else { "late" }
  "Gong {timing.beat} rang {side}."
}

fn review(timings: [Timing]) -> Text {
  worst = worst_of(timings)
  if worst.verdict() == :perfect {
    "Beautifully done. Drag along the beats to watch it again, or try the next desert."
  } else if worst.has_rung(worst.due()) {
    "{miss(worst)} Reshape its line to make it longer, or take it over a dune."
  } else {
    "{miss(worst)} Reshape its line to make it shorter, or keep it to level sand."
  }
}

// The marks on the sand that help someone to plan a run.
import ../rules/pull { Snag }
import ../rules/score
import ../rules/spot { Spot }
import ../rules/survey { Forecast }
import ../rules/tile { Tile, is_after_sharp_bend }
import ../rules/wave
import ../state/camera
import ../state/game
import ../state/hand
import ../state/outcome
import ../state/playback
import ../state/toolbox
import ./tag { Remark, Remarks, Tag }

// These go under the tiles.
pub view GroundMarks() {
  live tip = game.layout.tiles[game.tip].spot

  if toolbox.shows_mirage {
    <path class="mirage" d={trail(game.puzzle.solution.tiles)}/>
  }
  for i, tile in game.layout.tiles key i {
    if tile.rival is not none {
      <line
        class="crossing"
        x1={tile.pushed_from.x}
        y1={tile.pushed_from.y}
        x2={tile.spot.x}
        y2={tile.spot.y}
      />
    }
  }
  for i, pin in hand.shown_pull?.pins() else [] key i {
    <circle class="pin" cx={pin.x} cy={pin.y} r="14"/>
  }
  if not playback.is_pushed { <circle class="tip" cx={@tip.x} cy={@tip.y} r="15"/> }
}

pub view Guides() {
  live tiles = game.layout.tiles

  for mark in survey.beat_marks(@tiles, outcome.run) {
    <g class="beat-mark" transform={camera.standing_at(beside(@tiles[mark.tile]))}>
      <circle r="9"/>
      <text y="4.5">"{mark.beat}"</text>
    </g>
  }
  for i, tile in @tiles key i {
    if is_after_sharp_bend(@tiles, i) {
      <g class="warning-sign sharp" transform={camera.standing_at(beside(tile))}>
        <path d="M 0 -13 L 13 10 H -13 Z"/>
        <text y="7.5">"!"</text>
      </g>
    } else if outcome.run.fates[i] is :blocked(_) {
      <g class="warning-sign blocked" transform={camera.standing_at(tile.spot)}>
        <circle r="9"/>
        <path d="M -4 -4 L 4 4 M 4 -4 L -4 4"/>
      </g>
    }
  }
  if game.is_bare {
    <Tag spot={game.desert.start} below={42} text="Drag from here"/>
  }
  if hand.is_dragging and hand.shown_pull is none {
    <Tag spot={@tiles[game.tip].spot} below={-44} text="{game.layout.boxed} left"/>
  }
}

// These go under the tiles too, so that a label hides none even where there's no clear sand for it.
pub view Outlook() {
  live unpulled = hand.shown_pull.map(it => score.timings(it.before, wave.topple(it.before.tiles)))
  live forecasts = match @unpulled {
    some(before) => survey.changes(game.layout, before, outcome.timings)
    none => survey.forecasts(game.layout, game.tip)
  }

  for forecast in @forecasts key forecast.timing.beat {
    for i, spot in forecast.path key i {
      <circle class="forecast" transform={camera.standing_at(spot)} r="2.2"/>
    }
  }
  <Remarks remarks={@forecasts.map(remark_on) + remarks_on_pull()}/>
}

fn remarks_on_pull() -> List<Remark> {
  spot = game.layout.tiles[game.tip].spot
  if hand.snag is some(snag) { return [Remark { spot, text: in_brief(snag) }] }
  if not hand.is_dragging or hand.shown_pull is none { return [] }
  [Remark { spot, text: "{game.layout.boxed} left" }]
}

table in_brief(snag: Snag) -> Str {
  :fixed(_)      => "Can't be pulled"
  :too_few_tiles => "Too few tiles"
  :too_tight     => "Too tight"
  :no_room       => "No room"
}

fn remark_on(forecast: Forecast) -> Remark {
  Remark { spot: forecast.gong, text: caption(forecast), verdict: forecast.timing.verdict() }
}

fn caption(forecast: Forecast) -> Text {
  beat = forecast.timing.beat_rung() else return "Will fall silent"
  lead = if forecast.path.is_empty() { "Will ring on" } else { "→" }
  "{lead} {beat} · {forecast.timing.verdict().label}"
}

fn trail(tiles: [Tile]) -> Text {
  gaps = tiles.map(tile => tile.gap())
  gaps.map(gap => "M {gap.from.x} {gap.from.y} L {gap.to.x} {gap.to.y}").join(" ")
}

// A spot on the tile's southern side, where its height doesn't get in the way.
fn beside(tile: Tile) -> Spot {
  tile.spot.moved(tile.heading + (if tile.heading.abs() < 90 { 90 } else { -90 }), 21)
}

import ../rules/tally
import ../state/game
import ../state/outcome
import ../state/playback

// Accounts for every tile.
pub view TileBox() {
  live counts = tally.count(game.layout, outcome.run, playback.now)

  <section class="tile-box">
    <h2>"{game.desert.tile_count} tiles"</h2>
    <div class="bar" aria-hidden="true">
      <span class="down" style.flex-grow={@counts.fallen}></span>
      <span class="up" style.flex-grow={@counts.standing}></span>
      <span class="boxed" style.flex-grow={@counts.boxed}></span>
    </div>
    <dl>
      <div class="down"><dt>"Fallen"</dt><dd>"{@counts.fallen}"</dd></div>
      <div class="up"><dt>"Standing"</dt><dd>"{@counts.standing}"</dd></div>
      <div class="boxed"><dt>"Boxed"</dt><dd>"{@counts.boxed}"</dd></div>
    </dl>
  </section>
}

import icons { Icon }

import ../state/game
import ../state/playback

pub view PushButtons() {
  // Flick's place stays empty while it plays out, so that a second press there doesn't hit Stop.
  live is_paired = game.can_flick or (playback.is_playing and playback.flicks > 0)

  <div class="pushes" class.paired={@is_paired}>
    <button class="primary push" on.click={game.push_or_stop()}>
      if playback.is_playing {
        <Icon name={icons.square}/>"Stop"
      } else {
        <Icon name={icons.pointer}/>
        if playback.is_pushed { "Push again" } else { "Push" }
      }
    </button>
    if game.can_flick {
      <button class="flick" on.click={game.flick_stalled()}><Icon name={icons.zap}/>"Flick"</button>
    }
  </div>
}

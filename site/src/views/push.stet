import icons { Icon }

import ../state/moves
import ../state/outcome
import ../state/playback

pub view PushButtons(is_beside_notice: Bool) {
  // Flick's place stays empty while it plays out, so that a second press there doesn't hit Stop.
  live is_paired = outcome.can_flick or (playback.is_playing and playback.flicks > 0)

  <div class="pushes" class.paired={@is_paired} class.beside-notice={is_beside_notice}>
    <button class="primary push" on.click={moves.push_or_stop()}>
      if playback.is_playing {
        <Icon name={icons.square}/>"Stop"
      } else {
        <Icon name={icons.pointer}/>
        if playback.is_pushed { "Push again" } else { "Push" }
      }
    </button>
    if outcome.can_flick {
      <button class="flick" on.click={moves.flick_stalled()}>
        <Icon name={icons.zap}/>"Flick"
      </button>
    }
  </div>
}

import icons { Icon }

import ../state/game
import ../state/playback

pub view PushButton() {
  <button class="primary push" on.click={game.push_or_stop()}>
    if playback.is_playing {
      <Icon name={icons.square}/>"Stop"
    } else {
      <Icon name={icons.pointer}/>
      if playback.is_pushed { "Push again" } else { "Push" }
    }
  </button>
}

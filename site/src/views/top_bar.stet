import icons { Icon }
import widgets/toasts

import ../rules/notation
import ../state/address
import ../state/game
import ../state/speaker
import ./desert_picker { DesertPicker }

action share() {
  skip if running

  if await Clipboard.write(address.link_to(notation.write(game.layout))) {
    toasts.show("Link copied. Whoever opens it can push your run.", kind: :success)
  } else {
    toasts.show("This browser wouldn't copy the link.", kind: :error)
  }
}

pub view TopBar() {
  <header>
    <h1>"Dominoes " <em>"Across the"</em> " Dunes"</h1>
    <DesertPicker/>
    <div class="buttons">
      <button
        class="ghost icon"
        aria-label="Copy a link to this run"
        data-tip="Copy a link to this run"
        on.click={share()}
      >
        <Icon name={icons.share_2}/>
      </button>
      <SoundButton/>
    </div>
  </header>
}

view SoundButton() {
  live label = if speaker.is_on { "Turn sound off" } else { "Turn sound on" }

  <button class="ghost icon" aria-label={@label} data-tip={@label} on.click={speaker.toggle()}>
    <Icon name={if speaker.is_on { icons.volume_2 } else { icons.volume_x }}/>
  </button>
}

import icons { Icon }

import ../state/speaker
import ./desert_picker { DesertPicker }

pub view TopBar() {
  <header>
    <h1>"Dominoes " <em>"Across the"</em> " Dunes"</h1>
    <DesertPicker/>
    <div class="buttons">
      <SoundButton/>
    </div>
  </header>
}

view SoundButton() {
  live label = if speaker.is_on { "Turn sound off" } else { "Turn sound on" }

  <button class="ghost icon" aria-label={@label} data-tip={@label} on.click={speaker.toggle()}>
    <Icon name={if speaker.is_on { icons.volume_2 } else { icons.volume_x }}/>
  </button>
}

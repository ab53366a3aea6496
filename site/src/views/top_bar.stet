import icons { Icon }
import widgets/toasts

import ../rules/notation
import ../state/address
import ../state/game
import ../state/speaker
import ./desert_picker { DesertPicker }
import ./help { Help }

action share() {
  skip if running

  if await Clipboard.write(address.link_to(notation.write(game.layout))) {
    toasts.show("Link copied. Whoever opens it can push your run.", kind: :success)
  } else {
    toasts.show("This browser wouldn't copy the link.", kind: :error)
  }
}

pub view TopBar() {
  var shows_help = false

  <header>
    <h1>"Dominoes " <em>"Across the"</em> " Dunes"</h1>
    <DesertPicker/>
    <div class="buttons">
      <IconButton label="Copy a link to this run" on.press={share()}>
        <Icon name={icons.share_2}/>
      </IconButton>
      <IconButton
        label={if speaker.is_on { "Turn sound off" } else { "Turn sound on" }}
        on.press={speaker.toggle()}
      >
        <Icon name={if speaker.is_on { icons.volume_2 } else { icons.volume_x }}/>
      </IconButton>
      <IconButton label="How to play" on.press={@shows_help = true}>
        <Icon name={icons.circle_question_mark}/>
      </IconButton>
    </div>
  </header>
  if @shows_help { <Help on.close={@shows_help = false}/> }
}

view IconButton(label: Str, children: view(), on.press) {
  <button class="ghost icon" aria-label={label} data-tip={label} on.click={on.press()}>
    children()
  </button>
}

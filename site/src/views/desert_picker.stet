import icons { Icon }
import widgets/menus

import ../rules/puzzle { DesertNumber, last_number }
import ../state/address
import ../state/game
import ../state/keys
import ../state/saves
import ./results { Stars }

pub view DesertPicker() {
  <div class="picker" role="group" aria-label="Deserts">
    <button
      class="ghost icon"
      aria-label="Previous desert"
      disabled={game.number == 1}
      on.click={address.go_to(game.number - 1)}
    >
      <Icon name={icons.chevron_left}/>
    </button>
    // No key gets from the popup to the game. Its button is in here too, so that hands its keys on.
    <div on.keydown={event.stop_propagation()}>
      <menus.Popover
        class="ghost current"
        popup_label="Choose a desert"
        on.keydown={keys.press(event)}
      >
        view label() {
          "Desert {game.number}" <Stars count={saves.best_stars(game.number)}/>
        }
        <NumberForm/>
      </menus.Popover>
    </div>
    <button
      class="ghost icon"
      aria-label="Next desert"
      disabled={game.number == last_number}
      on.click={address.go_to(game.number + 1)}
    >
      <Icon name={icons.chevron_right}/>
    </button>
  </div>
}

view NumberForm() {
  var wanted: DesertNumber? = none

  fn travel(number: DesertNumber) {
    menus.close_popover()
    address.go_to(number)
  }

  <form on.submit={travel(@wanted else return)}>
    <label>
      "Desert number, from 1 to {last_number}" <input inputmode="numeric" value={edit @wanted}/>
    </label>
    <footer>
      <button class="primary" disabled={@wanted is none}>"Go"</button>
      <button type="button" on.click={travel(1 + Random.below(last_number))}>"Surprise me"</button>
    </footer>
  </form>
}

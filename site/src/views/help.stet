import widgets/dialog
import widgets/shortcuts

import ../rules/pace { sharpest_bend }
import ../state/keys
import ./results { Stars }

pub view Help(on.close) {
  <dialog.Dialog class="help" aria-label="How to play" on.close={on.close()}>
    <header>
      <h2>"How to play"</h2>
      <button class="primary" on.click={on.close()}>"To the dunes"</button>
    </header>
    <div class="columns">
      <Rules/>
      <shortcuts.Sheet commands={keys.commands}/>
    </div>
  </dialog.Dialog>
}

view Rules() {
  <div class="rules">
    <p>"One push has to ring every gong on the beat that it shows. The push is beat 0."</p>
    <p>
      <b>"Drag from any tile"</b>
      " to carry a line on or to fork it. Drag back along a line to pick it up again."
    </p>
    <p>
      <b>"Uphill is slow."</b>
      " Eight tiles fall to a beat on level sand, and fewer on the way up to a crest."
    </p>
    <p>
      <b>"Bend gently."</b> " A turn of more than {sharpest_bend}° between tiles stops the wave."
    </p>
    <p>
      <b>"A crossing works once."</b>
      " The earlier wave passes and the later one stops. A tie goes to the older line."
    </p>
    <ul>
      <li><Stars count={1}/>"Every gong rings"</li>
      <li><Stars count={2}/>"All within a quarter of a beat"</li>
      <li><Stars count={3}/>"All within a tenth of a beat"</li>
    </ul>
  </div>
}

import widgets/dialog
import widgets/shortcuts

import ../rules/pace { sharpest_bend }
import ../state/keys
import ./results { Stars }

pub view Help(on.close) {
  <dialog.Dialog class="help" aria-label="How to play" on.close={on.close()}>
    <header>
      <h2>"How to play"</h2>
      <button class="primary" on.click={on.close()}>"To the dunes"</button>
    </header>
    <div class="columns">
      <Rules/>
      <shortcuts.Sheet commands={keys.commands}/>
    </div>
  </dialog.Dialog>
}

view Rules() {
  <div class="rules">
    <p>"One push has to ring every gong on the beat that it shows. The push is beat 0."</p>
    <p>
      <b>"Drag from any tile"</b>
      " to carry a line on or to fork it. Drag back along a line to pick it up again."
    </p>
    <p>
      <b>"Reshape"</b>
      " pulls a line like a string. Drag a tile, and the stretch between its two gold pins follows,"
      " taking tiles from the box or returning them, and smoothing any sharp bend. A pin is the"
      " tenth tile away, or a nearer one that can't be pulled: the first, a fork's or a line's last."
      " With too few tiles, too tight a turn or no room, the stretch keeps its last shape."
    </p>
    <p>
      "With any tool, comma and period pull the circled tile a little to the line's left and right."
      " A drag or a key is one step of Undo. Escape drops a drag, as does letting go where you pressed."
    </p>
    <p>
      <b>"Watch the forecast."</b>
      " Before a push, the table says when each gong will ring, and a pull shows on the desert which"
      " gongs it changes. Only a push earns stars."
    </p>
    <p>
      <b>"Uphill is slow."</b>
      " Eight tiles fall to a beat on level sand, and fewer on the way up to a crest."
    </p>
    <p>
      <b>"Bend gently."</b> " A turn of more than {sharpest_bend}° between tiles stops the wave."
    </p>
    <p>
      <b>"Flick"</b>
      " a line that a bend has stalled, once the run ends, and the rest of it falls. A gong that"
      " rings this way counts as silent for stars."
    </p>
    <p>
      <b>"A crossing works once."</b>
      " The earlier wave passes and the later one stops. A tie goes to the older line."
    </p>
    <ul>
      <li><Stars count={1}/>"Every gong rings"</li>
      <li><Stars count={2}/>"All within a quarter of a beat"</li>
      <li><Stars count={3}/>"All within a tenth of a beat"</li>
    </ul>
  </div>
}

import icons { Icon }

import ../state/game
import ../state/moves
import ../state/toolbox

pub view Tools() {
  <section class="tools" aria-label="Tools">
    <div class="segmented" role="group" aria-label="What a press does">
      <button aria-pressed={toolbox.tool == :draw} on.click={toolbox.choose(:draw)}>
        <Icon name={icons.pencil}/>"Draw"
      </button>
      <button aria-pressed={toolbox.tool == :lift} on.click={toolbox.choose(:lift)}>
        <Icon name={icons.eraser}/>"Pick up"
      </button>
      <button aria-pressed={toolbox.tool == :reshape} on.click={toolbox.choose(:reshape)}>
        <Icon name={icons.spline}/>"Reshape"
      </button>
    </div>
    <div>
      <button class="ghost" disabled={not game.can_undo} on.click={moves.go_back()}>
        <Icon name={icons.undo_2}/>"Undo"
      </button>
      <button class="ghost" disabled={not game.can_redo} on.click={moves.go_forward()}>
        <Icon name={icons.redo_2}/>"Redo"
      </button>
      <button class="ghost" disabled={game.is_bare} on.click={moves.clear()}>
        <Icon name={icons.package_open}/>"Clear"
      </button>
    </div>
    <button aria-pressed={toolbox.shows_mirage} on.click={toolbox.toggle_mirage()}>
      <Icon name={icons.lightbulb}/>"Show me a way"
    </button>
  </section>
}

import icons { Icon }

import ../state/game

pub view Tools() {
  <section class="tools" aria-label="Tools">
    <div class="segmented" role="group" aria-label="What a press does">
      <button aria-pressed={game.tool == :draw} on.click={game.choose(:draw)}>
        <Icon name={icons.pencil}/>"Draw"
      </button>
      <button aria-pressed={game.tool == :lift} on.click={game.choose(:lift)}>
        <Icon name={icons.eraser}/>"Pick up"
      </button>
      <button aria-pressed={game.tool == :reshape} on.click={game.choose(:reshape)}>
        <Icon name={icons.spline}/>"Reshape"
      </button>
    </div>
    <div>
      <button class="ghost" disabled={not game.can_undo} on.click={game.go_back()}>
        <Icon name={icons.undo_2}/>"Undo"
      </button>
      <button class="ghost" disabled={not game.can_redo} on.click={game.go_forward()}>
        <Icon name={icons.redo_2}/>"Redo"
      </button>
      <button class="ghost" disabled={game.is_bare} on.click={game.clear()}>
        <Icon name={icons.package_open}/>"Clear"
      </button>
    </div>
    <button aria-pressed={game.shows_mirage} on.click={game.toggle_mirage()}>
      <Icon name={icons.lightbulb}/>"Show me a way"
    </button>
  </section>
}

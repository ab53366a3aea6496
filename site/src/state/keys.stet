// The whole game can be played from the keyboard.
import widgets/shortcuts { Command }

import ./game

// How far one press turns a line, in degrees.
const steering = 15

pub type Move =
  | ahead
  | left
  | right
  | back
  | previous_tile
  | next_tile
  | push
  | undo
  | redo
  | cancel

pub const commands: List<Command<Move>> = [
  Command { id: Move.ahead, label: "Stand a tile straight ahead", keys: "up" },
  Command { id: Move.left, label: "Stand one to the line's left", keys: "left" },
  Command { id: Move.right, label: "Stand one to the line's right", keys: "right" },
  Command { id: Move.back, label: "Pick up from the circled tile on", keys: "down" },
  Command { id: Move.previous_tile, label: "Circle an earlier tile, to fork from", keys: "[" },
  Command { id: Move.next_tile, label: "Circle a later tile", keys: "]" },
  Command { id: Move.push, label: "Push, or stop", keys: "p" },
  Command { id: Move.undo, label: "Undo", keys: "mod+z" },
  Command { id: Move.redo, label: "Redo", keys: "mod+shift+z" },
  Command { id: Move.cancel, label: "Cancel a drag", keys: "escape" },
]

var listener = shortcuts.Listener()

pub fn press(event: KeyEvent) {
  move = @listener.press(event, commands) else return
  match move {
    :ahead => game.steer(0)
    :left => game.steer(-steering)
    :right => game.steer(steering)
    :back => game.lift(game.tip)
    :previous_tile => game.move_tip(-1)
    :next_tile => game.move_tip(1)
    :push => game.push_or_stop()
    :undo => game.go_back()
    :redo => game.go_forward()
    :cancel => game.cancel_drag()
  }
}

// The whole game can be played from the keyboard.
import widgets/shortcuts { Command }

import ../rules/spot { Spot }
import ./game
import ./hand
import ./moves

// How far one press turns a line, in degrees.
const steering = 15
const tight_steering = 36

// How far one press pulls a tile.
const pull_distance = 6

pub type Move =
  | ahead
  | left
  | right
  | tight_left
  | tight_right
  | lead_to(Spot)
  | back
  | previous_tile
  | next_tile
  | pull_left
  | pull_right
  | push
  | flick
  | undo
  | redo
  | cancel

const fixed_commands: List<Command<Move>> = [
  Command { id: Move.ahead, label: "Stand a tile straight ahead", keys: "up" },
  Command { id: Move.left, label: "Stand one to the line's left", keys: "left" },
  Command { id: Move.right, label: "Stand one to the line's right", keys: "right" },
  Command { id: Move.tight_left, label: "Turn tightly to the left", keys: "shift+left" },
  Command { id: Move.tight_right, label: "Turn tightly to the right", keys: "shift+right" },
  Command { id: Move.back, label: "Pick up from the circled tile on", keys: "down" },
  Command { id: Move.previous_tile, label: "Circle an earlier tile, to fork from", keys: "[" },
  Command { id: Move.next_tile, label: "Circle a later tile", keys: "]" },
  Command { id: Move.pull_left, label: "Pull the circled tile to the line's left", keys: "," },
  Command { id: Move.pull_right, label: "Pull it to the line's right", keys: "." },
  Command { id: Move.push, label: "Push, or stop", keys: "p" },
  Command { id: Move.flick, label: "Flick a stalled line", keys: "f" },
  Command { id: Move.undo, label: "Undo", keys: "mod+z" },
  Command { id: Move.redo, label: "Redo", keys: "mod+shift+z" },
  Command { id: Move.cancel, label: "Cancel a drag", keys: "escape" },
]

// A gong's beat is a single digit, and is its key.
pub live commands = fixed_commands + game.desert.gongs.map(gong => Command {
  id: Move.lead_to(gong.spot),
  label: "Lead the line to gong {gong.beat}",
  keys: "{gong.beat}",
})

var listener = shortcuts.Listener()

// Many keyboards type a bracket with Option, or with AltGr, which Windows reports as Ctrl and Alt.
// Those are then no part of the shortcut.
fn as_typed(event: KeyEvent) -> KeyEvent {
  is_typed_with_alt = event.alt and event.key is "[" | "]"
  if is_typed_with_alt { KeyEvent { ..event, alt: false, ctrl: false } } else { event }
}

pub fn press(event: KeyEvent) {
  move = @listener.press(as_typed(event), @commands) else return

  // One press is one push, stop or flick, however long it's held.
  if event.repeat and move is :push | :flick { return }
  match move {
    :ahead => moves.steer(0)
    :left => moves.steer(-steering)
    :right => moves.steer(steering)
    :tight_left => moves.steer(-tight_steering)
    :tight_right => moves.steer(tight_steering)
    :lead_to(gong) => moves.lead_to(gong)
    :back => moves.lift(game.tip)
    :previous_tile => moves.move_tip(-1)
    :next_tile => moves.move_tip(1)
    :pull_left => moves.pull_aside(-pull_distance)
    :pull_right => moves.pull_aside(pull_distance)
    :push => moves.push_or_stop()
    :flick => moves.flick_stalled()
    :undo => moves.go_back()
    :redo => moves.go_forward()
    :cancel => hand.cancel()
  }
}

// What the player has hold of: a line that's being drawn, or a stretch that's being pulled.
import ../rules/draft { Shape }
import ../rules/pull { Pull, Snag }
import ../rules/spot { Spot }
import ../rules/stroke { Stroke }
import ./game

// A pointer this near to where it was pressed hasn't pulled, since no hand is quite steady.
const tremor = 3

type Grip =
  | empty
  | drawing(Stroke)
  // There's a snag while the stretch can't follow the pointer.
  | pulling(pull: Pull, pressed: Spot, snag: Snag?)
  // A key's pull is over at once, and a refused one never begins. Each is shown until the player
  // does something else.
  | pulled(Pull)
  | refused(Snag)

var grip = Grip.empty

pub live is_dragging = @grip is :drawing(_) | :pulling(_, _, _)

pub live shown_pull: Pull? = match @grip {
  :pulling(held, _, _) | :pulled(held) => held
  else => none
}

pub live snag: Snag? = match @grip {
  :pulling(_, _, reason) => reason
  :refused(reason) => reason
  else => none
}

pub fn begin_drawing(from: Int, spot: Spot) {
  game.show_preview(Shape { layout: game.layout, tip: from })
  @grip = :drawing(Stroke { tip: from })
  drag_to(spot)
}

pub fn begin_pull(index: Int, pressed: Spot) {
  held = Pull(game.layout, index) catch reason {
    game.circle(index)
    @grip = :refused(reason)
    return
  }

  game.show_preview(held.at_rest())
  @grip = :pulling(held, pressed, none)
}

pub fn drag_to(spot: Spot) {
  match edit @grip {
    :drawing(stroke) => game.draw_in_preview(edit stroke, spot)
    :pulling(held, pressed, refusal) => {
      refusal = none
      is_still = spot.is_within(tremor, pressed)
      game.show_preview(
        if is_still { held.at_rest() } else { held.shape_through(spot) }
      ) catch reason {
        refusal = reason
      }
    }
    else => {}
  }
}

// Pulls the circled tile to `spot` all at once.
pub fn pull_to(spot: Spot) {
  {
    held = Pull(game.layout, game.tip)
    game.rearrange(held.shape_through(spot))
    @grip = :pulled(held)
  } catch reason {
    @grip = :refused(reason)
  }
}

// When the pointer lifts from a tile that can't be pulled, the reason stays.
pub fn finish_drag() {
  if @is_dragging { let_go() }
}

// Empties the hand, and keeps what a drag has done.
pub fn let_go() {
  @grip = :empty
  game.keep_preview()
}

// Empties the hand, and takes back what a drag has done.
pub fn cancel() {
  @grip = :empty
  game.drop_preview()
}

// Clears away what the latest pull left showing. A drag goes on.
pub fn forget_pull() {
  match edit @grip {
    :pulling(_, _, refusal) => refusal = none
    :pulled(_) | :refused(_) => @grip = :empty
    :empty | :drawing(_) => {}
  }
}

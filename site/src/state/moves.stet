// What a press, a key or a button does. A move calls `come_to_rest`, and then hands its change to
// game.stet, which sees to Undo and the save.
import ../rules/draft { Shape }
import ../rules/spot { Spot }
import ../rules/stroke { Stroke, grasp, key_origin, origin, pick }
import ./game
import ./hand
import ./outcome
import ./playback
import ./toolbox

// Ends whatever is under way. A drag counts as far as it has come, and fallen tiles stand up again.
pub fn come_to_rest() {
  hand.let_go()
  playback.stand_up()
}

pub fn push_or_stop() {
  was_playing = playback.is_playing
  come_to_rest()
  if not was_playing { playback.play(0, outcome.duration) }
}

// This is the one move that carries a run on, so it doesn't come to rest.
pub fn flick_stalled() {
  if not outcome.can_flick { return }
  ended = outcome.duration
  playback.add_flick()
  playback.play(ended, outcome.duration)
}

pub fn press(spot: Spot) {
  picked = pick(game.layout, spot)

  // After a push, a press on bare sand only stands the tiles up again.
  was_pushed = playback.is_pushed
  come_to_rest()
  if was_pushed and picked is none { return }
  if toolbox.tool == :reshape and picked is none { return }
  draw_if_bare()
  match toolbox.tool {
    :reshape => if grasp(game.layout, spot) is some(index) { hand.begin_pull(index, spot) }
    :lift => if picked is some(index) { lift(index) }
    :draw => if origin(game.layout, game.tip, spot) is some(from) { hand.begin_drawing(from, spot) }
  }
}

// A bare desert has nothing to pick up or reshape.
fn draw_if_bare() {
  if game.is_bare { toolbox.choose(:draw) }
}

// Stands one more tile, turned this far from the circled one.
pub fn steer(degrees: Int) {
  come_to_rest()
  heading = game.layout.tiles[game.tip].heading + degrees
  var layout = copy game.layout, stroke = Stroke { tip: game.tip }
  if stroke.step(edit layout, heading) { game.rearrange(Shape { layout, tip: stroke.tip }) }
}

// Lays tiles as a drag straight to `spot` would.
pub fn lead_to(spot: Spot) {
  come_to_rest()
  hand.begin_drawing(key_origin(game.layout, game.tip), spot)
  hand.let_go()
}

// Pulls the circled tile this far to the line's right, or to its left if that's negative.
pub fn pull_aside(distance: Int) {
  come_to_rest()
  circled = game.layout.tiles[game.tip]
  hand.pull_to(circled.spot.moved(circled.heading + 90, distance))
}

pub fn move_tip(steps: Int) {
  come_to_rest()
  game.circle((game.tip + steps).floor_mod(game.layout.tiles.size))
}

pub fn lift(index: Int) {
  come_to_rest()
  var layout = copy game.layout
  tip = layout.tiles[index].pusher else 0
  layout.lift(index)
  game.rearrange(Shape { layout, tip })
  draw_if_bare()
}

pub fn clear() { lift(0) }

// Standing the tiles up first means that a push from while they were borrowed earns no stars.
pub fn keep_run() {
  come_to_rest()
  game.change(draft => draft.keep())
}

pub fn give_run_back() {
  come_to_rest()
  game.change(draft => draft.give_back())
}

pub fn go_back() {
  come_to_rest()
  game.go_back()
}

pub fn go_forward() {
  come_to_rest()
  game.go_forward()
}

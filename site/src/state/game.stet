// The desert that's being played, and the tiles that have been set up in it.
import extra/undo
import widgets/toasts

import ../rules/draft { Draft, Shape }
import ../rules/flick
import ../rules/layout { Layout }
import ../rules/notation
import ../rules/puzzle { DesertNumber, generate }
import ../rules/spot { Spot }
import ../rules/score
import ../rules/stroke { Stroke, grasp, key_origin, origin, pick }
import ./address
import ./hand
import ./playback
import ./saves

pub type Tool = draw | lift | reshape

pub var number: DesertNumber = address.number
pub var puzzle = generate(@number)
var draft = Draft(saves.layout_in(@number, @puzzle.desert))
var history = undo.History<Draft>.new(max_steps: 200)

// What a drag would leave if it ended now. It's shown in place of the draft's own tiles.
var preview: Shape? = none
pub var tool = Tool.draw
pub var shows_mirage = false

pub live layout = @preview?.layout else @draft.layout
pub live tip = @preview?.tip else @draft.tip
pub live desert = @puzzle.desert
pub live run = flick.play(@layout.tiles, playback.flicks)
pub live timings = score.timings(@layout, @run)
pub live duration = score.duration(@run)
pub live stars = score.stars(@timings)
pub live is_over = playback.now >= @duration
pub live can_flick = @is_over and flick.next_stalled(@layout.tiles, @run) is not none
pub live is_bare = @layout.tiles.size == 1
pub live is_borrowed = @draft.is_borrowed()
pub live would_replace_own = @draft.would_replace_own(@layout)
pub live can_undo = @history.can_undo()
pub live can_redo = @history.can_redo()

task follow_address {
  restart on address.number, address.has_number, address.shared_tiles

  if address.number != @number { open(address.number) }
  is_link = address.shared_tiles != ""
  if is_link { receive(address.shared_tiles) }
  if is_link or not address.has_number { address.settle() }
}

fn open(wanted: DesertNumber) {
  come_to_rest()
  @number = wanted
  @puzzle = generate(wanted)
  @draft = Draft(saves.layout_in(wanted, @puzzle.desert))
  @history.clear()
  @tool = :draw
  @shows_mirage = false
}

task report_damage {
  restart on @number

  if saves.is_damaged(@number, @desert) {
    toasts.show("Some of the tiles that you saved here couldn't be set up again.", kind: :warning)
  }
}

// The player's own tiles stay saved until they keep this run.
fn receive(tiles: Str) {
  found = if address.has_number { notation.parse(@desert, tiles) } else { none }
  shared = found else {
    toasts.show(
      "The tiles in that link couldn't be read. It may have been cut short.",
      kind: :warning,
    )
    return
  }

  if @draft.is_borrowed() and shared == @layout { return }
  come_to_rest()
  change(it => it.receive(shared))
}

// Standing the tiles up first means that a push from while they were borrowed earns no stars.
pub fn keep_run() {
  come_to_rest()
  change(it => it.keep())
}

pub fn give_run_back() {
  come_to_rest()
  change(it => it.give_back())
}

// Once another tab has changed this desert, the tiles here are out of date, and so is every step of
// Undo. Saving any of them would erase that tab's work.
task follow_other_tabs {
  restart on saves.outside_changes

  saved = saves.newest_in(@number, @desert) else return
  if saved == @draft.own_layout() { return }
  hand.cancel()
  come_to_rest()
  @history.clear()
  stale = replace(edit @draft, Draft(saved))
  if stale.is_borrowed() { change(it => it.receive(stale.layout)) }
}

task award_stars {
  run while @is_over

  if not @draft.is_borrowed() { saves.keep_stars(@number, @draft, @stars) }
}

pub fn choose(chosen: Tool) {
  @tool = chosen
  hand.forget_pull()
}

pub fn toggle_mirage() { @shows_mirage = not @shows_mirage }

pub fn push_or_stop() {
  was_playing = playback.is_playing
  come_to_rest()
  if not was_playing { playback.play(0, @duration) }
}

pub fn flick_stalled() {
  if not @can_flick { return }
  ended = @duration
  playback.add_flick()
  playback.play(ended, @duration)
}

pub fn press(spot: Spot) {
  picked = pick(@layout, spot)

  // After a push, a press on bare sand only stands the tiles up again.
  was_pushed = playback.is_pushed
  come_to_rest()
  if was_pushed and picked is none { return }
  if @tool == :reshape and picked is none { return }
  if @is_bare { @tool = :draw }
  match @tool {
    :reshape => if grasp(@layout, spot) is some(index) { hand.begin_pull(index, spot) }
    :lift => if picked is some(index) { lift(index) }
    :draw => if origin(@layout, @tip, spot) is some(from) { hand.begin_drawing(from, spot) }
  }
}

// Ends whatever is under way. A drag counts as far as it has come, and a run's tiles stand up
// again.
pub fn come_to_rest() {
  hand.let_go()
  playback.stand_up()
}

// Stands one more tile, turned this far from the one at the tip.
pub fn steer(degrees: Int) {
  come_to_rest()
  var drawn = copy @layout, stroke = Stroke { tip: @tip }
  if stroke.step(edit drawn, @layout.tiles[@tip].heading + degrees) {
    rearrange(Shape { layout: drawn, tip: stroke.tip })
  }
}

// Lays tiles as a drag straight to `spot` would.
pub fn lead_to(spot: Spot) {
  come_to_rest()
  hand.begin_drawing(key_origin(@layout, @tip), spot)
  hand.finish_drag()
}

// Pulls the tile at the tip this far to the line's right, or to its left if that's negative.
pub fn pull_aside(distance: Int) {
  come_to_rest()
  circled = @layout.tiles[@tip]
  hand.pull_to(circled.spot.moved(circled.heading + 90, distance))
}

pub fn move_tip(steps: Int) {
  come_to_rest()
  circle((@tip + steps).floor_mod(@layout.tiles.size))
}

pub fn lift(index: Int) {
  come_to_rest()
  var rest = copy @layout
  rest.lift(index)
  rearrange(Shape { layout: rest, tip: @layout.tiles[index].pusher else 0 })
  if @is_bare { @tool = :draw }
}

pub fn clear() { lift(0) }

pub fn go_back() {
  come_to_rest()
  change_and_save(it => @history.undo(edit it))
}

pub fn go_forward() {
  come_to_rest()
  change_and_save(it => @history.redo(edit it))
}

pub fn show_preview(take shape: Shape) { @preview = shape }

pub fn drop_preview() { @preview = none }

pub fn keep_preview() {
  if @preview.take() is some(shape) { rearrange(shape) }
}

pub fn circle(index: Int) { @draft.tip = index }

pub fn rearrange(shape: Shape) { change(it => it.rearrange(shape)) }

// This is the one place where a step of Undo is recorded.
fn change(make_change: fn(edit Draft)) {
  change_and_save(it => {
    make_change(edit it)
    if it.is_step_from(@draft) { @history.record(@draft) }
  })
}

// A change that leaves the player's own tiles alone, as most in a borrowed run do, isn't saved,
// since it mustn't replace another tab's save.
fn change_and_save(make_change: fn(edit Draft)) {
  var next = copy @draft
  make_change(edit next)
  before = replace(edit @draft, next)
  if @draft.own_layout() != before.own_layout() { saves.keep_layout(@number, @draft) }
}

// The desert that's being played, and the tiles that have been set up in it.
import extra/undo
import widgets/toasts

import ../rules/draft { Draft, Shape }
import ../rules/flick
import ../rules/layout { Layout }
import ../rules/notation
import ../rules/pull { Pull, Snag }
import ../rules/puzzle { DesertNumber, generate }
import ../rules/spot { Spot }
import ../rules/score
import ../rules/stroke { Stroke, grasp, key_origin, origin, pick }
import ./address
import ./playback
import ./saves

// A pointer this near to where it was pressed hasn't pulled, since no hand is quite steady.
const tremor = 3

pub type Tool = draw | lift | reshape

type Grip = drawing(Stroke) | pulling(pull: Pull, pressed: Spot)

pub var number: DesertNumber = address.number
pub var puzzle = generate(@number)
var draft = Draft(saves.layout_in(@number, @puzzle.desert))
var history = undo.History<Draft>.new(max_steps: 200)
var drag: Grip? = none

// What a drag would leave if it ended now. It's shown in place of the draft's own tiles.
var preview: Shape? = none
pub var tool = Tool.draw
pub var shows_mirage = false

// Why the latest pull was refused. It's shown until the player does something else.
pub var snag: Snag? = none

// A key's pull is over at once, so its pins and forecasts stay for as long as a snag does.
var key_pull: Pull? = none

pub live layout = @preview?.layout else @draft.layout
pub live tip = @preview?.tip else @draft.tip
pub live desert = @puzzle.desert
pub live run = flick.play(@layout.tiles, playback.flicks)
pub live timings = score.timings(@layout, @run)
pub live duration = score.duration(@run)
pub live stars = score.stars(@timings)
pub live is_over = playback.now >= @duration
pub live can_flick = @is_over and flick.next_stalled(@layout.tiles, @run) is not none
pub live is_bare = @layout.tiles.size == 1
pub live is_borrowed = @draft.is_borrowed()
pub live would_replace_own = @draft.would_replace_own(@layout)
pub live is_dragging = @drag is not none
pub live shown_pull = if @drag is some(:pulling(held, _)) { some(held) } else { @key_pull }
pub live can_undo = @history.can_undo()
pub live can_redo = @history.can_redo()

task follow_address {
  restart on address.number, address.has_number, address.shared_tiles

  if address.number != @number { open(address.number) }
  is_link = address.shared_tiles != ""
  if is_link { receive(address.shared_tiles) }
  if is_link or not address.has_number { address.settle() }
}

fn open(wanted: DesertNumber) {
  prepare_to_edit()
  @number = wanted
  @puzzle = generate(wanted)
  @draft = Draft(saves.layout_in(wanted, @puzzle.desert))
  @history.clear()
  @tool = :draw
  @shows_mirage = false
}

task report_damage {
  restart on @number

  if saves.is_damaged(@number, @desert) {
    toasts.show("Some of the tiles that you saved here couldn't be set up again.", kind: :warning)
  }
}

// The player's own tiles stay saved until they keep this run.
fn receive(tiles: Str) {
  found = if address.has_number { notation.parse(@desert, tiles) } else { none }
  shared = found else {
    toasts.show(
      "The tiles in that link couldn't be read. It may have been cut short.",
      kind: :warning,
    )
    return
  }

  if @draft.is_borrowed() and shared == @layout { return }
  prepare_to_edit()
  change(it => it.receive(shared))
}

// Standing the tiles up first means that a push from while they were borrowed earns no stars.
pub fn keep_run() {
  prepare_to_edit()
  change(it => it.keep())
}

pub fn give_run_back() {
  prepare_to_edit()
  change(it => it.give_back())
}

// Once another tab has changed this desert, the tiles here are out of date, and so is every step of
// Undo. Saving any of them would erase that tab's work.
task follow_other_tabs {
  restart on saves.outside_changes

  saved = saves.newest_in(@number, @desert) else return
  if saved == @draft.own_layout() { return }
  cancel_drag()
  prepare_to_edit()
  @history.clear()
  stale = replace(edit @draft, Draft(saved))
  if stale.is_borrowed() { change(it => it.receive(stale.layout)) }
}

task award_stars {
  run while @is_over

  if not @draft.is_borrowed() { saves.keep_stars(@number, @draft, @stars) }
}

pub fn choose(chosen: Tool) {
  @tool = chosen
  forget_pull()
}

pub fn toggle_mirage() { @shows_mirage = not @shows_mirage }

pub fn push_or_stop() {
  was_playing = playback.is_playing
  prepare_to_edit()
  if not was_playing { playback.play(0, @duration) }
}

pub fn flick_stalled() {
  if not @can_flick { return }
  ended = @duration
  playback.add_flick()
  playback.play(ended, @duration)
}

pub fn press(spot: Spot) {
  picked = pick(@layout, spot)

  // After a push, a press on bare sand only stands the tiles up again.
  was_pushed = playback.is_pushed
  prepare_to_edit()
  if was_pushed and picked is none { return }
  if @tool == :reshape and picked is none { return }
  if @is_bare { @tool = :draw }
  match @tool {
    :reshape => if grasp(@layout, spot) is some(index) { begin_pull(index, spot) }
    :lift => if picked is some(index) { lift(index) }
    :draw => if origin(@layout, @tip, spot) is some(from) { begin_drag(from, spot) }
  }
}

fn begin_drag(from: Int, spot: Spot) {
  @drag = :drawing(Stroke { tip: from })
  drag_to(spot)
}

fn begin_pull(index: Int, pressed: Spot) {
  held = Pull(@layout, index) catch reason {
    @draft.tip = index
    @snag = reason
    return
  }

  @preview = held.at_rest()
  @drag = :pulling(held, pressed)
}

pub fn drag_to(spot: Spot) {
  match edit @drag {
    some(:drawing(stroke)) => {
      var drawn = copy @layout
      stroke.follow(edit drawn, spot)
      @preview = Shape { layout: drawn, tip: stroke.tip }
    }
    some(:pulling(pulled, pressed)) => {
      is_still = spot.is_within(tremor, pressed)
      {
        @preview = if is_still { pulled.at_rest() } else { pulled.shape_through(spot) }
        @snag = none
      } catch reason {
        @snag = reason
      }
    }
    none => {}
  }
}

fn forget_pull() {
  @snag = none
  @key_pull = none
}

pub fn finish_drag() {
  shape = @preview.take() else return
  cancel_drag()
  rearrange(shape)
}

pub fn cancel_drag() {
  forget_pull()
  @drag = none
  @preview = none
}

fn prepare_to_edit() {
  finish_drag()
  forget_pull()
  playback.stand_up()
}

// Stands one more tile, turned this far from the one at the tip.
pub fn steer(degrees: Int) {
  prepare_to_edit()
  var drawn = copy @layout, stroke = Stroke { tip: @tip }
  if stroke.step(edit drawn, @layout.tiles[@tip].heading + degrees) {
    rearrange(Shape { layout: drawn, tip: stroke.tip })
  }
}

// Lays tiles as a drag straight to `spot` would.
pub fn lead_to(spot: Spot) {
  prepare_to_edit()
  begin_drag(key_origin(@layout, @tip), spot)
  finish_drag()
}

// Pulls the tile at the tip this far to the line's right, or to its left if that's negative.
pub fn pull_aside(distance: Int) {
  prepare_to_edit()
  circled = @layout.tiles[@tip]
  aside = circled.spot.moved(circled.heading + 90, distance)
  {
    held = Pull(@layout, @tip)
    rearrange(held.shape_through(aside))
    @key_pull = held
  } catch reason {
    @snag = reason
  }
}

pub fn move_tip(steps: Int) {
  prepare_to_edit()
  @draft.tip = (@tip + steps).floor_mod(@layout.tiles.size)
}

pub fn lift(index: Int) {
  prepare_to_edit()
  var rest = copy @layout
  rest.lift(index)
  rearrange(Shape { layout: rest, tip: @layout.tiles[index].pusher else 0 })
  if @is_bare { @tool = :draw }
}

pub fn clear() { lift(0) }

pub fn go_back() {
  prepare_to_edit()
  change_and_save(it => @history.undo(edit it))
}

pub fn go_forward() {
  prepare_to_edit()
  change_and_save(it => @history.redo(edit it))
}

fn rearrange(shape: Shape) { change(it => it.rearrange(shape)) }

// This is the one place where a step of Undo is recorded.
fn change(make_change: fn(edit Draft)) {
  change_and_save(it => {
    make_change(edit it)
    if it.is_step_from(@draft) { @history.record(@draft) }
  })
}

// A change that leaves the player's own tiles alone, as most in a borrowed run do, isn't saved,
// since it mustn't replace another tab's save.
fn change_and_save(make_change: fn(edit Draft)) {
  var next = copy @draft
  make_change(edit next)
  before = replace(edit @draft, next)
  if @draft.own_layout() != before.own_layout() { saves.keep_layout(@number, @draft) }
}

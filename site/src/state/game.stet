// The desert that's being played, and its tiles. They change only here, where each change is made a
// step of Undo and saved as it needs. The page calls moves.stet, which first ends any drag or run.
import extra/undo

import ../rules/draft { Draft, Shape }
import ../rules/layout { Layout }
import ../rules/puzzle { DesertNumber, generate }
import ../rules/spot { Spot }
import ../rules/stroke { Stroke }
import ./address
import ./saves

pub var number: DesertNumber = address.number
pub var puzzle = generate(@number)
pub var draft = Draft(saves.layout_in(@number, @puzzle.desert))
var history = undo.History<Draft>.new(max_steps: 200)

// While `has_preview`, this is what a drag would leave if it ended now, and is shown in place of
// the draft. It isn't an optional, since the page can follow a record field by field, which spares
// it all work for a move of the pointer that lays nothing.
var preview = Shape { layout: @draft.layout, tip: @draft.tip }
var has_preview = false

pub live desert = @puzzle.desert
pub live layout = if @has_preview { @preview.layout } else { @draft.layout }
pub live tip = if @has_preview { @preview.tip } else { @draft.tip }
pub live is_bare = @layout.tiles.size == 1
pub live is_borrowed = @draft.is_borrowed()
pub live would_replace_own = @draft.would_replace_own(@layout)
pub live can_undo = @history.can_undo()
pub live can_redo = @history.can_redo()

pub fn open(wanted: DesertNumber) {
  @number = wanted
  @puzzle = generate(wanted)
  start_from(saves.layout_in(wanted, @puzzle.desert))
}

// Puts tiles that are already saved on the sand, with nothing to undo.
pub fn start_from(saved: Layout) {
  @draft = Draft(saved)
  @history.clear()
}

pub fn show_preview(take shape: Shape) {
  @preview = shape
  @has_preview = true
}

pub fn draw_in_preview(edit stroke: Stroke, pointer: Spot) {
  stroke.follow(edit @preview.layout, pointer)
  @preview.tip = stroke.tip
}

pub fn drop_preview() { @has_preview = false }

pub fn keep_preview() {
  if @has_preview { rearrange(@preview) }
  drop_preview()
}

pub fn circle(index: Int) { @draft.tip = index }

pub fn rearrange(shape: Shape) { change(it => it.rearrange(shape)) }

// Makes a change as one step of Undo, unless it leaves all but the circle as it was.
pub fn change(make_change: fn(edit Draft)) {
  change_and_save(it => {
    make_change(edit it)
    if it.is_step_from(@draft) { @history.record(@draft) }
  })
}

pub fn go_back() { change_and_save(it => @history.undo(edit it)) }

pub fn go_forward() { change_and_save(it => @history.redo(edit it)) }

// A change that leaves the player's own tiles alone, as most in a borrowed run do, isn't saved,
// since it mustn't replace another tab's save.
fn change_and_save(make_change: fn(edit Draft)) {
  var next = copy @draft
  make_change(edit next)
  before = replace(edit @draft, next)
  if @draft.own_layout() != before.own_layout() { saves.keep_layout(@number, @draft) }
}

// What comes to the game from outside the page: another desert's address, a link's run, and another
// tab's save.
import widgets/toasts

import ../rules/notation
import ./address
import ./game
import ./hand
import ./moves
import ./saves
import ./toolbox

task follow_address {
  restart on address.number, address.has_number, address.shared_tiles

  if address.number != game.number { travel() }
  is_link = address.shared_tiles != ""
  if is_link { receive(address.shared_tiles) }
  if is_link or not address.has_number { address.settle() }
}

fn travel() {
  moves.come_to_rest()
  game.open(address.number)
  toolbox.reset()
}

// The player's own tiles stay saved until they keep this run.
fn receive(tiles: Str) {
  found = if address.has_number { notation.parse(game.desert, tiles) } else { none }
  shared = found else {
    toasts.show(
      "The tiles in that link couldn't be read. It may have been cut short.",
      kind: :warning,
    )
    return
  }

  if game.is_borrowed and shared == game.layout { return }
  moves.come_to_rest()
  game.change(draft => draft.receive(shared))
}

task report_damage {
  restart on game.number

  if saves.is_damaged(game.number, game.desert) {
    toasts.show("Some of the tiles that you saved here couldn't be set up again.", kind: :warning)
  }
}

// Once another tab has changed this desert, the tiles here are out of date, and so are a drag and
// every step of Undo. Saving any of them would erase that tab's work.
task follow_other_tabs {
  restart on saves.outside_changes

  saved = saves.newest_in(game.number, game.desert) else return
  if saved == game.draft.own_layout() { return }
  hand.cancel()
  moves.come_to_rest()
  stale = copy game.draft
  game.start_from(saved)
  if stale.is_borrowed() { game.change(draft => draft.receive(stale.layout)) }
}

// The tiles that are on the sand, and whose they are. Undo brings back a whole Draft, so a run from
// a link is still known as one however the player returns to it.
import ./layout { Layout }

pub type Draft {
  pub layout: Layout,
  // The tile that was last laid or chosen, which a press on bare sand goes on from.
  pub tip: Int,
  // While `layout` is a run from a link, these are the player's own tiles.
  set_aside: Layout? = none,
}
  // Tiles that the player had set up stay set aside, until they keep the run or give it back.
  claim every method except [keep, give_back] {
    if (old @set_aside) is some(own) and own.tiles.size > 1 {
      identical(@set_aside, old @set_aside)
    }
  }

pub fn Draft.new(own: Layout) -> Draft {
  claim not result.is_borrowed() and identical(result.own_layout(), own)

  Draft { layout: own, tip: own.newest() }
}

// Whether this is a run from a link, which the player hasn't kept.
pub fn Draft.is_borrowed(self) -> Bool { @set_aside is not none }

pub fn Draft.own_layout(self) -> Layout {
  claim if not @is_borrowed() { identical(result, @layout) }

  @set_aside else @layout
}

// Whether keeping this run would replace tiles that the player has set up.
pub fn Draft.would_replace_own(self) -> Bool {
  @set_aside is some(own) and own.tiles.size > 1 and own != @layout
}

pub fn Draft.receive(edit self, shared: Layout) {
  claim @is_borrowed() and identical(@layout, shared)

  // The player's own tiles outlast any number of links.
  claim identical(@own_layout(), old @own_layout())

  self = Draft { layout: shared, tip: shared.newest(), set_aside: @own_layout() }
}

pub fn Draft.keep(edit self) {
  claim not @is_borrowed() and identical(@layout, old @layout)

  @set_aside = none
}

pub fn Draft.give_back(edit self) {
  claim not @is_borrowed() and identical(@layout, old @own_layout())

  if @set_aside is some(own) { self = Draft(own) }
}

// Returns whether the tiles differ from `before`. Such a change keeps a borrowed run for a player
// who has only the first tile, and so nothing to lose.
pub fn Draft.finish_change(edit self, before: Layout) -> Bool {
  spec has_nothing_to_lose = (old @own_layout()).tiles.size == 1
  claim result == (@layout != before) and identical(@layout, old @layout)
  claim if result and has_nothing_to_lose { not @is_borrowed() } else { identical(self, old self) }

  if @layout == before { return false }
  if @set_aside is some(own) and own.tiles.size == 1 { @set_aside = none }
  true
}

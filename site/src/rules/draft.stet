// The tiles that are on the sand, and whose they are. Undo brings back a whole Draft, so a run from
// a link is still known as one however the player returns to it.
import ./layout { Layout }

pub type Draft {
  pub layout: Layout,
  // The tile that was last laid or chosen, which a press on bare sand goes on from.
  pub tip: Int,
  // While `layout` is a run from a link, these are the player's own tiles.
  set_aside: Layout? = none,
}
  // Nothing that's done to a borrowed run replaces tiles that the player had set up.
  claim every method {
    if (old @set_aside) is some(own) and own.tiles.size > 1 {
      identical(@set_aside, old @set_aside)
    }
  }

pub fn Draft.new(own: Layout) -> Draft {
  claim not result.is_borrowed() and identical(result.own_layout(), own)

  Draft { layout: own, tip: own.newest() }
}

// Whether this is a run from a link, which the player hasn't changed.
pub fn Draft.is_borrowed(self) -> Bool { @set_aside is not none }

pub fn Draft.own_layout(self) -> Layout {
  claim if not @is_borrowed() { identical(result, @layout) }

  @set_aside else @layout
}

pub fn Draft.receive(edit self, shared: Layout) {
  claim @is_borrowed() and identical(@layout, shared)

  // The player's own tiles outlast any number of links.
  claim identical(@own_layout(), old @own_layout())

  self = Draft { layout: shared, tip: shared.newest(), set_aside: @own_layout() }
}

// Makes the tiles the player's own if they differ from `before`, and returns whether they do.
pub fn Draft.adopt_if_changed(edit self, before: Layout) -> Bool {
  claim result == (@layout != before) and identical(@layout, old @layout)
  claim if result { not @is_borrowed() } else { identical(self, old self) }

  if @layout == before { return false }
  @set_aside = none
  true
}

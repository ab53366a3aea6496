// The tiles that are on the sand, and whose they are. Undo brings back a whole Draft, so a run from
// a link is still known as one however the player returns to it.
import ./layout { Layout }

// What a move leaves on the sand: the tiles, and the one that's circled.
pub data Shape { layout: Layout, tip: Int }

pub type Draft {
  pub readonly layout: Layout,
  // The circled tile, which was last laid or chosen. The keys act on it, and so may a press on bare
  // sand, as `stroke.origin` says.
  pub tip: Int,
  // While `layout` is a run from a link, these are the player's own tiles.
  set_aside: Layout? = none,
}
  // Tiles that the player had set up stay set aside, until they keep the run or give it back.
  claim every method except [keep, give_back] {
    if (old @set_aside) is some(own) and own.tiles.size > 1 {
      identical(@set_aside, old @set_aside)
    }
  }

pub fn Draft.new(own: Layout) -> Draft {
  claim not result.is_borrowed() and identical(result.own_layout(), own)

  Draft { layout: own, tip: own.newest() }
}

// Whether this is a run from a link, which the player hasn't kept.
pub fn Draft.is_borrowed(self) -> Bool { @set_aside is not none }

pub fn Draft.own_layout(self) -> Layout {
  claim if not @is_borrowed() { identical(result, @layout) }

  @set_aside else @layout
}

// Whether keeping this run, with its tiles as `shown`, would replace tiles that the player has set
// up.
pub fn Draft.would_replace_own(self, shown: Layout) -> Bool {
  @set_aside is some(own) and own.tiles.size > 1 and own != shown
}

pub fn Draft.receive(edit self, shared: Layout) {
  claim @is_borrowed() and identical(@layout, shared)

  // The player's own tiles outlast any number of links.
  claim identical(@own_layout(), old @own_layout())

  self = Draft { layout: shared, tip: shared.newest(), set_aside: @own_layout() }
}

pub fn Draft.keep(edit self) {
  claim not @is_borrowed() and identical(@layout, old @layout)

  @set_aside = none
}

pub fn Draft.give_back(edit self) {
  claim not @is_borrowed() and identical(@layout, old @own_layout())

  if @set_aside is some(own) { self = Draft(own) }
}

// If the tiles differ, this keeps a borrowed run for a player who has only the first tile, and so
// nothing to lose.
pub fn Draft.rearrange(edit self, shape: Shape) {
  spec has_nothing_to_lose = (old @own_layout()).tiles.size == 1
  claim identical(@layout, shape.layout) and @tip == shape.tip
  claim if @layout != old @layout and has_nothing_to_lose {
    not @is_borrowed()
  } else {
    identical(@set_aside, old @set_aside)
  }

  if @set_aside is some(own) and own.tiles.size == 1 and shape.layout != @layout {
    @set_aside = none
  }

  @layout = shape.layout
  @tip = shape.tip
}

// Whether getting here from `before` is a step of Undo.
pub fn Draft.is_step_from(self, before: Draft) -> Bool {
  // Every change is one, except a move of the circle alone.
  claim result == (self != Draft { ..before, tip: @tip })

  @layout != before.layout or @set_aside != before.set_aside
}

// The desert's number is in the page's address, so that Back and bookmarks work.
import browser
import router

import ../rules/puzzle { DesertNumber }
import ./saves

// An address with no number opens where the player left off.
var default_number: DesertNumber = DesertNumber.of(saves.last_desert) else 1

pub live number = number_in_query() else @default_number
pub live has_number = number_in_query() is not none

fn number_in_query() -> DesertNumber? { DesertNumber.of(try (try router.query("desert")).to_int()) }

pub fn go_to(wanted: DesertNumber) { router.push("?desert={wanted}") }

// A shared link has its tiles after the `#`.
pub live shared_tiles = router.fragment()

pub fn link_to(tiles: Str) -> Text {
  "{window.origin}{window.location.pathname}?desert={@number}#{tiles}"
}

// Leaves just the number in the address, so that a reload or Back comes to the player's own tiles
// in this desert.
pub fn settle() { router.replace("?desert={@number}") }

task remember_visit {
  restart on @number

  saves.keep_last_desert(@number)
}

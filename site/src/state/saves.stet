// What the browser remembers of each desert.
import json { Json }
import storage

import ../rules/desert { Desert }
import ../rules/draft { Draft }
import ../rules/layout { Layout }
import ../rules/notation

data Progress { tiles: Text = "", stars: Int = 0 }
Progress is Json

// How many times another tab has saved.
pub var outside_changes = 0

live deserts = storage.slot("deserts", Map<Int, Progress>(), on.outside_change: count_change())

fn count_change() { @outside_changes += 1 }

fn tiles_in(number: Int) -> Text { @deserts.value.get(number)?.tiles else "" }

pub fn layout_in(number: Int, desert: Desert) -> Layout {
  notation.salvage(desert, tiles_in(number))
}

pub fn is_damaged(number: Int, desert: Desert) -> Bool {
  notation.parse(desert, tiles_in(number)) is none
}

// The tiles that an open desert should catch up with. There are none if its save is gone or
// damaged, or if this tab has tiles that it couldn't save.
pub fn newest_in(number: Int, desert: Desert) -> Layout? {
  if @deserts.has_failed { return none }
  notation.parse(desert, (try @deserts.value.get(number)).tiles)
}

pub fn best_stars(number: Int) -> Int { @deserts.value.get(number)?.stars else 0 }

// This takes the whole Draft, so that no caller can save a run from a link by mistake.
pub fn keep_layout(number: Int, played: Draft) {
  tiles = notation.write(played.own_layout())
  @deserts.change(all => all.get_or_insert(number, Progress {}).tiles = copy tiles)
}

pub fn keep_stars(number: Int, played: Draft, stars: Int) {
  proved require not played.is_borrowed()

  @deserts.change(all => {
    edit progress = all.get_or_insert(number, Progress {})
    progress.stars = max(progress.stars, stars)
  })
}

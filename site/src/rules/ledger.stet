// Each desert's tiles and best stars: those that the browser has saved, and those that this tab
// has yet to save. They're kept apart so that a late save can be merged with other tabs' work.
import json { Json }

pub data Progress { tiles: Text = "", stars: Int = 0 }
Progress is Json

pub type Save = Map<Int, Progress>

fn tiles_of(save: Save, number: Int) -> Text { save.get(number)?.tiles else "" }

fn stars_of(save: Save, number: Int) -> Int { save.get(number)?.stars else 0 }

pub type Ledger {
  pub readonly saved: Save,
  unsaved_tiles: Map<Int, Text> = Map(),
  unsaved_stars: Map<Int, Int> = Map(),
}
  // Only what the save lacks counts as unsaved.
  claim every number, tiles in @unsaved_tiles { tiles != tiles_of(@saved, number) }
  claim every number, stars in @unsaved_stars { stars > stars_of(@saved, number) }

pub fn Ledger.new(saved: Save) -> Ledger {
  claim identical(result.saved, saved) and result.is_saved()

  Ledger { saved }
}

pub fn Ledger.tiles_in(self, number: Int) -> Text {
  @unsaved_tiles.get(number) else tiles_of(@saved, number)
}

pub fn Ledger.stars_in(self, number: Int) -> Int {
  @unsaved_stars.get(number) else stars_of(@saved, number)
}

pub fn Ledger.is_saved(self) -> Bool {
  claim result == every number: Int {
    @tiles_in(number) == tiles_of(@saved, number) and @stars_in(number) == stars_of(@saved, number)
  }

  @unsaved_tiles.is_empty() and @unsaved_stars.is_empty()
}

pub fn Ledger.keep_tiles(edit self, number: Int, tiles: Text) {
  claim identical(@saved, old @saved) and @tiles_in(number) == tiles
  claim every other: Int {
    other == number or @tiles_in(other) == (old self).tiles_in(other)
  }

  claim every any_number: Int { @stars_in(any_number) == (old self).stars_in(any_number) }

  if tiles == tiles_of(@saved, number) {
    _ = @unsaved_tiles.swap_remove(number)
  } else {
    @unsaved_tiles[number] = tiles
  }
}

pub fn Ledger.keep_stars(edit self, number: Int, stars: Int) {
  claim identical(@saved, old @saved) and @stars_in(number) == max(stars, old @stars_in(number))
  claim every other: Int {
    other == number or @stars_in(other) == (old self).stars_in(other)
  }

  claim every any_number: Int { @tiles_in(any_number) == (old self).tiles_in(any_number) }

  if stars > @stars_in(number) { @unsaved_stars[number] = stars }
}

// Takes in what the browser has saved by now.
pub fn Ledger.take_up(edit self, newest: Save) {
  claim identical(@saved, newest)

  // Unsaved tiles give way only to tiles that have since been saved in their own desert.
  claim every number: Int {
    was_saved = tiles_of(old @saved, number)
    is_unsaved = (old self).tiles_in(number) != was_saved
    is_replaced = newest.has(number) and tiles_of(newest, number) != was_saved
    @tiles_in(number)
      == if is_unsaved and not is_replaced {
        (old self).tiles_in(number)
      } else {
        tiles_of(newest, number)
      }
  }

  // The better stars win, whichever tab earned them.
  claim every number: Int {
    best = (old self).stars_in(number)
    is_unsaved = best != stars_of(old @saved, number)
    @stars_in(number)
      == if is_unsaved { max(best, stars_of(newest, number)) } else { stars_of(newest, number) }
  }

  @unsaved_tiles.retain((number, tiles) => {
    is_replaced = newest.has(number) and tiles_of(newest, number) != tiles_of(@saved, number)
    not is_replaced and tiles != tiles_of(newest, number)
  })

  @unsaved_stars.retain((number, stars) => stars > stars_of(newest, number))
  @saved = newest
}

// What to save, so that nothing is left unsaved.
pub fn Ledger.merged(self) -> Save {
  claim every number: Int {
    tiles_of(result, number) == @tiles_in(number) and stars_of(result, number) == @stars_in(number)
  }

  // It erases no tiles in a desert that this tab hasn't changed, and lowers no stars.
  claim every number, progress in @saved {
    stars_of(result, number) >= progress.stars
      and (@unsaved_tiles.has(number) or tiles_of(result, number) == progress.tiles)
  }

  var all = copy @saved
  for number, tiles in @unsaved_tiles { all.get_or_insert(number, Progress {}).tiles = tiles }
  for number, stars in @unsaved_stars { all.get_or_insert(number, Progress {}).stars = stars }
  all
}

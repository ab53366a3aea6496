// All that the browser remembers. What it has no room for is tried again with each later change,
// and a notice shows meanwhile.
import storage
import widgets/toasts

import ../rules/desert { Desert }
import ../rules/draft { Draft }
import ../rules/layout { Layout }
import ../rules/ledger { Ledger, Progress }
import ../rules/notation

// A slot stops hearing other tabs once its save has failed, so the one that reads never saves.
live reader = storage.slot("deserts", Map<Int, Progress>(), on.outside_change: catch_up())
live writer = storage.slot("deserts", Map<Int, Progress>(), shows_notice: false)
live last_visit = storage.slot("last desert", 1, shows_notice: false)
live sound = storage.slot("sound", true, shows_notice: false)

var deserts = Ledger(@reader.value)

// How many times another tab has saved.
pub var outside_changes = 0

pub live last_desert = @last_visit.value
pub live is_sound_on = @sound.value

live is_saved = @deserts.is_saved() and not @last_visit.has_failed and not @sound.has_failed

pub fn layout_in(number: Int, desert: Desert) -> Layout {
  notation.salvage(desert, @deserts.tiles_in(number))
}

pub fn is_damaged(number: Int, desert: Desert) -> Bool {
  notation.parse(desert, @deserts.tiles_in(number)) is none
}

// The tiles that an open desert should catch up with. There are none if its save is gone or
// damaged.
pub fn newest_in(number: Int, desert: Desert) -> Layout? {
  if not @deserts.saved.has(number) { return none }
  notation.parse(desert, @deserts.tiles_in(number))
}

pub fn best_stars(number: Int) -> Int { @deserts.stars_in(number) }

// This takes the whole Draft, so that no caller can save a run from a link by mistake.
pub fn keep_layout(number: Int, played: Draft) {
  // A save that this tab has yet to hear of is older than these tiles, so it's taken up first.
  catch_up()
  @deserts.keep_tiles(number, notation.write(played.own_layout()))
  save()
}

pub fn keep_stars(number: Int, played: Draft, stars: Int) {
  proved require not played.is_borrowed()

  @deserts.keep_stars(number, stars)
  save()
}

pub fn keep_last_desert(number: Int) {
  @last_visit.set(number)
  save()
}

pub fn keep_sound(is_on: Bool) {
  @sound.set(is_on)
  save()
}

// The reader hears the writer too, which is no news.
fn catch_up() {
  @reader.read_again()
  if @reader.value == @deserts.saved { return }
  @deserts.take_up(@reader.value)
  @outside_changes += 1
}

fn save() {
  write_unsaved()
  warn()
}

fn write_unsaved() {
  catch_up()
  if not @deserts.is_saved() {
    merged = @deserts.merged()
    @writer.set(merged)
    if not @writer.has_failed { @deserts.take_up(merged) }
  }

  if @last_visit.has_failed { @last_visit.set(@last_visit.value) }
  if @sound.has_failed { @sound.set(@sound.value) }
}

// Only a toast that has a button can be taken back.
action warn() {
  skip if running

  message = "Your changes couldn't be saved on this device."
  while not @is_saved {
    if not await toasts.show_with_button(message, "Try again", kind: :error, duration: 0s) {
      return
    }

    write_unsaved()
  }
}

task withdraw_warning {
  run while @is_saved

  warn.stop()
}

// What a push does to the tiles on the sand. It's worked out whether or not they've been pushed, so
// until the run is over, all of this is a forecast.
import ../rules/flick
import ../rules/score
import ./game
import ./playback
import ./saves

pub live run = flick.play(game.layout.tiles, playback.flicks)
pub live timings = score.timings(game.layout, @run)
pub live duration = score.duration(@run)
pub live stars = score.stars(@timings)
pub live is_over = playback.now >= @duration
pub live can_flick = @is_over and flick.next_stalled(game.layout.tiles, @run) is not none

task award_stars {
  run while @is_over

  if not game.draft.is_borrowed() { saves.keep_stars(game.number, game.draft, @stars) }
}

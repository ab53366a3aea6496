// Says that the run on the sand is from a link, and lets the player keep it or give it back.
// On a phone, its words have to fit the height that borrowed.css gives.
import ../state/game
import ../state/moves

pub view BorrowedNotice() {
  if game.is_borrowed {
    <section class="borrowed" aria-label="Borrowed run">
      <p role="alert">
        <strong>"This run is borrowed, and isn't saved."</strong>
        if game.would_replace_own {
          " Keeping it replaces your own tiles."
        } else {
          " Keep it to earn stars."
        }
      </p>
      <button on.click={moves.keep_run()}>"Keep this run"</button>
      <button on.click={moves.give_run_back()}>"Back to my tiles"</button>
    </section>
  }
}

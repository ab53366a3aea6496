import widgets/toasts
import widgets/tooltips

import ./state/game
import ./state/keys
import ./state/outside  // It has only tasks, which start with the page.
import ./views/board { Board }
import ./views/borrowed { BorrowedNotice }
import ./views/coach { Coach }
import ./views/push { PushButtons }
import ./views/results { Results }
import ./views/tile_box { TileBox }
import ./views/timeline { Timeline }
import ./views/tools { Tools }
import ./views/top_bar { TopBar }

view Page() {
  <main class="dark" class.has-notice={game.is_borrowed} on.keydown={keys.press(event)}>
    <TopBar/>
    <div class="stage">
      <Board/>
      <Coach/>
      <Timeline/>
    </div>
    <aside>
      // This takes the focus when Flick or one of the notice's buttons is pressed, and so goes.
      <div class="actions" tabindex="-1">
        <PushButtons is_beside_notice={game.is_borrowed}/>
        <BorrowedNotice/>
      </div>
      <Results/>
      <TileBox/>
      <Tools/>
    </aside>
    <toasts.ToastList/>
    <tooltips.Tooltips/>
  </main>
}

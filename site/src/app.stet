import widgets/toasts
import widgets/tooltips

import ./state/keys
import ./views/board { Board }
import ./views/coach { Coach }
import ./views/push { PushButton }
import ./views/results { Results }
import ./views/tile_box { TileBox }
import ./views/timeline { Timeline }
import ./views/tools { Tools }
import ./views/top_bar { TopBar }

view Page() {
  <main class="dark" on.keydown={keys.press(event)}>
    <TopBar/>
    <div class="stage">
      <Board/>
      <Coach/>
      <Timeline/>
    </div>
    <aside>
      <PushButton/>
      <Results/>
      <TileBox/>
      <Tools/>
    </aside>
    <toasts.ToastList/>
    <tooltips.Tooltips/>
  </main>
}

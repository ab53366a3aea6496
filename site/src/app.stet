import ./views/board { Board }
import ./views/coach { Coach }
import ./views/push { PushButton }
import ./views/results { Results }
import ./views/tile_box { TileBox }
import ./views/timeline { Timeline }
import ./views/tools { Tools }

view Page() {
  <main class="dark">
    <header><h1>"Dominoes " <em>"Across the"</em> " Dunes"</h1></header>
    <div class="stage">
      <Board/>
      <Coach/>
      <Timeline/>
    </div>
    <aside>
      <PushButton/>
      <Results/>
      <TileBox/>
      <Tools/>
    </aside>
  </main>
}

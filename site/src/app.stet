import ./views/board { Board }
import ./views/push { PushButton }
import ./views/tile_box { TileBox }
import ./views/tools { Tools }

view Page() {
  <main class="dark">
    <header><h1>"Dominoes " <em>"Across the"</em> " Dunes"</h1></header>
    <div class="stage"><Board/></div>
    <aside>
      <PushButton/>
      <TileBox/>
      <Tools/>
    </aside>
  </main>
}

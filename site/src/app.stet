import ./rules/puzzle
import ./views/scenery { Scenery }

view Page() {
  <main class="dark">
    <Scenery desert={puzzle.generate(1).desert}/>
  </main>
}

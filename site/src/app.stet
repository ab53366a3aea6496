import ./views/board { Board }

view Page() {
  <main class="dark"><Board/></main>
}

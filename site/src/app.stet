import ./board { Board }

view Page() {
  <main class="light">
    <header><h1>"Pack the China Cat"</h1></header>
    <div class="bench"><Board/></div>
  </main>
}

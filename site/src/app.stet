import widgets/tooltips
import ./board { Board }
import ./shelf { Shelf }
import ./slip { Slip }

view Page() {
  <main class="light">
    <header><h1>"Pack the China Cat"</h1></header>
    <div class="bench"><Board/></div>
    <Slip/>
    <Shelf/>
    <tooltips.Tooltips/>
  </main>
}

import widgets/tooltips
import ./board { Board }
import ./help { HelpButton }
import ./shelf { Shelf }
import ./slip { Slip }
import ./sound { SoundButton }
import ./tools { Toolbar }

view Page() {
  <main class="light" on.keydown={tools.press_key(event)}>
    <header><h1>"Pack the China Cat"</h1><SoundButton/><HelpButton/></header>
    <div class="bench"><Board/><Toolbar/></div>
    <Slip/>
    <Shelf/>
    <tooltips.Tooltips/>
  </main>
}

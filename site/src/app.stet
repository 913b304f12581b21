import widgets/tooltips
import ./bench
import ./board { Board }
import ./help { HelpButton }
import ./hint_meter { Meter }
import ./hint_note { HintNote }
import ./shelf { Shelf }
import ./shop
import ./slip { Slip }
import ./sound { SoundButton }
import ./stockroom
import ./tools { Toolbar }

with sound.Speaker = sound.WebAudio {}

// Whatever the page does, a shipment is recorded only once its box has been sealed.
claim before shop.record_shipment() { bench.seal returned true }

// Only a move saves a box, and only opening an order reads one.
claim never uses stockroom.keep except [bench.make_move]
claim never uses stockroom.fetch except [bench.start]

// Only asking gives a hint, or charges for one.
claim never uses bench.show_hint except [shop.ask_for_hint]
claim never uses Meter.charge except [shop.ask_for_hint]

view Page() {
  <main class="light" on.keydown={tools.press_key(event)}>
    <header><h1>"Pack the China Cat"</h1><SoundButton/><HelpButton/></header>
    <div class="bench"><Board/><Toolbar/></div>
    <HintNote/>
    <Slip/>
    <Shelf/>
    <tooltips.Tooltips/>
  </main>
}

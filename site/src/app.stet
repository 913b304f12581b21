import widgets/tooltips
import ./bench
import ./board { Board }
import ./double_tap
import ./help { HelpButton }
import ./hint_meter { Meter }
import ./hint_note { HintNote }
import ./shelf { Shelf }
import ./shop
import ./slip { Slip }
import ./sound { SoundButton }
import ./stockroom
import ./till
import ./tools { Toolbar }

with sound.Speaker = sound.WebAudio {}

// Whatever the page does, a shipment is recorded only once its box has been sealed.
claim before shop.record_shipment(_) { bench.seal returned true }

// Only a move saves a box, and only opening an order reads one.
claim never uses stockroom.keep except [bench.make_move]
claim never uses stockroom.fetch except [bench.start]

// Only asking gives a hint, or charges for one.
claim never uses bench.show_hint except [till.ask_for_hint]
claim never uses Meter.charge except [till.ask_for_hint]

// The board never takes a press without first ruling out a button's double tap.
claim before bench.press(_, _, _) { double_tap.is_second returned false }

view Page() {
  <main class="light" on.keydown={tools.press_key(event)}>
    <header><h1>"Pack the China Cat"</h1><SoundButton/><HelpButton/></header>
    <div class="bench"><Board/><Toolbar/></div>
    <HintNote/>
    <Slip/>
    <Shelf/>
    <tooltips.Tooltips/>
  </main>
}

// The order that's on the bench, and those that have been shipped.
import page
import storage
import ./bench
import ./grip
import ./hint_meter { Meter }
import ./ledger { Bill, Ledger }
import ./orders { Number, Order }
import ./weak_way { weak_way }

live saved = storage.slot("ledger", Ledger())
live other_tabs = storage.watch(hint_meter.key_prefix, on.outside_change: count_hints())

var meter = Meter(page.uuid())
var hints: Size = 0

// A sealed box's bill stays as it was paid, even if another tab goes on to take a hint.
var paid_hints: Size = 0
live billed_hints = if bench.is_sealed { @paid_hints } else { @hints }

pub var order = Order(1)

pub live books = @saved.value
pub live firmness = grip.grip(bench.packing.pushes())
pub live bill = Bill(bench.packing, @order.terms.firm_grip, hints: @billed_hints)

pub live weak_glide = if bench.is_sealed {
  none
} else {
  weak_way(bench.packing, @order.terms.firm_grip)
}

// Whatever the player does, Undo included, the box holds this order's cat and its deal of wedges.
tested claim bench.packing.dealt == @order.terms.dealt

tested claim bench.packing.cat.pose == @order.cat.pose
  and bench.packing.cat.angle == @order.cat.angle

task resume { take_order(@books.first_unshipped()) }

fn take_order(number: Number) {
  claim Storage.set never called

  @order = Order(number)
  bench.start(@order)
  count_hints()
}

fn count_hints() { @hints = @meter.count(@order.number) }

// The box that's on the bench slides away first. Choosing its own order keeps it, or calls it back.
pub action change_order(number: Number) {
  restart if running

  if number == @order.number { return }
  Window.scroll_into_view("board")
  await sleep(400ms)
  take_order(number)
}

pub fn ask_for_hint() {
  // A hint that's to be paid for is charged once, to the order that it was given for.
  claim Meter.charge.calls.size == if bench.show_hint returned true { 1 } else { 0 }
  claim before Meter.charge(_, number) {
    last bench.show_hint(asked) returned true and asked.number == number
  }

  // Nobody is given a hint, or pays for one, in a box that's on its way out.
  claim if old change_order.running { Meter.charge never called }
  claim bench.show_hint.calls.size == if old change_order.running { 0 } else { 1 }

  if change_order.running { return }
  if bench.show_hint(@order) { @meter.charge(@order.number) }
  count_hints()
  Window.scroll_into_view("hint-note")
}

pub fn ship() {
  // On a phone, the button is a long way below the box.
  Window.scroll_into_view("board")
  if not bench.seal() { return }
  record_shipment()
}

pub fn record_shipment() {
  // This tab may not have heard of another's latest hint.
  count_hints()
  @paid_hints = @hints
  (number, parcel, firm_grip, charged) =
    (@order.number, bench.packing, @order.terms.firm_grip, @paid_hints)
  @saved.change(it => it.ship(number, parcel, firm_grip, charged))
}

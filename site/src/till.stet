// The bill for the order that's on the bench. Hints are charged to it, and shipping settles it.
import page
import storage
import ./bench
import ./hint_meter { Meter }
import ./ledger { Bill }
import ./shop

var meter = Meter(page.uuid())

// The order's hints, from every tab and visit. A live value can't read the browser's storage, so
// this is the meter's last reading. It's read again when an order opens, when another tab takes a
// hint, and when this one asks or ships.
var hints: Size = 0

// A sealed box's bill stays as it was paid, even if another tab goes on to take a hint.
var paid_bill: Bill? = none

live other_tabs = storage.watch(hint_meter.key_prefix, on.outside_change: read_meter())

pub live bill = if bench.is_sealed and @paid_bill is some(paid) { paid } else { bill_so_far() }

task follow_order {
  restart on shop.order.number

  read_meter()
}

fn read_meter() {
  claim Storage.set never called

  @hints = @meter.count(shop.order.number)
}

fn bill_so_far() -> Bill {
  Bill(bench.packing, shop.order.terms.firm_grip, hints: @hints)
}

pub fn ask_for_hint() {
  // A hint that's to be paid for is charged once, to the order that it was given for.
  claim Meter.charge.calls.size == if bench.show_hint returned true { 1 } else { 0 }
  claim before Meter.charge(_, number) {
    last bench.show_hint(asked) returned true and asked.number == number
  }

  // Nobody is given a hint, or pays for one, in a box that's on its way out.
  claim if old shop.change_order.running { Meter.charge never called }
  claim bench.show_hint.calls.size == if old shop.change_order.running { 0 } else { 1 }

  if shop.change_order.running { return }
  if bench.show_hint(shop.order) { @meter.charge(shop.order.number) }
  read_meter()
  Window.scroll_into_view("hint-note")
}

pub fn ship() {
  // On a phone, the button is a long way below the box.
  Window.scroll_into_view("board")
  if not bench.seal() { return }

  // This tab may not have heard of another's latest hint.
  read_meter()
  @paid_bill = bill_so_far()
  shop.record_shipment(@hints)
}

// The order that's on the bench, and those that have been shipped.
import storage
import ./bench
import ./ledger { Ledger }
import ./orders { Number, Order }

live saved = storage.slot("ledger", Ledger())

pub var order = Order(1)

pub live books = @saved.value

// Whatever the player does, Undo included, the box holds this order's cat and its deal of wedges.
tested claim bench.packing.dealt == @order.terms.dealt

tested claim bench.packing.cat.pose == @order.cat.pose
  and bench.packing.cat.angle == @order.cat.angle

task resume { take_order(@books.first_unshipped()) }

fn take_order(number: Number) {
  claim Storage.set never called

  @order = Order(number)
  bench.start(@order)
}

// The box that's on the bench slides away first. Choosing its own order keeps it, or calls it back.
pub action change_order(number: Number) {
  restart if running

  if number == @order.number { return }
  Window.scroll_into_view("board")
  await sleep(400ms)
  take_order(number)
}

pub fn record_shipment(hints: Size) {
  (number, parcel, firm_grip) = (@order.number, bench.packing, @order.terms.firm_grip)
  @saved.change(it => it.ship(number, parcel, firm_grip, hints))
}

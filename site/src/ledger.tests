import ./orders { Order }

test "a bill is the fee, less the foam, plus any tip" {
  (wedges, is_firm, profit, stars) =
    each((4, true, 12, 3), (4, false, 8, 2), (6, true, 6, 2), (5, false, 5, 1))
  bill = Bill { wedges: Size(wedges), is_firm }
  expect bill.profit() == profit and bill.stars() == stars
}

test "only a held cat is shipped, and shipping her twice pays once" {
  order = Order(1)
  var ledger = Ledger(), parcel = Parcel(order.cat, 6)
  for slot, wedge in order.plan {
    ledger.ship(1, parcel, 15)
    expect ledger.takings() == 0 and ledger.first_unshipped() == 1
    expect parcel.put(slot, wedge) is none
  }

  ledger.ship(1, parcel, 100)
  expect ledger.takings() == 8 and ledger.first_unshipped() == 2
  ledger.ship(1, parcel, 15)
  ledger.ship(1, parcel, 100)
  expect ledger.takings() == 12
  expect Bill(parcel, grip(parcel.pushes())).is_firm
  expect not Bill(parcel, grip(parcel.pushes()) + 1).is_firm
}

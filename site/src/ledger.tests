import json
import ./orders { Order }
import ./wedge { Wedge }

test "a bill is the fee, less the foam, plus any tip" {
  (wedges, is_firm, profit, stars) =
    each((4, true, 12, 3), (4, false, 8, 2), (6, true, 6, 2), (5, false, 5, 1))
  bill = Bill { wedges: Size(wedges), is_firm }
  expect bill.profit() == profit and bill.stars() == stars
}

test "hints take a dollar each, as far as the rest of the bill goes, and no stars" {
  (wedges, is_firm, hints, cost, profit) = each(
    (4, true, 1, 1, 11),
    (4, true, 11, 11, 1),
    (4, true, 13, 12, 0),
    (6, false, 2, 2, 0),
    (6, false, 3, 2, 0),
    (7, false, 3, 0, -1),
  )

  bill = Bill { wedges: Size(wedges), is_firm, hints: Size(hints) }
  expect bill.hint_cost() == cost and bill.profit() == profit
  expect bill.stars() == Bill { ..bill, hints: 0 }.stars()
}

test "only a held cat is shipped, and shipping her twice pays once" {
  order = Order(1)
  var ledger = Ledger(), parcel = Parcel(order.cat, 6)
  for slot, wedge in order.plan {
    ledger.ship(1, parcel, 15, 0)
    expect ledger.takings() == 0 and ledger.first_unshipped() == 1
    expect parcel.put(slot, wedge) is none
  }

  ledger.ship(1, parcel, 100, 0)
  expect ledger.takings() == 8 and ledger.first_unshipped() == 2
  ledger.ship(1, parcel, 15, 0)
  ledger.ship(1, parcel, 100, 0)
  expect ledger.takings() == 12
  expect Bill(parcel, grip(parcel.pushes())).is_firm
  expect not Bill(parcel, grip(parcel.pushes()) + 1).is_firm
}

// Ships the first cat with so many wedges, against a grip that she either reaches or can't.
fn ship_as(edit ledger: Ledger, number: Int, bill: Bill) {
  order = Order(1)
  var parcel = Parcel(order.cat, bill.wedges)
  for slot in 0..bill.wedges {
    wedge = order.plan.get(slot)
      else parcel.next_opening(slot, Wedge { spot: 0 }, 1)
      else panic("it's full")
    expect parcel.put(slot, wedge) is none
  }

  ledger.ship(number, parcel, if bill.is_firm { 1 } else { 100 }, bill.hints)
}

test "of any two bills that an order allows, the best money and the best stars are both kept" {
  first = Bill { wedges: each(4, 5, 6), is_firm: each(false, true) }
  second = Bill { wedges: each(4, 5, 6), is_firm: each(false, true), hints: each(0, 1, 5, 20) }
  var ledger = Ledger()
  ship_as(edit ledger, 1, Bill { wedges: 6, is_firm: false })
  ship_as(edit ledger, 3, first)
  ship_as(edit ledger, 3, second)
  expect ledger.best_starred[3].stars() == max(first.stars(), second.stars())
  expect ledger.takings() == 2 + max(first.profit(), second.profit())
  expect ledger.first_unshipped() == 2
}

// No order deals seven wedges today, but one that did would allow this.
test "a bill that pays more but has fewer stars doesn't take a star away" {
  var ledger = Ledger()
  ship_as(edit ledger, 1, Bill { wedges: 7, is_firm: true })
  ship_as(edit ledger, 1, Bill { wedges: 5, is_firm: false })
  expect ledger.best_starred[1].stars() == 2
}

test "a new star that pays less joins the money in a ledger from before hints had a price" {
  var ledger = json.decode_saved<Ledger>(`{"best":[[1,{"wedges":4,"is_firm":false}]]}`)
  expect ledger.stars(1) == 2 and ledger.takings() == 8
  for (hints, takings) in [(5, 8), (6, 8), (3, 9)] {
    ship_as(edit ledger, 1, Bill { wedges: 4, is_firm: true, hints: Size(hints) })
    ledger = json.decode_saved<Ledger>(json.encode(ledger))
    expect ledger.stars(1) == 3 and ledger.takings() == takings
  }
}

test "a ledger is written under the names that earlier pages read" {
  var ledger = Ledger()
  ship_as(edit ledger, 1, Bill { wedges: 4, is_firm: false })
  ship_as(edit ledger, 1, Bill { wedges: 4, is_firm: true, hints: 5 })
  expect json.encode(ledger)
    == `{"best":[[1,{"wedges":4,"is_firm":true,"hints":5}]],`
      + `"best_paid":[[1,{"wedges":4,"is_firm":false,"hints":0}]]}`
}

// What a parcel earns, and the record of those that have been shipped.
import json { Json }
import ./grip { grip }
import ./parcel { Parcel }
import ./planner { fewest_wedges }

pub const fee = 20
pub const wedge_price = 3
pub const tip = 4

pub data Bill { wedges: Size, is_firm: Bool }
pub Bill is Json

pub fn Bill.new(parcel: Parcel, firm_grip: Int) -> Bill {
  // Every wedge in the box is paid for, and none that's in the tray.
  claim result.wedges == parcel.dealt - parcel.left()
  claim result.is_firm == (grip(parcel.pushes()) >= firm_grip)

  Bill { wedges: parcel.placed().size, is_firm: grip(parcel.pushes()) >= firm_grip }
}

pub fn Bill.foam_cost(self) -> Int { wedge_price * @wedges }

pub fn Bill.earned_tip(self) -> Int {
  if @is_firm { tip } else { 0 }
}

pub fn Bill.profit(self) -> Int {
  claim result == 20 - 3 * @wedges + if @is_firm { 4 } else { 0 }

  fee - @foam_cost() + @earned_tip()
}

pub fn Bill.is_thrifty(self) -> Bool { @wedges <= fewest_wedges }

// There's a star for shipping her, one for thrift and one for a firm grip.
pub fn Bill.stars(self) -> Int {
  claim 1 <= result <= 3
  claim (result >= 2) == (@wedges <= 4 or @is_firm)
  claim (result == 3) == (@wedges <= 4 and @is_firm)

  1 + [@is_thrifty(), @is_firm].count(is_met => is_met)
}

spec fn improves(bill: Bill, earlier: Bill) -> Bool {
  bill != earlier and bill.profit() >= earlier.profit() and bill.stars() >= earlier.stars()
}

// The best bill for each order that has been shipped, by the order's number.
pub type Ledger { pub readonly best: Map<Int, Bill> = Map() }
pub Ledger is Json

pub fn Ledger.new() -> Ledger { Ledger {} }

pub fn Ledger.ship(edit self, number: Int, parcel: Parcel, firm_grip: Int) {
  claim if parcel.passes() { @best.has(number) } else { identical(self, old self) }
  claim every shipped, _ in @best { shipped == number or (old @best).has(shipped) }

  // This order gets this parcel's bill, unless that's no better. No other order changes.
  spec offered = Bill(parcel, firm_grip)
  claim if parcel.passes() {
    if (old @best).get(number) is some(before) and not improves(offered, before) {
      @best.get(number) == before
    } else {
      @best.get(number) == offered
    }
  }

  claim every other: Int {
    other == number or @best.get(other) == (old @best).get(other)
  }

  // Packing a cat again never costs the player the money or the stars that they'd earned.
  claim every shipped, before in old @best {
    @best.get(shipped) is some(after)
      and after.profit() >= before.profit()
      and after.stars() >= before.stars()
  }

  if not parcel.passes() { return }
  bill = Bill(parcel, firm_grip)
  if @best.get(number) is some(earlier) {
    if earlier.profit() >= bill.profit() or earlier.stars() > bill.stars() { return }
  }

  @best[number] = bill
}

pub fn Ledger.takings(self) -> Int { @best.values().sum(bill => bill.profit()) }

pub fn Ledger.first_unshipped(self) -> Int {
  claim result >= 1 and not @best.has(result)
  claim every earlier in 1..result { @best.has(earlier) }

  var number = 1
  while @best.has(number) { number += 1 }

  number
}

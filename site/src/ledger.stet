// What a parcel earns, and the record of those that have been shipped.
import json { Json }
import ./grip { grip }
import ./parcel { Parcel }
import ./planner { fewest_wedges }

pub const fee = 20
pub const wedge_price = 3
pub const tip = 4

pub data Bill { wedges: Size, is_firm: Bool }
pub Bill is Json

pub fn Bill.new(parcel: Parcel, firm_grip: Int) -> Bill {
  // Every wedge in the box is paid for, and none that's in the tray.
  claim result.wedges == parcel.dealt - parcel.left()

  Bill { wedges: parcel.placed().size, is_firm: grip(parcel.pushes()) >= firm_grip }
}

pub fn Bill.foam_cost(self) -> Int { wedge_price * @wedges }

pub fn Bill.earned_tip(self) -> Int {
  if @is_firm { tip } else { 0 }
}

pub fn Bill.profit(self) -> Int { fee - @foam_cost() + @earned_tip() }
pub fn Bill.is_thrifty(self) -> Bool { @wedges <= fewest_wedges }

// There's a star for shipping her, one for thrift and one for a firm grip.
pub fn Bill.stars(self) -> Int { 1 + [@is_thrifty(), @is_firm].count(is_met => is_met) }

// The best bill for each order that has been shipped, by the order's number.
pub type Ledger { pub readonly best: Map<Int, Bill> = Map() }
pub Ledger is Json

pub fn Ledger.new() -> Ledger { Ledger {} }

pub fn Ledger.ship(edit self, number: Int, parcel: Parcel, firm_grip: Int) {
  claim if parcel.passes() { @best.has(number) } else { identical(self, old self) }
  claim every shipped, _ in @best { shipped == number or (old @best).has(shipped) }

  // Packing a cat again never costs the player what they'd earned.
  claim every shipped, before in old @best {
    @best.get(shipped) is some(after) and after.profit() >= before.profit()
  }

  if not parcel.passes() { return }
  bill = Bill(parcel, firm_grip)
  if @best.get(number) is some(earlier) and earlier.profit() >= bill.profit() { return }
  @best[number] = bill
}

pub fn Ledger.takings(self) -> Int { @best.values().sum(bill => bill.profit()) }

pub fn Ledger.first_unshipped(self) -> Int {
  var number = 1
  while @best.has(number) { number += 1 }

  number
}

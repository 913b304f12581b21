// What a parcel earns, and the record of those that have been shipped.
import json { Json }
import ./grip { grip }
import ./parcel { Parcel }
import ./planner { fewest_wedges }

pub const fee = 20
pub const wedge_price = 3
pub const hint_price = 1
pub const tip = 4

pub data Bill { wedges: Size, is_firm: Bool, hints: Size = 0 }
pub Bill is Json

pub fn Bill.new(parcel: Parcel, firm_grip: Int, hints: Size = 0) -> Bill {
  // Every wedge in the box is paid for, and none that's in the tray.
  claim result.wedges == parcel.dealt - parcel.left()
  claim result.is_firm == (grip(parcel.pushes()) >= firm_grip)
  claim result.hints == hints

  Bill { wedges: parcel.placed().size, is_firm: grip(parcel.pushes()) >= firm_grip, hints }
}

pub fn Bill.foam_cost(self) -> Int { wedge_price * @wedges }

pub fn Bill.earned_tip(self) -> Int {
  if @is_firm { tip } else { 0 }
}

fn Bill.before_hints(self) -> Int {
  claim result == 20 - 3 * @wedges + if @is_firm { 4 } else { 0 }

  fee - @foam_cost() + @earned_tip()
}

// Hints take no more than the rest of the bill leaves.
pub fn Bill.hint_cost(self) -> Int {
  claim 0 <= result <= @hints
  claim result == @hints or result == max(@before_hints(), 0)

  min(hint_price * @hints, max(@before_hints(), 0))
}

pub fn Bill.profit(self) -> Int {
  // The bill's lines add up to what the player keeps.
  claim result == fee - @foam_cost() - @hint_cost() + @earned_tip()

  // However many hints they take, they never pay to ship a box of up to six wedges.
  claim if @wedges <= 6 { result >= 0 }

  @before_hints() - @hint_cost()
}

pub fn Bill.is_thrifty(self) -> Bool { @wedges <= fewest_wedges }

// There's a star for shipping her, one for thrift and one for a firm grip.
pub fn Bill.stars(self) -> Int {
  claim 1 <= result <= 3
  claim (result >= 2) == (@wedges <= 4 or @is_firm)
  claim (result == 3) == (@wedges <= 4 and @is_firm)

  1 + [@is_thrifty(), @is_firm].count(is_met => is_met)
}

// Two bills for each shipped order, by its number: the one with the most stars, and the one that
// paid most. Hints can make them differ. A ledger from before hints had a price has only the first,
// which was then both, and is still saved as "best".
pub type Ledger {
  pub readonly best_starred: Map<Int, Bill> = Map(),
  best_paid: Map<Int, Bill> = Map(),
}

pub Ledger is Json { best_starred as "best" }

pub fn Ledger.new() -> Ledger { Ledger {} }

// These are none until the order has been shipped.
pub fn Ledger.stars(self, number: Int) -> Int? { @best_starred.get(number)?.stars() }
pub fn Ledger.earned(self, number: Int) -> Int? { @paid_bill(number)?.profit() }

fn Ledger.paid_bill(self, number: Int) -> Bill? {
  starred = try @best_starred.get(number)
  @best_paid.get(number) else starred
}

pub fn Ledger.ship(edit self, number: Int, parcel: Parcel, firm_grip: Int, hints: Size) {
  claim if parcel.passes() { @best_starred.has(number) } else { identical(self, old self) }
  claim every shipped, _ in @best_starred { shipped == number or (old @best_starred).has(shipped) }

  // This order gets this parcel's stars unless it had more, and its money unless it had more.
  spec offered = Bill(parcel, firm_grip, hints: hints)
  claim if parcel.passes() {
    @stars(number) == max(offered.stars(), old @stars(number) else 0)
      and @earned(number) == max(offered.profit(), old @earned(number) else offered.profit())
  }

  // No other order changes.
  claim every other: Int {
    other == number
      or (@best_starred.get(other) == (old @best_starred).get(other)
        and @earned(other) == (old self).earned(other))
  }

  // Packing a cat again never costs the player the money or the stars that they'd earned.
  claim every shipped, before in old @best_starred {
    @best_starred.get(shipped) is some(after)
      and after.stars() >= before.stars()
      and (@earned(shipped), (old self).earned(shipped)) is (some(now), some(earlier))
      and now >= earlier
  }

  if not parcel.passes() { return }
  bill = Bill(parcel, firm_grip, hints: hints)
  (paid, starred) = (@paid_bill(number) else bill, @best_starred.get(number) else bill)
  @best_paid[number] = if bill.profit() > paid.profit() { bill } else { paid }
  @best_starred[number] = if bill.stars() > starred.stars() { bill } else { starred }
}

pub fn Ledger.takings(self) -> Int {
  @best_starred.keys().filter_map(number => @earned(number)).sum()
}

pub fn Ledger.first_unshipped(self) -> Int {
  claim result >= 1 and not @best_starred.has(result)
  claim every earlier in 1..result { @best_starred.has(earlier) }

  var number = 1
  while @best_starred.has(number) { number += 1 }

  number
}

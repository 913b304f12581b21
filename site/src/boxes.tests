// Makes boxes for the tests of hints, and judges them with nothing but the game's plain rules.
import random { Rng }
import ./grip { grip }
import ./orders { Order }
import ./parcel { Parcel }
import ./wedge { Wedge }

pub fn packed(order: Order, wedges: [Wedge]) -> Parcel {
  var parcel = Parcel(order.cat, order.terms.dealt)
  for slot, wedge in wedges { expect parcel.put(slot, wedge) is none }

  parcel
}

// Adds wedges anywhere, until there are so many in the box.
pub fn scattered(order: Order, first: [Wedge], count: Int, edit rng: Rng) -> Parcel {
  var parcel = packed(order, first)
  while parcel.placed().size < count {
    wedge = Wedge { spot: rng.below(order.cat.spots.size) }.turned(rng.between(-30, 30))
    _ = parcel.put(parcel.placed().size, wedge)
  }

  parcel
}

pub fn earns_three_stars(parcel: Parcel, order: Order) -> Bool {
  parcel.placed().size == 4 and grip(parcel.pushes()) >= order.terms.firm_grip
}

// Sets wedges side by side, as close as they'll go, which leaves them in each other's way.
pub fn huddled(order: Order, from: Int, count: Int, edit rng: Rng) -> Parcel {
  var parcel = packed(order, [])
  for slot in 0..count {
    start = Wedge { spot: from }.turned(rng.between(-30, 30))
    expect parcel.put(slot, parcel.next_opening(slot, start, 1) else panic("it's full")) is none
  }

  parcel
}

import random
import ./boxes { earns_three_stars, huddled, packed, scattered }

// Makes the hinted moves until there are none, checks each, and returns how many there were.
fn follow(edit parcel: Parcel, order: Order) -> Int {
  for made in 0..=6 {
    :make(move) = Hint(parcel, order) else {
      expect earns_three_stars(parcel, order)
      return made
    }

    expect not earns_three_stars(parcel, order)
    expect parcel.slots[move.slot] == move.from and move.from != move.to
    if move.to is some(wedge) {
      expect parcel.put(move.slot, wedge) is none
    } else {
      parcel.take_back(move.slot)
    }

    expect grip(parcel.pushes()) == move.grip
  }

  panic("six moves weren't enough")
}

test "from an empty box, hints earn three stars in four moves, and keep off gold and cracks" {
  set_time_limit(120s)
  order = Order(each(1..=12))
  var parcel = packed(order, [])
  expect follow(edit parcel, order) == 4
  expect parcel.placed().all(wedge => order.cat.spots[wedge.spot].part == :body)
}

test "from any box, hints earn three stars within six moves, and move no wedge twice" {
  set_time_limit(120s)
  order = Order(each(1..=18))
  var rng = random.new(order.number)
  for count in 1..=order.terms.dealt {
    over_plan = order.plan[count % 4].spot - 20
    for start in [
      scattered(order, [], count, edit rng),
      huddled(order, over_plan, count, edit rng),
    ] {
      var parcel = copy start
      moves = follow(edit parcel, order)
      expect moves == max(count, 4) - parcel.placed().count(wedge => start.placed().has(wedge))
    }
  }
}

test "the same wedges get the same hint, whichever slots they're in" {
  set_time_limit(120s)
  order = Order(each(1..=7))
  var rng = random.new(order.number)
  for count in 1..=order.terms.dealt {
    parcel = scattered(order, [], count, edit rng)
    var slots = copy parcel.slots
    rng.shuffle(edit slots)
    (first, second) = (Hint(parcel, order).move(), Hint(parcel.repacked(slots), order).move())
    expect first.map(move => (move.from, move.to)) == second.map(move => (move.from, move.to))
  }
}

// How far a move takes a placed wedge's tip, squared, and then the grip, so that less is better.
fn cost(parcel: Parcel, slot: Int, to: Wedge?, gives: Int) -> (F64, Int) {
  (some(before), some(after)) = (parcel.slots[slot], to) else return (0.0, -gives)
  way = after.stance(parcel.cat).tip - before.stance(parcel.cat).tip
  (way.dot(way), -gives)
}

// The least cost of any one move that earns three stars. This finds it the slow way, by trying
// every move that a player could make.
fn least_cost_of_winning(parcel: Parcel, order: Order) -> (F64, Int)? {
  var costs = List<(F64, Int)>()
  for slot in 0..parcel.dealt {
    if parcel.slots[slot] is none and slot != parcel.spare() { continue }
    var rest = copy parcel
    rest.take_back(slot)
    pushes = rest.pushes()
    if earns_three_stars(rest, order) { costs.push(cost(parcel, slot, none, grip(pushes))) }
    if pushes.size != 3 { continue }
    for spot in 0..parcel.cat.spots.size {
      for tilt in -30..=30 {
        wedge = Wedge { spot, tilt }
        gives = grip(pushes + [wedge.contact(parcel.cat).push()])
        if gives >= order.terms.firm_grip and rest.refusal(slot, wedge) is none {
          costs.push(cost(parcel, slot, wedge, gives))
        }
      }
    }
  }

  costs.min()
}

test "if any one move earns three stars, the hint is the shortest such move, and then the firmest" {
  set_time_limit(120s)
  order = Order(each(1..=12))
  var rng = random.new(order.number), winnable = 0
  for (shared, count) in [(0, 3), (2, 3), (3, 3), (0, 4), (2, 4), (3, 4), (3, 5), (4, 5)] {
    parcel = scattered(order, order.plan[..shared], min(count, order.terms.dealt), edit rng)
    move = Hint(parcel, order).move() else continue
    least = least_cost_of_winning(parcel, order) else continue
    winnable += 1
    expect cost(parcel, move.slot, move.to, move.grip) == least
    var after = copy parcel
    expect follow(edit after, order) == 1
  }

  expect winnable >= 2
}

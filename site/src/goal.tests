import random
import ./boxes { earns_three_stars, packed, scattered }

test "a goal keeps as many wedges as the box shares with a packing that's known to be firm" {
  set_time_limit(120s)
  order = Order(each(1..=12))
  var rng = random.new(order.number)
  for shared in 0..=4 {
    for count in shared..=order.terms.dealt {
      parcel = scattered(order, order.plan[..shared], count, edit rng)
      goal = nearest_goal(parcel, order)
      expect earns_three_stars(packed(order, goal), order)
      expect goal.count(wedge => parcel.placed().has(wedge)) >= shared
    }
  }
}

test "a wedge that's part of no firm packing in the sample isn't kept" {
  order = Order(6)
  expect nearest_goal(packed(order, [Wedge { spot: 391, tilt: 27 }]), order)
    .all(wedge => order.plan.has(wedge))
}

test "a goal never has two places under one stray" {
  order = Order(1)
  (left, stray, right) = (Wedge { spot: 427 }, Wedge { spot: 419 }, Wedge { spot: 411 })
  (first, second) = (Candidate(left, order.cat), Candidate(right, order.cat))
  expect Search(packed(order, [left]), order).go_together(first, second)
  expect not Search(packed(order, [stray]), order).go_together(first, second)
}

// Such a packing is a goal whatever is in the box, so the search can't come up empty.
test "every order's sample has a firm packing with no two places that one wedge could lie across" {
  set_time_limit(120s)
  order = Order(each(1..=300))
  all = candidate.everywhere(order.cat)
  search = Search(packed(order, []), order)
  var pool = sample(all, order), rng = random.new(1), is_spread_out = false
  for _ in 0..100 {
    four = (search.complete([], pool) else []).map(wedge => Candidate(wedge, order.cat))
    is_spread_out = four.size == 4 and all.all(stray => four.count(one => stray.overlaps(one)) < 2)
    if is_spread_out { break }
    rng.shuffle(edit pool)
  }

  expect is_spread_out
}

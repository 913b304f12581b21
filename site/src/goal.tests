import random
import ./boxes { earns_three_stars, packed, scattered }

test "a goal keeps as many wedges as the box shares with a packing that's known to be firm" {
  set_time_limit(120s)
  order = Order(each(1..=12))
  var rng = random.new(order.number)
  for shared in 3..=4 {
    for count in shared..=order.terms.dealt {
      parcel = scattered(order, order.plan[..shared], count, edit rng)
      goal = nearest_goal(parcel, order) else []
      expect earns_three_stars(packed(order, goal), order)
      expect goal.count(wedge => parcel.placed().has(wedge)) >= shared
    }
  }
}

import random
import ./orders { Order }
import ./weak_way { weak_way }
import ./wedge { Wedge }

test "every weak way has arrows to show it, even on a round cat" {
  set_time_limit(120s)
  order = Order(each(1..=12))
  var parcel = Parcel(order.cat, order.terms.dealt), rng = random.new(1), boxes = 0
  while boxes < 100 {
    wedge = Wedge { spot: rng.below(order.cat.spots.size) }.turned(rng.between(-30, 30))
    _ = parcel.put(rng.below(parcel.dealt), wedge)
    glide = weak_way(parcel, order.terms.firm_grip) else continue
    boxes += 1
    expect arrows(parcel, glide, :weak).size >= 3
  }
}

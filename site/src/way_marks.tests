import random
import ./boxes { scattered }
import ./hint { Hint }
import ./orders { Order }
import ./ruler
import ./weak_way { weak_way }
import ./wiggle { Escape }

test "every weak way has arrows to show it, even on a round cat" {
  set_time_limit(120s)
  order = Order(each(1..=12))
  var parcel = Parcel(order.cat, order.terms.dealt), rng = random.new(1), boxes = 0
  while boxes < 100 {
    wedge = Wedge { spot: rng.below(order.cat.spots.size) }.turned(rng.between(-30, 30))
    _ = parcel.put(rng.below(parcel.dealt), wedge)
    glide = weak_way(parcel, order.terms.firm_grip) else continue
    boxes += 1
    expect arrows(parcel, glide, :weak, none).size >= 3
  }
}

test "no arrow touches a hint's dashed wedge, however far she wiggles, and a weak way keeps some" {
  set_time_limit(120s)
  order = Order(each(1..=12))
  var rng = random.new(order.number), weak_boxes = 0, loose_boxes = 0
  while weak_boxes < 15 {
    parcel = scattered(order, [], rng.between(0, order.terms.dealt), edit rng)
    escape = Escape.choose(parcel, none)?.glide
    glide = (escape else weak_way(parcel, order.terms.firm_grip)) else continue
    if escape is none {
      weak_boxes += 1
    } else if loose_boxes < 15 {
      loose_boxes += 1
    } else {
      continue
    }

    dashed = Hint(parcel, order).move()?.to else continue
    stance = dashed.stance(order.cat)
    corners = ruler.wedge_corners(stance.tip, stance.angle)
    drawn = arrows(parcel, glide, if escape is none { :weak } else { :escape }, dashed)
    expect escape is not none or drawn.size >= 2
    for arrow in drawn {
      frame = ruler.placed("0,-9 {arrow.length},-9 {arrow.length},9 0,9", arrow.start, arrow.angle)
      for travel in 0..=(if escape is none { 0 } else { 16 }) {
        expect not ruler.meet(frame.map(point => glide.carry(point, F64(travel))), corners)
      }
    }
  }
}

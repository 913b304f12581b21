import random
import ./cat { Cat }
import ./orders { Order }
import ./poses { Pose }

// Presses the middle of the first wedge, and moves the pointer some way.
fn nudge(parcel: Parcel, hint: Wedge?, way: Vector) -> Drag {
  start = resting_stance(parcel, 0).behind(36)
  Drag { ..(begin(parcel, none, start) else panic("it missed")), hint }.moved(start + way)
}

test "a click on a wedge, wherever it is, neither moves it nor draws a complaint" {
  set_time_limit(120s)
  var parcel = Parcel(Cat(each(Pose.all), angle: 15 * each(0..6)), 1)
  for spot in 0..parcel.cat.spots.size {
    if parcel.put(0, Wedge { spot }) is not none { continue }
    click = nudge(parcel, none, Vector {})
    expect click.refusal(parcel) is none and click.dropped(parcel).slots == parcel.slots
  }
}

test "a finger that wobbles as it taps a wedge doesn't lose it to a hint, but a drag snaps to one" {
  order = Order(each(1..=12))
  var parcel = Parcel(order.cat, 1), rng = random.new(1)
  for hint in order.plan {
    for steps in -12..=12 {
      wedge = Wedge { spot: order.cat.spot_after(hint.spot, steps) }.turned(rng.between(-30, 30))
      if parcel.put(0, wedge) is not none { continue }
      resting = wedge.stance(order.cat)
      wobble = vector.heading(360.0 * rng.float()) * (6.0 * rng.float())
      tap = nudge(parcel, hint, wobble)
      expect tap.dropped(parcel).slots[0]?.tilt == wedge.tilt

      // The nearest spot to where the tip is carried is no further from there than its own was.
      expect tap.stance(parcel).tip.distance_to(resting.tip + wobble) < wobble.length() + 1.5

      to_hint = hint.stance(order.cat).behind(36) - resting.behind(36)
      if to_hint.length() > 10.0 {
        expect nudge(parcel, hint, to_hint).dropped(parcel).slots[0] == hint
      }
    }
  }
}

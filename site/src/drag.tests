import random
import ./cat { Cat }
import ./orders { Order }
import ./poses { Pose }

fn press(parcel: Parcel, selected: Int?, at: Vector) -> Drag {
  pressed = target.of_press(parcel, selected, tray.resting_stances(parcel), at)
  Drag(parcel, pressed else panic("it missed"), at, none)
}

// Presses the middle of the first wedge, and moves the pointer some way.
fn nudge(parcel: Parcel, hint: Wedge?, way: Vector) -> Drag {
  start = tray.resting_stance(parcel, 0).behind(36)
  Drag { ..press(parcel, none, start), hint }.moved(start + way)
}

test "a click on a wedge, wherever it is, neither moves it nor draws a complaint" {
  set_time_limit(120s)
  var parcel = Parcel(Cat(each(Pose.all), angle: 15 * each(0..6)), 1)
  for spot in 0..parcel.cat.spots.size {
    if parcel.put(0, Wedge { spot }) is not none { continue }
    click = nudge(parcel, none, Vector {})
    expect click.refusal(parcel) is none and click.dropped(parcel).slots == parcel.slots
  }
}

test "a finger that wobbles as it taps a wedge doesn't lose it to a hint, but a drag snaps to one" {
  order = Order(each(1..=12))
  var parcel = Parcel(order.cat, 1), rng = random.new(1)
  for hint in order.plan {
    for steps in -12..=12 {
      wedge = Wedge { spot: order.cat.spot_after(hint.spot, steps) }.turned(rng.between(-30, 30))
      if parcel.put(0, wedge) is not none { continue }
      resting = wedge.stance(order.cat)
      wobble = vector.heading(360.0 * rng.float()) * (7.99 * rng.float())
      tap = nudge(parcel, hint, wobble)
      expect tap.dropped(parcel).slots == parcel.slots and tap.stance(parcel) == resting

      to_hint = hint.stance(order.cat).behind(36) - resting.behind(36)
      if to_hint.length() > 10.0 {
        expect nudge(parcel, hint, to_hint).dropped(parcel).slots[0] == hint
      }
    }
  }
}

test "a press becomes a drag at exactly 8 units, but the knob turns before that" {
  var parcel = Parcel(Cat(:sitting), 1)
  spot = parcel.cat.nearest_spot(Vector { x: -99.0, y: 210.0 })
  expect parcel.put(0, Wedge { spot }) is none
  (y, to_x, tip_x, tilt) =
    each((246.0, -91.01, -99.0, 0), (246.0, -91.0, -90.0, 0), (298.0, -94.0, -99.0, -3))
  held = press(parcel, 0, Vector { x: -99.0, y })
  wedge = held.moved(Vector { x: to_x, y }).dropped(parcel).slots[0] else panic("it's in the tray")
  expect wedge.stance(parcel.cat).tip.x == tip_x and wedge.tilt == tilt
}

import random
import ./boxes
import ./cat { Cat }
import ./orders { Order }
import ./poses { Pose }
import ./ruler
import ./wiggle { Escape, Wiggle }

fn at_rest(parcel: Parcel) -> List<Stance> {
  List.filled_by(parcel.dealt, slot => resting_stance(parcel, slot))
}

fn press(parcel: Parcel, selected: Int?, at: Vector) -> Drag {
  begin(parcel, selected, at_rest(parcel), at) else panic("it missed")
}

// Presses the middle of the first wedge, and moves the pointer some way.
fn nudge(parcel: Parcel, hint: Wedge?, way: Vector) -> Drag {
  start = resting_stance(parcel, 0).behind(36)
  Drag { ..press(parcel, none, start), hint }.moved(start + way)
}

test "a click on a wedge, wherever it is, neither moves it nor draws a complaint" {
  set_time_limit(120s)
  var parcel = Parcel(Cat(each(Pose.all), angle: 15 * each(0..6)), 1)
  for spot in 0..parcel.cat.spots.size {
    if parcel.put(0, Wedge { spot }) is not none { continue }
    click = nudge(parcel, none, Vector {})
    expect click.refusal(parcel) is none and click.dropped(parcel).slots == parcel.slots
  }
}

test "a finger that wobbles as it taps a wedge doesn't lose it to a hint, but a drag snaps to one" {
  order = Order(each(1..=12))
  var parcel = Parcel(order.cat, 1), rng = random.new(1)
  for hint in order.plan {
    for steps in -12..=12 {
      wedge = Wedge { spot: order.cat.spot_after(hint.spot, steps) }.turned(rng.between(-30, 30))
      if parcel.put(0, wedge) is not none { continue }
      resting = wedge.stance(order.cat)
      wobble = vector.heading(360.0 * rng.float()) * (7.99 * rng.float())
      tap = nudge(parcel, hint, wobble)
      expect tap.dropped(parcel).slots == parcel.slots and tap.stance(parcel) == resting

      to_hint = hint.stance(order.cat).behind(36) - resting.behind(36)
      if to_hint.length() > 10.0 {
        expect nudge(parcel, hint, to_hint).dropped(parcel).slots[0] == hint
      }
    }
  }
}

test "a press becomes a drag at exactly 8 units, but the knob turns before that" {
  var parcel = Parcel(Cat(:sitting), 1)
  spot = parcel.cat.nearest_spot(Vector { x: -99.0, y: 210.0 })
  expect parcel.put(0, Wedge { spot }) is none
  (y, to_x, tip_x, tilt) =
    each((246.0, -91.01, -99.0, 0), (246.0, -91.0, -90.0, 0), (298.0, -94.0, -99.0, -3))
  held = press(parcel, 0, Vector { x: -99.0, y })
  wedge = held.moved(Vector { x: to_x, y }).dropped(parcel).slots[0] else panic("it's in the tray")
  expect wedge.stance(parcel.cat).tip.x == tip_x and wedge.tilt == tilt
}

// Where the wedges are at the end of her wiggle.
fn at_full_swing(parcel: Parcel) -> List<Stance> {
  acted = Wiggle(Escape.choose(parcel, none) else return at_rest(parcel))
  at_rest(parcel).map(resting => acted.stance(resting, acted.travel_at(1.0)))
}

test "among crowded wedges, a press takes the knob or the foam that a ruler finds under it" {
  set_time_limit(120s)
  number = each(1..=12)
  order = Order(number)
  var rng = random.new(number), on_knob = 0, on_foam = 0
  for round in 0..10 {
    parcel = boxes.huddled(order, rng.below(order.cat.spots.size), 4, edit rng)
    drawn = if round % 2 == 0 { at_rest(parcel) } else { at_full_swing(parcel) }
    shapes = drawn.map(it => ruler.placed("0,0 -62,21 -62,-21", it.tip, it.angle))
    selected = rng.below(4)
    knob = resting_stance(parcel, selected).behind(88)
    for aim in shapes.flat_map(corners => corners) + [knob] {
      for _ in 0..30 {
        at = aim + vector.heading(360.0 * rng.float()) * (20.0 * rng.float())
        is_on_knob = at.distance_to(knob) < 15.0
        if not is_on_knob and shapes.all(shape => ruler.depth_in(shape, at) == 0.0) { continue }
        held = begin(parcel, selected, drawn, at) else panic("it missed")
        if is_on_knob {
          on_knob += 1
          expect held.grasp is :turn(_) and held.slot == selected
        } else {
          on_foam += 1
          expect held.grasp is :carry(_) and ruler.depth_in(shapes[held.slot], at) > 0.0
        }
      }
    }
  }

  expect on_knob > 150 and on_foam > 500
}

test "a press that's on neither still finds a knob, a wedge or her outline that's near" {
  var parcel = Parcel(Cat(:sitting), 2)
  spot = parcel.cat.nearest_spot(Vector { x: -99.0, y: 210.0 })
  expect parcel.put(0, Wedge { spot }) is none
  expect press(parcel, 0, Vector { x: -74.0, y: 298.0 }) is Drag { slot: 0, grasp: :turn(_), .. }
  expect press(parcel, 0, Vector { x: -99.0, y: 278.0 }) is Drag { slot: 0, grasp: :turn(_), .. }
  expect press(parcel, 0, Vector { x: -62.0, y: 247.0 }) is Drag { slot: 0, grasp: :carry(_), .. }
  expect press(parcel, 0, Vector { x: -60.0, y: 247.0 }) is Drag { slot: 1, grasp: :carry(_), .. }
  expect begin(parcel, 0, at_rest(parcel), Vector { x: -72.0, y: 298.0 }) is none
}

test "a press where a wedge rests takes it, even while it has rocked away" {
  var parcel = Parcel(Cat(:sitting), 2)
  for slot, (x, y) in [(56.0, -12.0), (33.0, -88.0)] {
    expect parcel.put(slot, Wedge { spot: parcel.cat.nearest_spot(Vector { x, y }) }) is none
  }

  var drawn = at_rest(parcel)
  drawn[1].angle -= 10.0
  corner = Vector { x: 75.0, y: -47.0 }
  expect drawn.all(stance => stance.depth_of(corner) < -2.0)
  expect begin(parcel, none, drawn, corner)?.slot == 1
}

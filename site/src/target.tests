import random
import ./boxes
import ./cat { Cat }
import ./orders { Order }
import ./ruler
import ./tray { resting_stance, resting_stances }
import ./wiggle { Escape, Wiggle }

// Where the wedges are at the end of her wiggle.
fn at_full_swing(parcel: Parcel) -> List<Stance> {
  acted = Wiggle(Escape.choose(parcel, none) else return resting_stances(parcel))
  resting_stances(parcel).map(resting => acted.stance(resting, acted.travel_at(1.0)))
}

test "among crowded wedges, a press takes the knob or the foam that a ruler finds under it" {
  set_time_limit(120s)
  number = each(1..=12)
  order = Order(number)
  var rng = random.new(number), on_knob = 0, on_foam = 0
  for round in 0..10 {
    parcel = boxes.huddled(order, rng.below(order.cat.spots.size), 4, edit rng)
    drawn = if round % 2 == 0 { resting_stances(parcel) } else { at_full_swing(parcel) }
    shapes = drawn.map(it => ruler.wedge_corners(it.tip, it.angle))
    selected = rng.below(4)
    knob = resting_stance(parcel, selected).behind(88)
    for aim in shapes.flat_map(corners => corners) + [knob] {
      for _ in 0..30 {
        at = aim + vector.heading(360.0 * rng.float()) * (20.0 * rng.float())
        is_on_knob = at.distance_to(knob) < 15.0
        if not is_on_knob and shapes.all(shape => ruler.depth_in(shape, at) == 0.0) { continue }
        pressed = of_press(parcel, selected, drawn, at) else panic("it missed")
        if is_on_knob {
          on_knob += 1
          expect pressed is :knob(slot, _) and slot == selected
        } else {
          on_foam += 1
          expect pressed is :foam(slot) and ruler.depth_in(shapes[slot], at) > 0.0
        }
      }
    }
  }

  expect on_knob > 150 and on_foam > 500
}

test "a press that's on neither still finds a knob, a wedge or her outline that's near" {
  var parcel = Parcel(Cat(:sitting), 2)
  wedge = Wedge { spot: parcel.cat.nearest_spot(Vector { x: -99.0, y: 210.0 }) }
  expect parcel.put(0, wedge) is none
  drawn = resting_stances(parcel)
  expect of_press(parcel, 0, drawn, Vector { x: -74.0, y: 298.0 }) == :knob(0, wedge)
  expect of_press(parcel, 0, drawn, Vector { x: -99.0, y: 278.0 }) == :knob(0, wedge)
  expect of_press(parcel, 0, drawn, Vector { x: -62.0, y: 247.0 }) == :foam(0)
  expect of_press(parcel, 0, drawn, Vector { x: -60.0, y: 247.0 }) == :spare(1)
  expect of_press(parcel, 0, drawn, Vector { x: -72.0, y: 298.0 }) is none
}

test "a press where a wedge rests takes it, even while it has rocked away" {
  var parcel = Parcel(Cat(:sitting), 2)
  for slot, (x, y) in [(56.0, -12.0), (33.0, -88.0)] {
    expect parcel.put(slot, Wedge { spot: parcel.cat.nearest_spot(Vector { x, y }) }) is none
  }

  var drawn = resting_stances(parcel)
  drawn[1].angle -= 10.0
  corner = Vector { x: 75.0, y: -47.0 }
  expect drawn.all(stance => stance.depth_of(corner) < -2.0)
  expect of_press(parcel, none, drawn, corner) == :foam(1)
}

import random
import ./cat { Cat }
import ./orders { Order }
import ./poses { Pose }
import ./ruler { depth_in, depth_in_wall }
import ./vector { Vector }
import ./wedge { Wedge }

test "a wedge rocks only if she would otherwise brush its tip" {
  // The speeds allow for the twist that a tilted wedge gives her, by levers of 79 and 131.
  (jolt, tilt, rocking, speed) = each(
    (Jolt.right, 0, 0, 1.0),
    (Jolt.right, 30, 0, 1.0),
    (Jolt.right, -30, 0, 0.905),
    (Jolt.down, 30, 1, 0.796),
  )
  var parcel = Parcel(Cat(:sitting), 1)
  expect parcel.put(0, Wedge { spot: parcel.cat.nearest_spot(Vector { x: 30.0, y: 210.0 }), tilt })
    is none
  wiggle = Wiggle(Escape.under(parcel, jolt) else panic("one wedge can't hold her"))
  expect wiggle.rocking.size == rocking and wiggle.travel == longest_travel
  expect looseness(parcel, jolt).is_near(speed, 0.001)
}

test "she takes the jolt that's asked for if it's loose, and otherwise the loosest" {
  var parcel = Parcel(Cat(:sitting), 3)
  for slot, at in vector.parse_points("-66,210 40,210 -125,0") {
    expect parcel.put(slot, Wedge { spot: parcel.cat.nearest_spot(at) }) is none
  }

  expect Escape.choose(parcel, :up)?.jolt == :up
  expect Escape.choose(parcel, :down)?.jolt == :right
  expect Escape.choose(parcel, none)?.jolt == :right
}

fn expect_no_overlap(parcel: Parcel, wiggle: Wiggle, travel: F64) {
  outline = parcel.cat.spots.map(spot => wiggle.escape.glide.carry(spot.at, travel))
  expect outline.all(point => depth_in_wall(point) == 0.0)
  shapes = parcel.placed().map(wedge => wiggle.stance(wedge.stance(parcel.cat), travel).corners())
  for i, corners in shapes {
    // The line that's drawn around her reaches 1.5 to each side of her outline.
    for corner in corners { expect depth_in(outline, corner) < 1.5 }
    for point in outline { expect depth_in(corners, point) < 1.5 }

    // Only in the shortest wiggle may a rocking wedge press into its neighbor or the wall.
    give = if wiggle.travel == 3 { 3.0 } else { 0.1 }
    for corner in corners {
      expect depth_in_wall(corner) < give
      for j, other in shapes { expect i == j or depth_in(other, corner) < give }
    }
  }
}

// The claims take `rocked` on trust, so they'd let a wedge simply back out of her way.
fn expect_wedges_stand_firm(parcel: Parcel, wiggle: Wiggle, travel: F64) {
  for resting in parcel.placed_stances() {
    pin = resting.behind(48)
    expect wiggle.stance(resting, travel).behind(48).distance_to(pin) < 0.000001
    expect wiggle.escape.glide.carry(resting.tip, travel).distance_to(pin) > 47.9
  }
}

fn expect_good_wiggles(parcel: Parcel) {
  for escape in Jolt.all.filter_map(jolt => Escape.under(parcel, jolt)) {
    // A contact's direction is rounded, by up to 0.71 in 500.
    for Stance { tip, angle } in parcel.placed_stances() {
      expect escape.glide.velocity_at(tip).dot(vector.heading(angle)) > -0.0015
    }

    wiggle = Wiggle(escape)
    expect wiggle.travel >= 3
    expect parcel.cat.spots.any(
      spot => escape.glide.carry(spot.at, 3.0).distance_to(spot.at) > 2.99
    )
    for share in [0.23, 0.61, 1.0] {
      expect_no_overlap(parcel, wiggle, F64(wiggle.travel) * share)
      expect_wedges_stand_firm(parcel, wiggle, F64(wiggle.travel) * share)
    }
  }
}

test "every wiggle goes far enough to see, and never overlaps a wedge" {
  set_time_limit(120s)
  cat = Cat(each(Pose.all))
  var rng = random.new(1)
  for _ in 0..40 {
    var parcel = Parcel(cat, 6)
    for slot in 0..6 {
      _ = parcel.put(slot, Wedge { spot: rng.below(cat.spots.size) }.turned(rng.between(-40, 40)))
    }

    expect_good_wiggles(parcel)
  }
}

test "she stops before her hind leg reaches the corner of a wedge's heel" {
  var parcel = Parcel(Order(3).cat, 1)
  expect parcel.put(0, Wedge { spot: parcel.cat.nearest_spot(Vector { x: 52.0, y: 102.0 }) })
    is none
  expect_good_wiggles(parcel)
}

// The wedges that only just have room, where a small move or turn would leave them none.
fn nooks(cat: Cat) -> List<Wedge> {
  var found = List<Wedge>()
  for spot in 0..cat.spots.size {
    for tilt in -30..=30 by 5 {
      wedge = Wedge { spot }.turned(tilt)
      if wedge.refusal(cat, []) is not none { continue }
      moved = [-1, 1].map(steps => Wedge { ..wedge, spot: cat.spot_after(spot, steps) })
      nudged = moved + [wedge.turned(-5), wedge.turned(5)]
      if nudged.any(other => other.refusal(cat, []) == :no_room) { found.push(wedge) }
    }
  }

  found
}

test "a wedge in any nook leaves a wiggle that can be seen, and that never overlaps it" {
  set_time_limit(120s)
  cat = Order(each(1..=12)).cat
  tight = nooks(cat)
  expect tight.size > 30
  var parcel = Parcel(cat, 1)
  for wedge in tight {
    expect parcel.put(0, wedge) is none
    expect_good_wiggles(parcel)
  }
}

test "a rocking wedge doesn't swing on through its neighbor or the wall" {
  // These once went 4.9 into the next wedge, and 5.9 into the wall.
  (number, wedges) = each(
    (1, [Wedge { spot: 127, tilt: 25 }, Wedge { spot: 154, tilt: -20 }]),
    (10, [Wedge { spot: 397, tilt: 30 }, Wedge { spot: 546, tilt: -30 }]),
  )
  var parcel = Parcel(Order(number).cat, 2)
  for slot, wedge in wedges { expect parcel.put(slot, wedge) is none }

  expect_good_wiggles(parcel)
}

test "wedges that are set as close together as they'll go still let her wiggle" {
  set_time_limit(120s)
  cat = Order(each(1..=12)).cat
  var rng = random.new(1)
  for _ in 0..20 {
    var parcel = Parcel(cat, 3), wedge = Wedge { spot: rng.below(cat.spots.size) }
    for slot in 0..3 {
      wedge =
        parcel.next_opening(slot, wedge.turned(rng.between(-60, 60)), 1) else panic("it's full")
      expect parcel.put(slot, wedge) is none
    }

    expect_good_wiggles(parcel)
  }
}

test "a tip in the crease of a sleeping cat's neck sinks no more than 0.3 deeper than it rests" {
  var parcel = Parcel(Cat(:sleeping, angle: 90), 2)
  expect parcel.put(0, Wedge { spot: 99, tilt: -10 }) is none
  expect parcel.put(1, Wedge { spot: 181, tilt: 30 }) is none
  expect_good_wiggles(parcel)
  resting = parcel.placed_stances()[0]
  limit = depth_in(parcel.cat.spots.map(spot => spot.at), resting.tip) + 0.3
  for escape in Jolt.all.filter_map(jolt => Escape.under(parcel, jolt)) {
    wiggle = Wiggle(escape)
    for step in 1..=wiggle.travel {
      outline = parcel.cat.spots.map(spot => escape.glide.carry(spot.at, F64(step)))
      expect depth_in(outline, wiggle.stance(resting, F64(step)).tip) <= limit
    }
  }
}

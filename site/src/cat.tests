import random
import ./ruler

test "every cat has two ears and a tail" {
  parts = Cat(each(Pose.all)).stretches().map(stretch => stretch[0].part)
  expect parts.count(part => part == :ear) == 2
  expect parts.count(part => part == :tail) == 1
}

test "the nearest spot to a point beneath a sitting cat is on her base, and faces up" {
  cat = Cat(:sitting)
  spot = cat.spots[cat.nearest_spot(Vector { x: 30.0, y: 260.0 })]
  expect spot.at.distance_to(Vector { x: 30.0, y: 210.0 }) < 2.0
  expect spot.inward == -90 and spot.part == :body
}

test "steps along the outline go round and round" {
  cat = Cat(:loaf)
  expect cat.spot_after(0, -1) == cat.spots.size - 1
  expect cat.spot_after(cat.spots.size - 1, 3) == 2
}

// She's drawn upright and then rotated, but wedges are judged by the spots of the turned cat.
test "a cat that lies askew has the outline and the fragile parts that are drawn" {
  pose = each(Pose.all)
  upright = Cat(pose).spots
  for angle in 15..360 by 15 {
    askew = Cat(pose, angle: angle).spots
    expect askew.size == upright.size
    for i, spot in askew {
      expect spot.part == upright[i].part
      expect spot.at.distance_to(upright[i].at.turned(F64(angle))) < 0.001
    }
  }
}

test "every spot of every pose faces into her" {
  cat = Cat(each(Pose.all))
  line = cat.spots.map(spot => spot.at)
  for spot in cat.spots {
    step = vector.heading(F64(spot.inward))

    // An ear comes to a point, and a step in from there is closer to its sides.
    expect ruler.depth_in(line, spot.at + step) > if spot.part == :ear { 0.89 } else { 0.9 }
    expect ruler.depth_in(line, spot.at - step) == 0.0
    expect cat.depth_of(spot.at + step).is_near(ruler.depth_in(line, spot.at + step), 0.001)
  }
}

// The claims about a wiggle measure with `depth_of`, so they're only as good as it is.
fn expect_true_depths(cat: Cat) {
  line = cat.spots.map(spot => spot.at)
  var rng = random.new(1)
  for spot in cat.spots {
    for reach in [1.0, 4.0, 80.0] {
      point = spot.at + vector.heading(360.0 * rng.float()) * (reach * rng.float())
      expect max(cat.depth_of(point), 0.0).is_near(ruler.depth_in(line, point), 0.000001)
    }
  }
}

test "all around every pose, a point is as deep inside her as a ruler says" {
  expect_true_depths(Cat(each(Pose.all), angle: each(0, 75, 210)))
}

test "depths are true for outlines with far sharper creases and points than any pose has" {
  var rng = random.new(each(1..=6)), corners = List<Corner>()
  for angle in 0..360 by 20 {
    radius = if angle % 40 == 0 { rng.between(100, 200) } else { rng.between(20, 60) }
    corners.push(Corner { at: vector.heading(F64(angle)) * F64(radius), part: :body })
  }

  expect_true_depths(Cat { pose: :loaf, angle: 0, spots: outline.spots_around(corners) })
}

test "a crack makes eleven spots fragile on each side of its middle" {
  var cat = Cat(:loaf)
  cat.crack(150)
  for i, spot in cat.spots { expect (spot.part == :crack) == (139 <= i <= 161) }
}

import random
import ./ruler

const pointing_right = Stance { tip: Vector {}, angle: 0.0 }

test "a wedge covers what's behind its tip, and widens toward its heel" {
  expect pointing_right.covers(Vector { x: -60.0, y: 19.0 })
  expect not pointing_right.covers(Vector { x: -30.0, y: 19.0 })
  expect not pointing_right.covers(Vector { x: -63.0 })
  expect not pointing_right.covers(Vector { x: 10.0 })
}

test "wedges side by side overlap until their heels are clear" {
  expect pointing_right.overlaps(pointing_right)
  expect pointing_right.overlaps(Stance { tip: Vector { y: 41.0 }, angle: 0.0 })
  expect not pointing_right.overlaps(Stance { tip: Vector { y: 43.0 }, angle: 0.0 })
}

test "wedges that cross overlap, though neither has a corner in the other" {
  expect pointing_right.overlaps(Stance { tip: Vector { x: -25.0, y: 25.0 }, angle: 90.0 })
}

test "a point is as deep in a wedge as a ruler says, and one that's outside isn't in it" {
  var rng = random.new(1)
  for _ in 0..3000 {
    stance = Stance { tip: Vector { x: 30.0, y: -70.0 }, angle: 360.0 * rng.float() }
    point = stance.behind(31) + vector.heading(360.0 * rng.float()) * (45.0 * rng.float())
    depth = ruler.depth_in(ruler.wedge_corners(stance.tip, stance.angle), point)
    expect max(stance.depth_of(point), 0.0).is_near(depth, 0.000001)
  }

  for (x, y) in [(2.0, 0.0), (-64.0, 0.0), (-31.0, 12.61), (-31.0, -12.61)] {
    expect pointing_right.depth_of(Vector { x, y }).is_near(-2.0, 0.01)
  }
}

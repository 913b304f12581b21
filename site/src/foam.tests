const pointing_right = Stance { tip: Vector {}, angle: 0.0 }

test "a wedge covers what's behind its tip, and widens toward its heel" {
  expect pointing_right.covers(Vector { x: -60.0, y: 19.0 })
  expect not pointing_right.covers(Vector { x: -30.0, y: 19.0 })
  expect not pointing_right.covers(Vector { x: -63.0 })
  expect not pointing_right.covers(Vector { x: 10.0 })
}

test "wedges side by side overlap until their heels are clear" {
  expect pointing_right.overlaps(pointing_right)
  expect pointing_right.overlaps(Stance { tip: Vector { y: 41.0 }, angle: 0.0 })
  expect not pointing_right.overlaps(Stance { tip: Vector { y: 43.0 }, angle: 0.0 })
}

test "wedges that cross overlap, though neither has a corner in the other" {
  expect pointing_right.overlaps(Stance { tip: Vector { x: -25.0, y: 25.0 }, angle: 90.0 })
}

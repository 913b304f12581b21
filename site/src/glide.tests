test "a glide turns about its pivot" {
  glide = Glide { velocity: Vector { y: -1.0 }, spin: 0.01 }
  expect glide.pivot() == Vector { x: 100.0 }
  expect glide.carry(Vector {}, 157.08).distance_to(Vector { x: 100.0, y: -100.0 }) < 0.01
}

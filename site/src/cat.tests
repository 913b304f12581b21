test "every cat has two ears and a tail" {
  parts = Cat(each(Pose.all)).stretches().map(stretch => stretch[0].part)
  expect parts.count(part => part == :ear) == 2
  expect parts.count(part => part == :tail) == 1
}

test "the nearest spot to a point beneath a sitting cat is on her base, and faces up" {
  cat = Cat(:sitting)
  spot = cat.spots[cat.nearest_spot(Vector { x: 30.0, y: 260.0 })]
  expect spot.at.distance_to(Vector { x: 30.0, y: 210.0 }) < 2.0
  expect spot.inward == -90 and spot.part == :body
}

test "steps along the outline go round and round" {
  cat = Cat(:loaf)
  expect cat.spot_after(0, -1) == cat.spots.size - 1
  expect cat.spot_after(cat.spots.size - 1, 3) == 2
}

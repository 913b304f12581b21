test "a square becomes a round outline, whose spots are evenly spaced and face the middle" {
  points = vector.parse_points("-100,-100 100,-100 100,100 -100,100")
  spots = spots_around(points.map(at => Corner { at, part: if at.y < 0.0 { :ear } else { :body } }))
  for i, spot in spots {
    expect 99.0 < spot.at.length() < 107.0
    expect vector.heading(F64(spot.inward)).dot(spot.at) < -99.0
    if spot.at.y.abs() > 15.0 { expect (spot.part == :ear) == (spot.at.y < 0.0) }
    if i > 0 { expect 2.99 < spot.at.distance_to(spots[i - 1].at) < 3.01 }
  }
}

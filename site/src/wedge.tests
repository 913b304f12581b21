import random
import ./orders { Order }
import ./outline { Spot }
import ./ruler { depth_in, depth_in_wall }

// The room that a wedge needs if it points right: all but its soft tip, with 7 to spare.
const room = "-3,1.35483871 -69,31.16129032 -69,-31.16129032 -3,-1.35483871"

// Its tip and its angle.
fn laid(wedge: Wedge, cat: Cat) -> (Vector, F64) {
  spot = cat.spots[wedge.spot]
  (Vector { x: spot.at.x.round(), y: spot.at.y.round() }, F64(spot.inward + wedge.tilt))
}

fn corners_of(wedge: Wedge, cat: Cat) -> List<Vector> {
  (tip, angle) = laid(wedge, cat)
  ruler.wedge_corners(tip, angle)
}

fn plain_refusal(wedge: Wedge, cat: Cat, other: Wedge) -> Refusal? {
  part = cat.spots[wedge.spot].part
  if part != :body { return :fragile(part) }
  (tip, angle) = laid(wedge, cat)
  (corners, needed) = (corners_of(wedge, cat), ruler.placed(room, tip, angle))
  if corners.any(corner => depth_in_wall(corner) > 0.0) { return :no_room }
  if cat.spots.any(spot => depth_in(needed, spot.at) > 0.0) { return :no_room }
  if ruler.meet(corners, corners_of(other, cat)) { :crowded } else { none }
}

test "at every spot, a wedge is refused just as a ruler would have it" {
  set_time_limit(120s)
  cat = Order(each(1..=18)).cat
  line = cat.spots.map(spot => spot.at)
  var rng = random.new(1), accepted = 0, crowded = 0
  for spot in 0..cat.spots.size {
    for tilt in [-30, rng.between(-29, 29), 30] {
      wedge = Wedge { spot }.turned(tilt)
      other =
        Wedge { spot: cat.spot_after(spot, rng.between(-25, 25)) }.turned(rng.between(-30, 30))
      refusal = wedge.refusal(cat, [other])
      expect refusal == plain_refusal(wedge, cat, other)
      if refusal == :crowded { crowded += 1 }
      if refusal is not none { continue }
      accepted += 1
      expect corners_of(wedge, cat)[1..].all(corner => depth_in(line, corner) == 0.0)
    }
  }

  expect accepted > 100 and crowded > 100
}

fn contact_at(inward: Int, tilt: Int) -> Contact {
  spot = Spot { at: Vector { x: 40.6, y: -70.4 }, inward, part: :body }
  Wedge { spot: 0 }.turned(tilt).contact(Cat { pose: :loaf, angle: 0, spots: [spot] })
}

test "at every angle, a contact is at the wedge's tip and pushes the way that it points" {
  for inward in -180..=180 {
    for tilt in -30..=30 {
      Contact { x, y, dx, dy } = contact_at(inward, tilt)
      expect (x, y) == (41, -70) and F64(dx).hypot(F64(dy)).is_near(500.0, 1.0)
      expect vector.wrapped(F64(dy).atan2(F64(dx)).to_degrees() - F64(inward + tilt)).abs() <= 0.08
    }
  }
}

// Otherwise rounding could close a corridor that she can really slide along.
test "rounding keeps wedges exactly parallel, square or opposite to each other" {
  for angle in -210..=210 {
    (first, next) = (contact_at(angle, 0), contact_at(angle + 90, 0))
    expect (next.dx, next.dy) == (-first.dy, first.dx)
  }
}

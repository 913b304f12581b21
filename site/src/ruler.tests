// Measures shapes in a slow and plain way, with none of the game's own tests for touching.
import ./vector { Vector }

// How far a point is inside a polygon, or 0 if it's outside.
pub fn depth_in(polygon: [Vector], point: Vector) -> F64 {
  var is_inside = false, nearest = F64.infinity()
  for i, from in polygon {
    side = polygon[(i + 1) % polygon.size] - from
    across = (point.y - from.y) / side.y
    is_level = (from.y > point.y) != (polygon[(i + 1) % polygon.size].y > point.y)
    if is_level and point.x < from.x + across * side.x { is_inside = not is_inside }
    along = ((point - from).dot(side) / side.dot(side)).clamp(0.0, 1.0)
    nearest = min(nearest, point.distance_to(from + side * along))
  }

  if is_inside { nearest } else { 0.0 }
}

// How far a point is past the walls of the box, or 0 if it's within them.
pub fn depth_in_wall(point: Vector) -> F64 {
  max(0.0, max(point.x.abs() - 320.0, point.y.abs() - 290.0))
}

// Two polygons meet if they share a corner, if their sides cross, or if one is inside the other.
pub fn meet(first: [Vector], second: [Vector]) -> Bool {
  for i, a in first {
    for j, c in second {
      if a == c { return true }
      (b, d) = (first[(i + 1) % first.size], second[(j + 1) % second.size])
      if side_of(a, b, c) * side_of(a, b, d) < 0.0 and side_of(c, d, a) * side_of(c, d, b) < 0.0 {
        return true
      }
    }
  }

  depth_in(first, second[0]) > 0.0 or depth_in(second, first[0]) > 0.0
}

// Its sign says which side of a line the point is on.
fn side_of(from: Vector, to: Vector, point: Vector) -> F64 {
  (to.x - from.x) * (point.y - from.y) - (to.y - from.y) * (point.x - from.x)
}

// Where SVG draws some points, such as "0,0 10,5", under "translate(at) rotate(degrees)".
pub fn placed(points: Str, at: Vector, degrees: F64) -> List<Vector> {
  (sin, cos) = (degrees.to_radians().sin(), degrees.to_radians().cos())
  vector.parse_points(points).map(point => Vector {
    x: at.x + point.x * cos - point.y * sin,
    y: at.y + point.x * sin + point.y * cos,
  })
}

// The corners of a wedge, from its tip. Its size is written out here, and never taken from
// foam.stet, so that a slip there can't change the ruler too.
pub fn wedge_corners(tip: Vector, degrees: F64) -> List<Vector> {
  placed("0,0 -62,21 -62,-21", tip, degrees)
}

// The shape of a foam wedge, and the room that it takes up in the box.
import ./vector { Vector }

pub const length = 62.0
pub const half_width = 21.0

// A pin through the wedge, this far behind its tip, fixes it to the floor of the box.
pub const pin_distance = 48.0

// The inside of the box reaches this far from its middle.
pub const box = Vector { x: 320.0, y: 290.0 }

// The very tip is soft, and may sink this far into whatever it touches.
const soft_tip = 3.0

// Where a wedge's tip is, and which way it points.
pub data Stance { tip: Vector, angle: F64 }

// The point on the wedge's middle line that's some distance behind its tip.
pub fn Stance.behind(self, distance: F64) -> Vector { @tip - vector.heading(@angle) * distance }

pub fn Stance.corners(self) -> [Vector; 3] {
  across = vector.heading(@angle).quarter_turned() * half_width
  [@tip, @behind(length) + across, @behind(length) - across]
}

pub fn is_in_box(point: Vector) -> Bool { point.x.abs() <= box.x and point.y.abs() <= box.y }

// A margin makes the wedge that much longer, and that much wider on each side of its heel.
pub fn Stance.covers(self, point: Vector, margin: F64 = 0.0) -> Bool {
  if point.distance_to(@tip) > length + half_width { return false }
  local = (@tip - point).turned(-@angle)
  soft_tip < local.x <= length + margin
    and local.y.abs() <= local.x * (half_width + margin) / length
}

// How far a point is inside the nearest side. It's negative for a point that's outside the wedge.
pub fn Stance.depth_of(self, point: Vector) -> F64 {
  local = (@tip - point).turned(-@angle)
  side = Vector { x: length, y: half_width }
  from_side = (local.x * side.y - local.y.abs() * side.x) / side.length()
  min(from_side, min(local.x, length - local.x))
}

pub fn Stance.overlaps(self, other: Stance) -> Bool {
  not has_side_between(@corners(), other.corners())
    and not has_side_between(other.corners(), @corners())
}

// Whether the second triangle is wholly beyond some side of the first.
fn has_side_between(first: [Vector; 3], second: [Vector; 3]) -> Bool {
  for i, corner in first {
    inward = (first[(i + 1) % 3] - corner).quarter_turned()
    if second.all(point => (point - corner).dot(inward) < 0.0) { return true }
  }

  false
}

// One cat, as she lies in her box.
import ./outline { Corner, Spot }
import ./poses { Pose }
import ./vector { Vector }

const crack_reach = 11

// The spots have already been turned by `angle`.
pub data Cat { pose: Pose, angle: Int, spots: List<Spot> }

pub fn Cat.new(pose: Pose, angle: Int = 0) -> Cat {
  corners = poses.sketch(pose).corners()
  turned = corners.map(corner => Corner { ..corner, at: corner.at.turned(F64(angle)) })
  Cat { pose, angle, spots: outline.spots_around(turned) }
}

// Makes a spot fragile, along with its neighbors on each side.
pub fn Cat.crack(edit self, middle: Int) {
  for steps in -crack_reach..=crack_reach { @spots[@spot_after(middle, steps)].part = :crack }
}

pub fn Cat.nearest_spot(self, point: Vector) -> Int {
  var nearest = 0, least = F64.infinity()
  for i, spot in @spots {
    distance = spot.at.distance_to(point)
    if distance < least { (nearest, least) = (i, distance) }
  }

  nearest
}

// How far inside her outline a point is. It's negative for a point that's outside.
pub fn Cat.depth_of(self, point: Vector) -> F64 {
  var offset = Vector { x: F64.infinity() }, inward = 0
  for i, from in @spots {
    to = @spots[@spot_after(i, 1)]
    side = to.at - from.at
    share = ((point - from.at).dot(side) / side.dot(side)).clamp(0.0, 1.0)
    gap = point - (from.at + side * share)
    if gap.dot(gap) < offset.dot(offset) {
      (offset, inward) = (gap, if share < 0.5 { from.inward } else { to.inward })
    }
  }

  if offset.dot(vector.heading(F64(inward))) < 0.0 { -offset.length() } else { offset.length() }
}

// The spot that's some steps clockwise from another.
pub fn Cat.spot_after(self, spot: Int, steps: Int) -> Int { (spot + steps).floor_mod(@spots.size) }

// The outline, cut up wherever one part gives way to another.
pub fn Cat.stretches(self) -> List<List<Spot>> {
  var stretches = List<List<Spot>>()
  for i, spot in @spots {
    if i == 0 or spot.part != @spots[i - 1].part { stretches.push([]) }
    stretches[stretches.size - 1].push(spot)
  }

  stretches
}

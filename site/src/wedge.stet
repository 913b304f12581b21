// A wedge that's set against a cat, and where one may go.
import ./cat { Cat }
import ./foam { Stance }
import ./hold { Contact }
import ./outline { Part }
import ./vector { Vector, rounded }

// Foam grips the glaze well enough to push this many degrees off square.
pub const max_tilt = 30

// A direction is given to the exact arithmetic as a vector of about this length.
pub const direction_length = 500.0

// Only a wedge's tip may touch the cat. Its heel keeps this far off, which leaves room to see her
// move.
const clearance = 7.0

pub type Tilt = Int where -max_tilt <= it <= max_tilt

// Its tip is on one of the cat's spots, and it pushes just the way that it points.
pub data Wedge { spot: Int, tilt: Tilt = 0 }

pub type Refusal = fragile(part: Part) | no_room | crowded

pub fn Wedge.stance(self, cat: Cat) -> Stance {
  spot = cat.spots[@spot]
  Stance {
    tip: Vector { x: spot.at.x.round(), y: spot.at.y.round() },
    angle: F64(spot.inward + @tilt),
  }
}

// This comes from the stance, so the wedge that's judged is the one that's drawn.
pub fn Wedge.contact(self, cat: Cat) -> Contact {
  Stance { tip, angle } = @stance(cat)
  direction = vector.heading(angle) * direction_length
  Contact {
    x: rounded(tip.x),
    y: rounded(tip.y),
    dx: rounded(direction.x),
    dy: rounded(direction.y),
  }
}

pub fn Wedge.turned(self, degrees: Int) -> Wedge {
  Wedge { spot: @spot, tilt: (@tilt + degrees).clamp(-max_tilt, max_tilt) }
}

// Why the wedge can't go in beside the others, or none if it can.
pub fn Wedge.refusal(self, cat: Cat, others: [Wedge]) -> Refusal? {
  part = cat.spots[@spot].part
  if part != :body { return :fragile(part) }
  if not @has_room(cat) { return :no_room }
  if others.any(other => @stance(cat).overlaps(other.stance(cat))) { return :crowded }
  none
}

fn Wedge.has_room(self, cat: Cat) -> Bool {
  stance = @stance(cat)
  stance.corners().all(foam.is_in_box)
    and not cat.spots.any(spot => stance.covers(spot.at, margin: clearance))
}

// A wedge that's set against a cat, and where one may go.
import ./cat { Cat }
import ./foam { Stance }
import ./hold { Contact }
import ./outline { Part }
import ./triple { Push }
import ./vector { Vector, rounded }

// Foam grips the glaze well enough to push this many degrees off square.
pub const max_tilt = 30

// A direction is given to the exact arithmetic as a vector of about this length.
pub const direction_length = 500.0

// Only a wedge's tip may touch the cat. Its heel keeps this far off, which leaves room to see her
// move.
const clearance = 7.0

pub type Tilt = Int where -max_tilt <= it <= max_tilt

// Its tip is on one of the cat's spots, and it pushes just the way that it points.
pub data Wedge { spot: Int, tilt: Tilt = 0 }

pub type Refusal = fragile(part: Part) | no_room | crowded

pub fn Wedge.stance(self, cat: Cat) -> Stance {
  spot = cat.spots[@spot]
  Stance {
    tip: Vector { x: spot.at.x.round(), y: spot.at.y.round() },
    angle: F64(spot.inward) + F64(@tilt),
  }
}

// This comes from the stance, so the wedge that's judged is the one that's drawn.
pub fn Wedge.contact(self, cat: Cat) -> Contact {
  Stance { tip, angle } = @stance(cat)
  direction = vector.heading(angle) * direction_length
  Contact {
    x: rounded(tip.x),
    y: rounded(tip.y),
    dx: rounded(direction.x),
    dy: rounded(direction.y),
  }
}

pub fn pushes_of(wedges: [Wedge], cat: Cat) -> List<Push> {
  wedges.map(wedge => wedge.contact(cat).push())
}

pub fn Wedge.turned(self, degrees: Int) -> Wedge {
  Wedge { spot: @spot, tilt: (@tilt + degrees).clamp(-max_tilt, max_tilt) }
}

// A wedge suits a cat if its tip is on her plain china, all of it is within the walls, and the rest
// of her outline keeps clear of it.
pub spec fn suits(wedge: Wedge, cat: Cat) -> Bool {
  spot = cat.spots.get(wedge.spot) else return false
  stance = wedge.stance(cat)
  is_within_walls = every corner in stance.corners() {
    -foam.box.x <= corner.x <= foam.box.x and -foam.box.y <= corner.y <= foam.box.y
  }

  is_clear_of_her = every other in cat.spots { not stance.covers(other.at, margin: clearance) }
  spot.part == :body and is_within_walls and is_clear_of_her
}

pub spec fn are_apart(first: Wedge, second: Wedge, cat: Cat) -> Bool {
  not first.stance(cat).overlaps(second.stance(cat))
}

// Why the wedge can't go in beside the others, or none if it can.
pub fn Wedge.refusal(self, cat: Cat, others: [Wedge]) -> Refusal? {
  claim (result is none)
    == (suits(self, cat) and every other in others { are_apart(self, other, cat) })

  // The player is given a reason that's true.
  claim if result is some(:fragile(named)) {
    named != :body and cat.spots.get(@spot)?.part == named
  }

  claim if result is some(:no_room) { cat.spots.get(@spot)?.part == :body and not suits(self, cat) }
  claim if result is some(:crowded) { suits(self, cat) }

  part = cat.spots[@spot].part
  if part != :body { return :fragile(part) }
  if not @has_room(cat) { return :no_room }
  if others.any(other => @stance(cat).overlaps(other.stance(cat))) { return :crowded }
  none
}

fn Wedge.has_room(self, cat: Cat) -> Bool {
  stance = @stance(cat)
  stance.corners().all(foam.is_in_box)
    and not cat.spots.any(spot => stance.covers(spot.at, margin: clearance))
}

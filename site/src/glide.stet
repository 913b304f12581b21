// A motion, in a form that can be drawn. An escape and her weak way are both shown as one.
import ./foam
import ./hold
import ./parcel { Parcel }
import ./triple { Motion }
import ./vector { Vector }

// A steady slide or turn. For each unit of travel, the middle of the box moves by `velocity`, and
// everything turns by `spin` radians.
pub data Glide { velocity: Vector, spin: F64 }

// A glide follows a motion if each of its three parts is the motion's, divided by the same speed.
pub spec fn follows(glide: Glide, motion: Motion) -> Bool {
  any speed: F64 { not (speed < 0.0) and is_scaled(glide, motion, speed) }
}

spec fn is_scaled(glide: Glide, motion: Motion, speed: F64) -> Bool {
  identical(glide.velocity.x, F64(motion.x) / speed)
    and identical(glide.velocity.y, F64(motion.y) / speed)
    and identical(glide.spin, F64(motion.turn) / F64(hold.reach) / speed)
}

// The glide is scaled so that the fastest part of the cat has a speed of 1.
pub fn Glide.new(parcel: Parcel, motion: Motion) -> Glide {
  claim follows(result, motion)

  velocity = Vector { x: F64(motion.x), y: F64(motion.y) }
  unscaled = Glide { velocity, spin: F64(motion.turn) / F64(hold.reach) }
  var fastest = 0.0
  for spot in parcel.cat.spots {
    fastest = max(fastest, unscaled.velocity_at(spot.at).length())
  }

  Glide { velocity: velocity / fastest, spin: unscaled.spin / fastest }
}

pub fn Glide.velocity_at(self, point: Vector) -> Vector {
  @velocity + point.quarter_turned() * @spin
}

// The point that stays still, if there's one in the box.
pub fn Glide.pivot(self) -> Vector? {
  if @spin == 0.0 { return none }
  pivot = @velocity.quarter_turned() / @spin
  if foam.is_in_box(pivot) { pivot } else { none }
}

pub fn Glide.degrees(self, travel: F64) -> F64 { (@spin * travel).to_degrees() }

// Where a point gets to. This follows the chord of its arc, since the pivot may be very far away.
pub fn Glide.carry(self, point: Vector, travel: F64) -> Vector {
  chord = if @spin == 0.0 { travel } else { 2.0 * (@spin * travel / 2.0).sin() / @spin }
  point + @velocity_at(point).turned(@degrees(travel) / 2.0) * chord
}

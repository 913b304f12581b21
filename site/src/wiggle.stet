// An escape is only a direction. This turns one into a short movement that can be watched.
import ./foam { Stance }
import ./hold { Jolt }
import ./parcel { Parcel }
import ./triple { Motion }
import ./vector { Vector }

// No part of the cat goes further than this. The way is checked one unit at a time.
pub const longest_travel = 16

// A shorter wiggle than this couldn't be seen.
const shortest_travel = 3

// A corner may sink this far into the cat, which is well within the line that's drawn around her.
const tolerance = 0.3

// A steady slide or turn. For each unit of travel, the middle of the box moves by `velocity`, and
// everything turns by `spin` radians.
pub data Glide { velocity: Vector, spin: F64 }

// A glide follows a motion if each of its three parts is the motion's, divided by the same speed.
spec fn follows(glide: Glide, motion: Motion) -> Bool {
  any speed: F64 { not (speed < 0.0) and is_scaled(glide, motion, speed) }
}

spec fn is_scaled(glide: Glide, motion: Motion, speed: F64) -> Bool {
  identical(glide.velocity.x, F64(motion.x) / speed)
    and identical(glide.velocity.y, F64(motion.y) / speed)
    and identical(glide.spin, F64(motion.turn) / F64(hold.reach) / speed)
}

// How a loose cat gives way to one jolt.
pub type Escape { pub readonly parcel: Parcel, pub readonly jolt: Jolt, pub readonly glide: Glide }
  claim @parcel.escape(@jolt) is some(motion) and follows(@glide, motion)

// `rocking` has the wedges that she brushes past, which swivel on their pins to follow her.
pub data Wiggle { glide: Glide, travel: Int, rocking: List<Stance> }

// The glide is scaled so that the fastest part of the cat has a speed of 1.
pub fn Glide.new(parcel: Parcel, motion: Motion) -> Glide {
  claim follows(result, motion)

  velocity = Vector { x: F64(motion.x), y: F64(motion.y) }
  unscaled = Glide { velocity, spin: F64(motion.turn) / F64(hold.reach) }
  var fastest = 0.0
  for spot in parcel.cat.spots {
    fastest = max(fastest, unscaled.velocity_at(spot.at).length())
  }

  Glide { velocity: velocity / fastest, spin: unscaled.spin / fastest }
}

pub fn Glide.velocity_at(self, point: Vector) -> Vector {
  @velocity + point.quarter_turned() * @spin
}

// The point that stays still, if there's one in the box.
pub fn Glide.pivot(self) -> Vector? {
  if @spin == 0.0 { return none }
  pivot = @velocity.quarter_turned() / @spin
  if foam.is_in_box(pivot) { pivot } else { none }
}

pub fn Glide.degrees(self, travel: F64) -> F64 { (@spin * travel).to_degrees() }

// Where a point gets to. This follows the chord of its arc, since the pivot may be very far away.
pub fn Glide.carry(self, point: Vector, travel: F64) -> Vector {
  chord = if @spin == 0.0 { travel } else { 2.0 * (@spin * travel / 2.0).sin() / @spin }
  point + @velocity_at(point).turned(@degrees(travel) / 2.0) * chord
}

pub fn Escape.under(parcel: Parcel, jolt: Jolt) -> Escape? {
  claim (result is none) == (parcel.escape(jolt) is none)
  claim if result is some(escape) { identical(escape.parcel, parcel) and escape.jolt == jolt }

  Escape { parcel, jolt, glide: Glide(parcel, try parcel.escape(jolt)) }
}

// This is the escape that the player asked to see, for as long as it's open, or else the loosest.
pub fn Escape.choose(parcel: Parcel, asked: Jolt?) -> Escape? {
  // The slip says that she's held just when there's none.
  claim if parcel.passes() returns passes { (result is none) == passes }
  claim if result is some(escape) { identical(escape.parcel, parcel) }
  claim if asked is some(jolt) and parcel.escape(jolt) is not none { result?.jolt == jolt }

  loose = Jolt.all.filter(jolt => parcel.escape(jolt) is not none)
  if asked is some(jolt) and loose.has(jolt) { return Escape.under(parcel, jolt) }
  Escape.under(parcel, try loose.max_by(jolt => vector.rounded(looseness(parcel, jolt) * 100.0)))
}

// She stops short if some other part of her, such as her tail, would reach a wedge or a wall.
pub fn Wiggle.new(parcel: Parcel, glide: Glide) -> Wiggle {
  stances = parcel.placed().map(wedge => wedge.stance(parcel.cat))
  rocking = stances.filter(stance => is_brushed(parcel, glide, stance))
  var wiggle = Wiggle { glide, travel: 0, rocking }
  while wiggle.travel < longest_travel
      and wiggle.is_clear(parcel, stances, F64(wiggle.travel + 1)) {
    wiggle.travel += 1
  }

  wiggle
}

// Where a wedge is when the cat has gone some way. Its pin never moves, and it's never squashed.
pub fn Wiggle.stance(self, resting: Stance, travel: F64) -> Stance {
  if travel == 0.0 or not @rocking.has(resting) { return resting }
  pin = resting.behind(foam.pin_distance)
  angle = (@glide.carry(resting.tip, travel) - pin).degrees()
  Stance { tip: pin + vector.heading(angle) * foam.pin_distance, angle }
}

fn is_brushed(parcel: Parcel, glide: Glide, stance: Stance) -> Bool {
  limit = deepest_allowed(parcel, stance)
  for travel in 1..=longest_travel {
    if parcel.cat.depth_of(glide.carry(stance.tip, F64(-travel))) > limit { return true }
  }

  false
}

// A tip is on whole numbers, so it may start a hair inside the outline.
fn deepest_allowed(parcel: Parcel, resting: Stance) -> F64 {
  max(parcel.cat.depth_of(resting.tip), 0.0) + tolerance
}

fn Wiggle.is_clear(self, parcel: Parcel, stances: [Stance], travel: F64) -> Bool {
  for resting in stances {
    // It's cheaper to move the wedge backward than the whole cat forward.
    Stance { tip, angle } = @stance(resting, travel)
    seen = Stance { tip: @glide.carry(tip, -travel), angle: angle - @glide.degrees(travel) }
    if parcel.cat.depth_of(seen.tip) > deepest_allowed(parcel, resting) { return false }
    if parcel.cat.spots.any(spot => seen.covers(spot.at)) { return false }

    // A corner of the heel can slip in between two spots without covering either.
    if seen.corners()[1..].any(corner => parcel.cat.depth_of(corner) > tolerance) { return false }
  }

  parcel.cat.spots.all(spot => foam.is_in_box(@glide.carry(spot.at, travel)))
    and (travel <= F64(shortest_travel) or @has_room_to_rock(stances, travel))
}

// Wedges can be set a hair from each other or the wall, so this isn't asked of the first few steps.
// Otherwise a wedge with no room to rock would hide her escape altogether.
fn Wiggle.has_room_to_rock(self, stances: [Stance], travel: F64) -> Bool {
  rocked = stances.map(resting => @stance(resting, travel))
  for i, stance in rocked {
    if not stance.corners().all(foam.is_in_box) { return false }
    if rocked[..i].any(other => other.overlaps(stance)) { return false }
  }

  true
}

// How much of a jolt's speed she keeps, from 0 if it's held to 1 if nothing is in her way.
pub fn looseness(parcel: Parcel, jolt: Jolt) -> F64 {
  motion = parcel.escape(jolt) else return 0.0
  F64(jolt.push.dot(motion)) / motion.length()
}

// An escape is only a direction. This turns one into a short movement that can be watched.
import ./foam { Stance }
import ./glide { Glide, follows }
import ./hold { Jolt }
import ./parcel { Parcel }
import ./vector

// No part of the cat goes further than this. The way is checked one unit at a time.
pub const longest_travel = 16

// A shorter wiggle than this couldn't be seen.
const shortest_travel = 3

// A corner may sink this far into the cat, which leaves it within the line that's drawn around her.
const tolerance = 0.3

// How a loose cat gives way to one jolt.
pub type Escape { pub readonly parcel: Parcel, pub readonly jolt: Jolt, pub readonly glide: Glide }
  claim @parcel.escape(@jolt) is some(motion) and follows(@glide, motion)

// `rocking` has the wedges that she brushes past, which swivel on their pins to follow her.
pub type Wiggle { pub readonly escape: Escape, pub readonly travel: Int, rocking: List<Stance> }
  claim 0 <= @travel <= longest_travel
  claim every step in 1..=@travel { touches_nothing(@escape, @rocking, F64(step)) }

// How far through her wiggle she is, from 0 at rest to 1 at its furthest.
pub type Swing = F64 where 0.0 <= it <= 1.0

// Having gone so far, she's within the walls, and clear of every wedge in the box.
spec fn touches_nothing(escape: Escape, rocking: [Stance], travel: F64) -> Bool {
  cat = escape.parcel.cat
  is_within_walls = every spot in cat.spots { foam.is_in_box(escape.glide.carry(spot.at, travel)) }
  is_within_walls and every slot in escape.parcel.slots {
    if slot is some(wedge) { keeps_off(escape, rocking, wedge.stance(cat), travel) }
  }
}

// None of her spots is in the wedge, and none of its corners has sunk more than 0.3 into her.
spec fn keeps_off(escape: Escape, rocking: [Stance], resting: Stance, travel: F64) -> Bool {
  cat = escape.parcel.cat
  seen = seen_by_cat(escape.glide, rocked(escape.glide, rocking, resting, travel), travel)
  cat.depth_of(seen.tip) <= max(cat.depth_of(resting.tip), 0.0) + 0.3
    and cat.depth_of(seen.corners()[1]) <= 0.3
    and cat.depth_of(seen.corners()[2]) <= 0.3
    and every spot in cat.spots { not seen.covers(spot.at) }
}

pub fn Escape.under(parcel: Parcel, jolt: Jolt) -> Escape? {
  claim (result is none) == (parcel.escape(jolt) is none)
  claim if result is some(escape) { identical(escape.parcel, parcel) and escape.jolt == jolt }

  Escape { parcel, jolt, glide: Glide(parcel, try parcel.escape(jolt)) }
}

// This is the escape that the player asked to see, for as long as it's open, or else the loosest.
pub fn Escape.choose(parcel: Parcel, asked: Jolt?) -> Escape? {
  // The slip says that she's held just when there's none.
  claim if parcel.passes() returns passes { (result is none) == passes }
  claim if result is some(escape) { identical(escape.parcel, parcel) }
  claim if asked is some(jolt) and parcel.escape(jolt) is not none { result?.jolt == jolt }

  loose = Jolt.all.filter(jolt => parcel.escape(jolt) is not none)
  if asked is some(jolt) and loose.has(jolt) { return Escape.under(parcel, jolt) }
  Escape.under(parcel, try loose.max_by(jolt => vector.rounded(looseness(parcel, jolt) * 100.0)))
}

// She stops short if some other part of her, such as her tail, would reach a wedge or a wall.
pub fn Wiggle.new(escape: Escape) -> Wiggle {
  claim identical(result.escape, escape)

  // She never stops for no reason.
  spec next = F64(result.travel + 1)
  claim result.travel == longest_travel
    or not touches_nothing(escape, result.rocking, next)
    or (result.travel >= shortest_travel and not has_room_to_rock(escape, result.rocking, next))

  rocking =
    escape.parcel.placed_stances().filter(stance => is_brushed(escape.parcel, escape.glide, stance))
  var travel = 0
  while travel < longest_travel
      and is_clear(escape, rocking, F64(travel + 1))
      and (travel < shortest_travel or has_room_to_rock(escape, rocking, F64(travel + 1))) {
    invariant every step in 1..=travel { touches_nothing(escape, rocking, F64(step)) }

    travel += 1
  }

  Wiggle { escape, travel, rocking }
}

pub fn Wiggle.travel_at(self, swing: Swing) -> F64 {
  // She's never drawn going backward, or beyond the way that was found clear.
  claim 0.0 <= result <= F64(@travel)
  claim if swing == 1.0 { result == F64(@travel) }

  swing * F64(@travel)
}

// Where a wedge is when the cat has gone some way. Its pin never moves, and it's never squashed.
pub fn Wiggle.stance(self, resting: Stance, travel: F64) -> Stance {
  rocked(@escape.glide, @rocking, resting, travel)
}

fn rocked(glide: Glide, rocking: [Stance], resting: Stance, travel: F64) -> Stance {
  if travel == 0.0 or not rocking.has(resting) { return resting }
  pin = resting.behind(foam.pin_distance)
  angle = (glide.carry(resting.tip, travel) - pin).degrees()
  Stance { tip: pin + vector.heading(angle) * foam.pin_distance, angle }
}

// It's cheaper to move a wedge backward than the whole cat forward.
fn seen_by_cat(glide: Glide, stance: Stance, travel: F64) -> Stance {
  Stance { tip: glide.carry(stance.tip, -travel), angle: stance.angle - glide.degrees(travel) }
}

fn is_brushed(parcel: Parcel, glide: Glide, stance: Stance) -> Bool {
  limit = deepest_allowed(parcel, stance)
  for travel in 1..=longest_travel {
    if parcel.cat.depth_of(glide.carry(stance.tip, F64(-travel))) > limit { return true }
  }

  false
}

// A tip is on whole numbers, so it may start a hair inside the outline.
fn deepest_allowed(parcel: Parcel, resting: Stance) -> F64 {
  max(parcel.cat.depth_of(resting.tip), 0.0) + tolerance
}

fn is_clear(escape: Escape, rocking: [Stance], travel: F64) -> Bool {
  claim result == touches_nothing(escape, rocking, travel)

  parcel = escape.parcel
  for i, slot in parcel.slots {
    invariant every earlier in parcel.slots[..i] {
      if earlier is some(wedge) { keeps_off(escape, rocking, wedge.stance(parcel.cat), travel) }
    }

    resting = (slot else continue).stance(parcel.cat)
    seen = seen_by_cat(escape.glide, rocked(escape.glide, rocking, resting, travel), travel)
    if parcel.cat.spots.any(spot => seen.covers(spot.at)) { return false }

    // A corner can slip in between two spots without covering either.
    [tip, left, right] = seen.corners()
    are_corners_out = parcel.cat.depth_of(tip) <= deepest_allowed(parcel, resting)
      and parcel.cat.depth_of(left) <= tolerance
      and parcel.cat.depth_of(right) <= tolerance
    if not are_corners_out { return false }
  }

  parcel.cat.spots.all(spot => foam.is_in_box(escape.glide.carry(spot.at, travel)))
}

// Wedges can be set a hair from each other or the wall, so this isn't asked of the first few steps.
// Otherwise a wedge with no room to rock would hide her escape altogether.
fn has_room_to_rock(escape: Escape, rocking: [Stance], travel: F64) -> Bool {
  moved =
    escape.parcel.placed_stances().map(resting => rocked(escape.glide, rocking, resting, travel))
  for i, stance in moved {
    if not stance.corners().all(foam.is_in_box) { return false }
    if moved[..i].any(other => other.overlaps(stance)) { return false }
  }

  true
}

// How much of a jolt's speed she keeps, from 0 if it's held to 1 if nothing is in her way.
pub fn looseness(parcel: Parcel, jolt: Jolt) -> F64 {
  motion = parcel.escape(jolt) else return 0.0
  F64(jolt.push.dot(motion)) / motion.length()
}

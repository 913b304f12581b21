// What a press and a drag on the board mean. Nothing changes until the wedge is dropped, so a drag
// that's interrupted can simply be forgotten.
import ./foam { Stance }
import ./parcel { Parcel, fits }
import ./vector { Vector }
import ./wedge { Refusal, Wedge }

// The knob that turns a wedge is this far behind its tip.
pub const knob_distance = foam.length + 26.0

pub const knob_radius = 14.0

// The line that's drawn around a knob or a wedge reaches this far beyond it.
const line_reach = 1.0

const middle_distance = foam.length * 0.6
const knob_range = knob_distance - foam.length
const grab_range = 38.0
const snap_range = 75.0
const hint_range = 36

// A finger may wobble this far during a tap.
const tap_range = 8.0

// A wedge doesn't jump when it's picked up, but drifts under the pointer over this distance.
const drift_distance = 160.0

pub type Grasp = carry(to_tip: Vector) | turn(wedge: Wedge)
pub type Aim = against(wedge: Wedge) | adrift(stance: Stance)

// A wedge that's carried close to its `hint` takes that exact place and tilt. A drag that has gone
// further than a tap isn't one, even if it comes back to its start.
pub data Drag {
  slot: Int,
  grasp: Grasp,
  start: Vector,
  at: Vector,
  hint: Wedge? = none,
  is_tap: Bool = true,
}

pub fn resting_stance(parcel: Parcel, slot: Int) -> Stance {
  if parcel.slots[slot] is some(wedge) { return wedge.stance(parcel.cat) }
  Stance { tip: Vector { x: F64(2 * slot + 1 - parcel.dealt) * 32.0, y: 366.0 }, angle: -90.0 }
}

// A press takes hold of the knob or the wedge that it's on, or else of one that's near, or else
// fetches a spare wedge to the cat's outline.
// `drawn` has where each slot's wedge is showing, since it may have rocked from where it rests.
pub fn begin(parcel: Parcel, selected: Int?, drawn: [Stance], at: Vector) -> Drag? {
  require drawn.size == parcel.dealt

  spec is_on_drawn_knob = selected is some(slot)
    and parcel.slots.get(slot) is some(some(wedge))
    and wedge.stance(parcel.cat).behind(knob_distance).distance_to(at) <= knob_radius + 1.0
  claim if is_on_drawn_knob {
    result is some(held) and held.slot == selected and held.grasp is :turn(_)
  }

  // Any other press on foam carries the wedge that it's deepest in.
  claim every stance in drawn {
    if not is_on_drawn_knob and stance.depth_of(at) >= -1.0 {
      result is some(held)
        and held.grasp is :carry(_)
        and drawn.get(held.slot) is some(taken)
        and taken.depth_of(at) >= stance.depth_of(at)
    }
  }

  claim if result is some(held) { held.is_tap }

  resting = List.filled_by(parcel.dealt, slot => resting_stance(parcel, slot))

  // A wedge that has rocked away can still be taken where it rests, since the press brings it back.
  pressed = foam_under(drawn, at) else foam_under(resting, at)
  if selected is some(slot) and parcel.slots[slot] is some(wedge) {
    distance = wedge.stance(parcel.cat).behind(knob_distance).distance_to(at)
    if distance <= knob_radius + line_reach or (pressed is none and distance < knob_range) {
      return Drag { slot, grasp: :turn(wedge), start: at, at }
    }
  }

  if (pressed else slot_near(resting, at)) is some(slot) {
    return Drag { slot, grasp: :carry(resting[slot].tip - at), start: at, at }
  }

  if not is_by_outline(parcel, at) { return none }
  Drag { slot: try parcel.spare(), grasp: :carry(Vector {}), start: at, at }
}

pub fn is_by_outline(parcel: Parcel, point: Vector) -> Bool {
  parcel.cat.spots.any(spot => spot.at.distance_to(point) < grab_range)
}

// Two wedges' lines may overlap, so this is the one that the point is deepest in.
fn foam_under(stances: [Stance], point: Vector) -> Int? {
  claim every stance in stances {
    if stance.depth_of(point) >= -line_reach {
      result is some(slot)
        and stances.get(slot) is some(taken)
        and taken.depth_of(point) >= stance.depth_of(point)
    }
  }

  var deepest: Int? = none, most = -line_reach
  for slot, stance in stances {
    invariant match deepest {
      some(found) => stances.get(found) is some(taken) and taken.depth_of(point) == most
      none => most == -line_reach
    }

    depth = stance.depth_of(point)
    if depth >= most { (deepest, most) = (slot, depth) }
  }

  deepest
}

fn slot_near(stances: [Stance], point: Vector) -> Int? {
  var nearest: Int? = none, least = grab_range
  for slot, stance in stances {
    distance = stance.behind(middle_distance).distance_to(point)
    if distance < least { (nearest, least) = (slot, distance) }
  }

  nearest
}

pub fn Drag.moved(self, at: Vector) -> Drag {
  claim result.is_tap == (@is_tap and at.distance_to(@start) < 8.0)

  Drag { ..self, at, is_tap: @is_tap and at.distance_to(@start) < tap_range }
}

pub fn Drag.aim(self, parcel: Parcel) -> Aim {
  is_wobble = @is_tap and @grasp is :carry(_)
  is_unmoved = @at == @start and (@is_tap or @hint is none)
  if (is_wobble or is_unmoved) and parcel.slots[@slot] is some(wedge) { return :against(wedge) }
  match @grasp {
    :carry(to_tip) => @carried(parcel, to_tip)
    :turn(wedge) => {
      tip = wedge.stance(parcel.cat).tip
      swing = vector.wrapped((@at - tip).degrees() - (@start - tip).degrees())
      :against(wedge.turned(vector.rounded(swing)))
    }
  }
}

fn Drag.carried(self, parcel: Parcel, to_tip: Vector) -> Aim {
  tip = @at + to_tip * max(0.0, 1.0 - @at.distance_to(@start) / drift_distance)
  if @hint is some(hint) and distance_to_hint(parcel, hint, tip) < hint_range {
    return :against(hint)
  }

  if parcel.cat.depth_of(tip) > -snap_range {
    spot = parcel.cat.nearest_spot(tip)
    return :against(Wedge { spot, tilt: parcel.slots[@slot]?.tilt else 0 })
  }

  angle = (-@at).degrees()
  :adrift(Stance { tip: @at + vector.heading(angle) * middle_distance, angle })
}

fn distance_to_hint(parcel: Parcel, hint: Wedge, point: Vector) -> Int {
  vector.rounded(hint.stance(parcel.cat).behind(foam.length * 0.4).distance_to(point))
}

pub fn Drag.stance(self, parcel: Parcel) -> Stance {
  match @aim(parcel) {
    :against(wedge) => wedge.stance(parcel.cat)
    :adrift(stance) => stance
  }
}

pub fn Drag.refusal(self, parcel: Parcel) -> Refusal? {
  :against(wedge) = @aim(parcel) else return none
  parcel.refusal(@slot, wedge)
}

// The parcel as it would be if the wedge were let go now. One that's refused goes back to where it
// was, and one that's away from the cat goes back to the tray.
pub fn Drag.dropped(self, parcel: Parcel) -> Parcel {
  claim match @aim(parcel) {
    :against(wedge) => if fits(parcel, @slot, wedge) {
      result.slots.get(@slot) == some(some(wedge))
    } else {
      identical(result, parcel)
    }
    :adrift(_) => result.slots.get(@slot) is some(none)
  }

  // A click that only selects a wedge never disturbs the packing. Nor does bringing one back to
  // where it was picked up, unless it has a hint to snap to.
  claim if @at == @start
      and (@is_tap or @hint is none)
      and parcel.slots.get(@slot) is some(some(_)) {
    result.slots == parcel.slots
  }

  // Nor does a finger that wobbles on a placed wedge.
  claim if @is_tap and @grasp is :carry(_) and parcel.slots.get(@slot) is some(some(_)) {
    result.slots == parcel.slots
  }

  claim result.dealt == parcel.dealt and identical(result.cat, parcel.cat)
  claim every other in 0..parcel.dealt {
    other == @slot or result.slots[other] == parcel.slots[other]
  }

  var after = parcel
  match @aim(parcel) {
    :against(wedge) => _ = after.put(@slot, wedge)
    :adrift(_) => after.take_back(@slot)
  }

  after
}

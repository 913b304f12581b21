// Follows a drag, from the press until it's let go. Nothing changes until the wedge is dropped, so
// a drag that's interrupted can simply be forgotten.
import ./foam { Stance }
import ./hint { Hint }
import ./parcel { Parcel, fits }
import ./target { Target, grab_distance }
import ./tray
import ./vector { Vector }
import ./wedge { Refusal, Wedge }

// A finger may wobble this far during a tap.
const tap_range = 8.0

// A wedge doesn't jump when it's picked up, but drifts under the pointer over this distance.
const drift_distance = 160.0

// A carried wedge snaps to her outline once its tip is this near.
const snap_range = 75.0

// A player may bring it to the dashed wedge's tip or to its foam. So it snaps within a circle that
// reaches from a little ahead of that tip almost to the heel, and has its center between them.
const hint_center_distance = foam.length * 0.4
const hint_range = 35.5

pub type Grasp = carry(to_tip: Vector) | turn(wedge: Wedge)
pub type Aim = against(wedge: Wedge) | adrift(stance: Stance)

// A wedge that's carried close to its `hint` takes that exact place and tilt. A drag that has gone
// further than a tap isn't one, even if it comes back to its start.
pub data Drag { slot: Int, grasp: Grasp, start: Vector, at: Vector, hint: Wedge?, is_tap: Bool }

pub fn Drag.new(parcel: Parcel, pressed: Target, at: Vector, hint: Hint?) -> Drag {
  // A knob turns its own wedge, and any other wedge that's pressed is carried.
  claim match pressed {
    :knob(slot, _) => result.slot == slot and result.grasp is :turn(_)
    :foam(slot) | :spare(slot) => result.slot == slot and result.grasp is :carry(_)
  }

  claim result.is_tap

  (slot, grasp) = match pressed {
    :knob(slot, wedge) => (slot, Grasp.turn(wedge))
    :foam(slot) => (slot, Grasp.carry(tray.resting_stance(parcel, slot).tip - at))
    :spare(slot) => (slot, Grasp.carry(Vector {}))
  }

  Drag { slot, grasp, start: at, at, hint: hint?.place_for(parcel, slot), is_tap: true }
}

pub fn Drag.moved(self, at: Vector) -> Drag {
  claim result.is_tap == (@is_tap and at.distance_to(@start) < 8.0)

  Drag { ..self, at, is_tap: @is_tap and at.distance_to(@start) < tap_range }
}

pub fn Drag.aim(self, parcel: Parcel) -> Aim {
  if parcel.slots[@slot] is some(wedge) and @stays_put() { return :against(wedge) }
  match @grasp {
    :carry(to_tip) => @carried(parcel, to_tip)
    :turn(wedge) => {
      tip = wedge.stance(parcel.cat).tip
      swing = vector.wrapped((@at - tip).degrees() - (@start - tip).degrees())
      :against(wedge.turned(vector.rounded(swing)))
    }
  }
}

// Whether a wedge that's already placed is left exactly where it is.
fn Drag.stays_put(self) -> Bool {
  is_at_start = @at == @start
  match @grasp {
    :turn(_) => is_at_start

    // A hint may only turn a wedge, and carrying it off and back is then the way to follow it.
    :carry(_) => @is_tap or (is_at_start and @hint is none)
  }
}

fn Drag.carried(self, parcel: Parcel, to_tip: Vector) -> Aim {
  tip = @at + to_tip * max(0.0, 1.0 - @at.distance_to(@start) / drift_distance)
  if @hint is some(hint) and is_near_hint(parcel, hint, tip) { return :against(hint) }
  if parcel.cat.depth_of(tip) > -snap_range {
    spot = parcel.cat.nearest_spot(tip)
    return :against(Wedge { spot, tilt: parcel.slots[@slot]?.tilt else 0 })
  }

  angle = (-@at).degrees()
  :adrift(Stance { tip: @at + vector.heading(angle) * grab_distance, angle })
}

fn is_near_hint(parcel: Parcel, hint: Wedge, point: Vector) -> Bool {
  hint.stance(parcel.cat).behind(hint_center_distance).distance_to(point) < hint_range
}

pub fn Drag.stance(self, parcel: Parcel) -> Stance {
  match @aim(parcel) {
    :against(wedge) => wedge.stance(parcel.cat)
    :adrift(stance) => stance
  }
}

pub fn Drag.refusal(self, parcel: Parcel) -> Refusal? {
  :against(wedge) = @aim(parcel) else return none
  parcel.refusal(@slot, wedge)
}

// The parcel as it would be if the wedge were let go now. One that's refused goes back to where it
// was, and one that's away from the cat goes back to the tray.
pub fn Drag.dropped(self, parcel: Parcel) -> Parcel {
  claim match @aim(parcel) {
    :against(wedge) => if fits(parcel, @slot, wedge) {
      result.slots.get(@slot) == some(some(wedge))
    } else {
      identical(result, parcel)
    }
    :adrift(_) => result.slots.get(@slot) is some(none)
  }

  // A click that only selects a wedge never disturbs the packing. Nor does bringing one back to
  // where it was picked up, unless it has a hint to snap to.
  claim if @at == @start
      and (@is_tap or @hint is none)
      and parcel.slots.get(@slot) is some(some(_)) {
    result.slots == parcel.slots
  }

  // Nor does a finger that wobbles on a placed wedge.
  claim if @is_tap and @grasp is :carry(_) and parcel.slots.get(@slot) is some(some(_)) {
    result.slots == parcel.slots
  }

  claim result.dealt == parcel.dealt and identical(result.cat, parcel.cat)
  claim every other in 0..parcel.dealt {
    other == @slot or result.slots[other] == parcel.slots[other]
  }

  to: Wedge? = if @aim(parcel) is :against(wedge) { wedge } else { none }
  parcel.changed(@slot, to).parcel
}

// Decides what a press on the board takes hold of.
import ./foam { Stance }
import ./parcel { Parcel }
import ./tray
import ./vector { Vector }
import ./wedge { Wedge }

// A press that just misses still takes a knob, or a wedge or her outline, if it's this near.
const knob_range = 26.0
const grab_range = 38.0

// The knob that turns a wedge is this far behind its tip, so its range ends at the wedge's heel.
pub const knob_distance = foam.length + knob_range

pub const knob_radius = 14.0

// The line that's drawn around a knob or a wedge reaches this far beyond it.
const line_reach = 1.0

// A wedge is wider toward its heel, so a hand goes for a point that's this far behind its tip.
pub const grab_distance = foam.length * 0.6

// A spare wedge is one that's fetched from the tray, by a press on her outline.
pub type Target = knob(slot: Int, wedge: Wedge) | foam(slot: Int) | spare(slot: Int)

// `drawn` has where each slot's wedge is showing, since it may have rocked from where it rests.
pub fn of_press(parcel: Parcel, selected: Int?, drawn: [Stance], at: Vector) -> Target? {
  require drawn.size == parcel.dealt

  spec is_on_drawn_knob = selected is some(slot)
    and parcel.slots.get(slot) is some(some(wedge))
    and wedge.stance(parcel.cat).behind(knob_distance).distance_to(at) <= knob_radius + 1.0
  claim if is_on_drawn_knob { result is some(:knob(turned, _)) and turned == selected }

  // Any other press on foam takes the wedge that it's deepest in.
  claim every stance in drawn {
    if not is_on_drawn_knob and stance.depth_of(at) >= -1.0 {
      result is some(:foam(pressed))
        and drawn.get(pressed) is some(taken)
        and taken.depth_of(at) >= stance.depth_of(at)
    }
  }

  (knob, to_knob) = selected_knob(parcel, selected, at)
  resting = tray.resting_stances(parcel)

  // What's under the press comes first. A wedge that has rocked away can still be taken where it
  // rests, since the press brings it back.
  if to_knob <= knob_radius + line_reach { return knob }
  if foam_under(drawn, at) is some(slot) { return :foam(slot) }
  if foam_under(resting, at) is some(slot) { return :foam(slot) }

  // Then comes what's only near it.
  if to_knob < knob_range { return knob }
  if slot_near(resting, at) is some(slot) { return :foam(slot) }
  if is_by_outline(parcel, at) { return :spare(try parcel.spare()) }
  none
}

// The only knob is the selected wedge's, if that's in the box. This also gives how far off it is.
fn selected_knob(parcel: Parcel, selected: Int?, point: Vector) -> (Target?, F64) {
  if selected is some(slot) and parcel.slots[slot] is some(wedge) {
    return (:knob(slot, wedge), wedge.stance(parcel.cat).behind(knob_distance).distance_to(point))
  }

  (none, F64.infinity())
}

pub fn is_by_outline(parcel: Parcel, point: Vector) -> Bool {
  parcel.cat.spots.any(spot => spot.at.distance_to(point) < grab_range)
}

// Two wedges' lines may overlap, so this is the one that the point is deepest in.
fn foam_under(stances: [Stance], point: Vector) -> Int? {
  claim every stance in stances {
    if stance.depth_of(point) >= -line_reach {
      result is some(slot)
        and stances.get(slot) is some(taken)
        and taken.depth_of(point) >= stance.depth_of(point)
    }
  }

  var deepest: Int? = none, most = -line_reach
  for slot, stance in stances {
    invariant match deepest {
      some(found) => stances.get(found) is some(taken) and taken.depth_of(point) == most
      none => most == -line_reach
    }

    depth = stance.depth_of(point)
    if depth >= most { (deepest, most) = (slot, depth) }
  }

  deepest
}

fn slot_near(stances: [Stance], point: Vector) -> Int? {
  var nearest: Int? = none, least = grab_range
  for slot, stance in stances {
    distance = stance.behind(grab_distance).distance_to(point)
    if distance < least { (nearest, least) = (slot, distance) }
  }

  nearest
}

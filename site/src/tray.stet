// Where a wedge rests while nobody is holding it: against the cat, or else in the tray.
import ./foam { Stance }
import ./parcel { Parcel }
import ./vector { Vector }

// The tray has a place for each slot. They're in a row, which is centered under the box.
const spacing = 64.0
const tips_y = 366.0
const pointing_up = -90.0

pub fn resting_stance(parcel: Parcel, slot: Int) -> Stance {
  if parcel.slots[slot] is some(wedge) { return wedge.stance(parcel.cat) }
  from_middle = F64(slot) - F64(parcel.dealt - 1) / 2.0
  Stance { tip: Vector { x: from_middle * spacing, y: tips_y }, angle: pointing_up }
}

pub fn resting_stances(parcel: Parcel) -> List<Stance> {
  List.filled_by(parcel.dealt, slot => resting_stance(parcel, slot))
}

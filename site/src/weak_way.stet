// The way that a held cat comes closest to escaping.
import ./glide { Glide, follows }
import ./grip { grip, weakest }
import ./parcel { Parcel }

// There's one to show only while she's held with less than a firm grip.
pub fn weak_way(parcel: Parcel, firm_grip: Int) -> Glide? {
  claim (result is not none) == (parcel.passes() and grip(parcel.pushes()) < firm_grip)
  claim if result is some(glide) { follows(glide, weakest(parcel.pushes()).motion) }

  pushes = parcel.pushes()
  if 0 < grip(pushes) < firm_grip { Glide(parcel, weakest(pushes).motion) } else { none }
}

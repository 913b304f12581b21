// Draws arrows where the cat is heading, and a cross on the point that she twists about.
import ./foam
import ./parcel { Parcel }
import ./svg_text
import ./vector { Vector }
import ./wiggle { Glide }

const spots_between_arrows = 17

pub view Arrows(parcel: Parcel, glide: Glide) {
  live cat = parcel.cat

  <g aria-hidden="true">
    for i in 0..@cat.spots.size by spots_between_arrows {
      spot = @cat.spots[i]
      velocity = glide.velocity_at(spot.at)
      outward = -vector.heading(F64(spot.inward))
      start = spot.at + outward * 8.0
      length = 10.0 + 20.0 * velocity.length()

      // An arrow goes only on a leading edge, and only where it won't lie over anything.
      if velocity.dot(outward) < 0.3 or is_taken(parcel, start + velocity * length) { continue }
      <path
        class="arrow"
        transform={svg_text.transform(start, velocity.degrees())}
        d="M0 0H{length.to_fixed(1)}m-6-5 6 5-6 5"
      />
    }
  </g>
}

pub view Cross(pivot: Vector) {
  <g class="pivot" transform={svg_text.transform(pivot, 0.0)} aria-hidden="true">
    <circle r="12"/>
    <path d="M-6 0H6M0-6V6"/>
  </g>
}

fn is_taken(parcel: Parcel, point: Vector) -> Bool {
  middles = parcel.placed().map(wedge => wedge.stance(parcel.cat).behind(foam.length / 2.0))
  parcel.cat.depth_of(point) > -8.0 or middles.any(middle => middle.distance_to(point) < 40.0)
}

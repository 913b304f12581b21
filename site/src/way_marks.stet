// Marks a way that the cat could go, with arrows where she'd head and a cross on the point that
// she'd twist about. Her weak way has marks of other shapes, so it's never taken for an escape.
import ./foam { Stance }
import ./glide { Glide }
import ./parcel { Parcel }
import ./svg_text
import ./vector { Vector }
import ./wedge { Wedge }
import ./wiggle

const spots_between_arrows = 17

// A wedge reaches 38 from its middle, and an arrow's head reaches 10 from its shaft.
const room_for_dashed_wedge = 48.0

// An arrow's point keeps this far from her outline, and from the middle of each wedge in the box.
const room_for_cat = 8.0
const room_for_wedge = 40.0

// An arrow starts `gap` from her outline, where that goes outward by at least `least_lead`. Nothing
// acts out her weak way, so it has arrows along her outline too, or a round cat's twist would have
// none. Those are solid, and would hide each other in a nook if they began less than `spacing`
// apart. An escape's arrows go along with her as she wiggles, by up to `travel`.
pub table Way | gap: F64 | least_lead: F64 | spacing: F64 | travel: Int           | cross_class: Literal {
  escape      | 8.0      | 0.3             | 0.0          | wiggle.longest_travel | "pivot"
  weak        | 14.0     | -0.05           | 24.0         | 0                     | "weak-pivot"
}

data Arrow { start: Vector, angle: F64, length: F64 }

fn arrows(parcel: Parcel, glide: Glide, way: Way, dashed: Wedge?) -> List<Arrow> {
  var found = List<Arrow>()
  for i in 0..parcel.cat.spots.size by spots_between_arrows {
    spot = parcel.cat.spots[i]
    velocity = glide.velocity_at(spot.at)
    outward = -vector.heading(F64(spot.inward))
    start = spot.at + outward * way.gap
    length = 10.0 + 20.0 * velocity.length()

    // An arrow goes only on a leading edge, and only where it won't lie over anything.
    if velocity.dot(outward) < way.least_lead or is_taken(parcel, start + velocity * length) {
      continue
    }

    if found.any(other => other.start.distance_to(start) < way.spacing) { continue }
    arrow = Arrow { start, angle: velocity.degrees(), length }
    if dashed is some(wedge) and arrow.may_touch(wedge.stance(parcel.cat), way) { continue }
    found.push(arrow)
  }

  found
}

fn Arrow.may_touch(self, wedge: Stance, way: Way) -> Bool {
  reach = @length + F64(way.travel)
  (middle, heading) = (wedge.behind(foam.length / 2.0), vector.heading(@angle))
  nearest = @start + heading * (middle - @start).dot(heading).clamp(0.0, reach)
  nearest.distance_to(middle) < room_for_dashed_wedge
}

fn is_taken(parcel: Parcel, point: Vector) -> Bool {
  middles = parcel.placed_stances().map(stance => stance.behind(foam.length / 2.0))
  parcel.cat.depth_of(point) > -room_for_cat
    or middles.any(middle => middle.distance_to(point) < room_for_wedge)
}

pub view Arrows(parcel: Parcel, glide: Glide, way: Way, dashed: Wedge?) {
  <g aria-hidden="true">
    for i, arrow in arrows(parcel, glide, way, dashed) key i {
      transform = svg_text.transform(arrow.start, arrow.angle)
      (length, neck) = (arrow.length.to_fixed(1), (arrow.length - 11.0).to_fixed(1))
      match way {
        :escape => <path class="arrow" transform={transform} d="M0 0H{length}m-6-5 6 5-6 5"/>
        :weak => <path class="weak-arrow" transform={transform} d="M0-4H{neck}v-5l11 9-11 9v-5H0Z"/>
      }
    }
  </g>
}

pub view Cross(pivot: Vector, way: Way) {
  <g class={way.cross_class} transform={svg_text.transform(pivot, 0.0)} aria-hidden="true">
    match way {
      :escape => {
        <circle r="12"/>
        <path d="M-6 0H6M0-6V6"/>
      }
      :weak => {
        <polygon points="0,-18 18,0 0,18 -18,0"/>
        <path d="M-4-4 4 4M4-4-4 4"/>
      }
    }
  </g>
}

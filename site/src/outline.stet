// Turns a rough polygon into a smooth outline, with evenly spaced spots for wedges to touch.
import ./vector { Vector }

const spacing = 3.0
const smoothing_rounds = 4

pub type Part = body | ear | tail | paw | crack

pub data Corner { at: Vector, part: Part }

// `inward` is the angle that points squarely into the cat.
pub data Spot { at: Vector, inward: Int, part: Part }

// The corners have to go round clockwise, and the spots do too.
pub fn spots_around(corners: [Corner]) -> List<Spot> {
  var curve: List<Corner> = corners
  for _ in 0..smoothing_rounds { curve = cut_corners(curve) }

  points = evenly_spaced(curve)
  List.filled_by(points.size, i => {
    onward = cyclic(points, i + 1).at - cyclic(points, Int(i) - 1).at
    inward = vector.rounded(onward.quarter_turned().degrees())
    Spot { at: points[i].at, inward, part: points[i].part }
  })
}

fn cyclic(corners: [Corner], index: Int) -> Corner { corners[index.floor_mod(corners.size)] }

// This is one round of Chaikin's smoothing.
fn cut_corners(corners: [Corner]) -> List<Corner> {
  var cut = List<Corner>()
  for i, corner in corners {
    for neighbor in [cyclic(corners, i - 1), cyclic(corners, i + 1)] {
      cut.push(Corner { ..corner, at: corner.at * 0.75 + neighbor.at * 0.25 })
    }
  }

  cut
}

fn evenly_spaced(corners: [Corner]) -> List<Corner> {
  var points = List<Corner>(), distance = 0.0
  for i, corner in corners {
    side = cyclic(corners, i + 1).at - corner.at
    while distance < side.length() {
      points.push(Corner { ..corner, at: corner.at + side * (distance / side.length()) })
      distance += spacing
    }

    distance -= side.length()
  }

  points
}

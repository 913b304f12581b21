// Measures how firmly a cat is held. Wedges can block every escape, and yet block one so narrowly
// that a knock would put a great strain on them.
import ./hold
import ./triple { Push }
import ./wedge

// The least that the wedges resist any one motion, where 100 is a wedge that's met head on. This is
// Ferrari and Canny's measure of a robot's grasp. It's 0 just when the cat is loose.
pub fn grip(pushes: [Push]) -> Int {
  claim (result > 0) == hold.is_held(pushes)

  if not hold.is_held(pushes) { return 0 }
  full_push = F64(hold.reach) * wedge.direction_length
  (100.0 * least_resistance(pushes) / full_push).to_int_clamped(1)
}

// The weakest motion is always one that three of the wedges resist equally.
fn least_resistance(pushes: [Push]) -> F64 {
  var least = F64.infinity()
  for i, first in pushes {
    for j, second in pushes[..i] {
      for third in pushes[..j] {
        line = second.minus(first).cross(third.minus(first))
        if line.length() == 0.0 { continue }
        for motion in [line, line.scaled(-1)] {
          resistance = pushes.map(push => -push.dot(motion)).max() else 0
          least = min(least, F64(resistance) / motion.length())
        }
      }
    }
  }

  least
}

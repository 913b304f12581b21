// Measures how firmly a cat is held. Wedges can block every escape, and yet block one so narrowly
// that a knock would put a great strain on them.
import ./hold
import ./triple { Motion, Push }
import ./wedge

// The length of a push that's aimed at the middle of the box.
pub const full_push = F64(hold.reach) * wedge.direction_length

// A motion, and how well the wedges resist it.
pub data Strain { motion: Motion, resistance: F64 }

// The least that the wedges resist any one motion, where 100 is a wedge that's met head on. This is
// Ferrari and Canny's measure of a robot's grasp. It's 0 just when the cat is loose.
pub fn grip(pushes: [Push]) -> Int {
  claim (result > 0) == hold.is_held(pushes)

  if not hold.is_held(pushes) { return 0 }
  (100.0 * weakest(pushes).resistance / full_push).to_int_clamped(1)
}

// The motion that the wedges resist least, if they hold her.
pub fn weakest(pushes: [Push]) -> Strain {
  claim result.resistance == F64.infinity()
    or identical(result.resistance, resistance(pushes, result.motion))

  claim every other in balanced_motions(pushes) {
    not (resistance(pushes, other) < result.resistance)
  }

  var least = Strain { motion: Motion {}, resistance: F64.infinity() }
  for motion in balanced_motions(pushes) {
    strain = Strain { motion, resistance: resistance(pushes, motion) }
    if strain.is_weaker_than(least) { least = strain }
  }

  least
}

// The weakest motion is always one that three of the wedges resist equally.
fn balanced_motions(pushes: [Push]) -> List<Motion> {
  var motions = List<Motion>()
  for i, first in pushes {
    for j, second in pushes[..i] {
      for third in pushes[..j] {
        line = second.minus(first).cross(third.minus(first))
        if line != Motion {} { motions.extend([line, line.scaled(-1)]) }
      }
    }
  }

  motions
}

// A motion is resisted by whichever wedge it runs into fastest.
fn resistance(pushes: [Push], motion: Motion) -> F64 {
  F64(pushes.map(push => -push.dot(motion)).max() else 0) / motion.length()
}

// A tie is settled by the motions themselves, so the order of the wedges doesn't matter.
fn Strain.is_weaker_than(self, other: Strain) -> Bool {
  if @resistance != other.resistance { return @resistance < other.resistance }
  (@motion.x, @motion.y, @motion.turn) < (other.motion.x, other.motion.y, other.motion.turn)
}

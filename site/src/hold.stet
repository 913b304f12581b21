// Decides whether some pushes hold the cat, and finds how she escapes if they don't.
import ./hold_theory { AnyMotion, blocks_everything, crossed, escapes, exact, is_still, parting }
import ./triple { Motion, Push }

// Any motion goes at least partly in one of these six ways, so they're all that need trying.
pub table Jolt     | push: Push {
  left             | Push { x: -1 }
  right            | Push { x: 1 }
  up               | Push { y: -1 }
  down             | Push { y: 1 }
  counterclockwise | Push { turn: -1 }
  clockwise        | Push { turn: 1 }
}

// A turn of 1 is as fast as a slide of 1 at this distance from the middle of the box. It's about
// where a cat's weight lies, so she gives way to a jolt much as a real one would.
pub const reach = 128

// A wedge touches the cat at (x, y), and pushes her in the direction (dx, dy).
pub data Contact { x: Int, y: Int, dx: Int, dy: Int }

pub fn Contact.push(self) -> Push {
  // This ties a push to its meaning, which is how fast the touched point goes the way it's pushed.
  claim every motion: AnyMotion {
    parting(result, motion)
      == @dx * (reach * motion.x - motion.turn * @y) + @dy * (reach * motion.y + motion.turn * @x)
  }

  Push { x: reach * @dx, y: reach * @dy, turn: @x * @dy - @y * @dx }
}

pub fn is_held(pushes: [Push]) -> Bool {
  claim result == blocks_everything(pushes)

  Jolt.all.all(jolt => escape(pushes, jolt.push) is none)
}

// How the cat gives way to a jolt. She starts off the way that she's thrown, and glances along each
// wedge that she'd run into. This is Seidel's method for linear programs, in whole numbers.
pub fn escape(pushes: [Push], jolt: Push) -> Motion? {
  require jolt != Push {}
  claim if result is some(found) { escapes(pushes, jolt, exact(found)) }
  claim if result is none {
    every other: AnyMotion { not escapes(pushes, jolt, other) }
  }

  var motion = jolt
  for i, push in pushes {
    // She has a way past all of the wedges so far.
    invariant escapes(pushes[..i], jolt, exact(motion))

    if push.dot(motion) >= 0 { continue }
    motion = escape_along(pushes[..i], jolt, push) else {
      proof hold_theory.along_is_enough(pushes[..i], jolt, push, exact(motion))
      return none
    }
  }

  motion
}

// An escape that runs exactly along one more wedge.
fn escape_along(pushes: [Push], jolt: Push, wedge: Push) -> Motion? {
  proved require not is_still(exact(wedge))
  claim if result is some(found) {
    escapes(pushes, jolt, exact(found)) and parting(wedge, exact(found)) == 0
  }

  claim if result is none { hold_theory.has_no_escape_along(pushes, jolt, wedge) }

  // This is what's left of the jolt, once the wedge has taken all that it can.
  var motion = jolt.scaled(wedge.dot(wedge)).minus(wedge.scaled(wedge.dot(jolt)))
  proof hold_theory.glancing_escapes(jolt, wedge)
  prove exact(motion) == hold_theory.glanced(jolt, wedge)
  if motion == Motion {} { return none }
  for i, push in pushes {
    invariant escapes(pushes[..i], jolt, exact(motion)) and parting(wedge, exact(motion)) == 0

    if push.dot(motion) >= 0 { continue }
    proof hold_theory.not_parallel(wedge, push, exact(motion))
    motion = escape_between(pushes[..i], jolt, wedge, push) else {
      proof hold_theory.between_is_enough(pushes[..i], jolt, wedge, push, exact(motion))
      return none
    }
  }

  motion
}

// An escape that runs exactly along two more wedges, which leave just one line to move on.
fn escape_between(pushes: [Push], jolt: Push, first: Push, second: Push) -> Motion? {
  proved require not is_still(crossed(first, second))
  claim if result is some(found) {
    escapes(pushes, jolt, exact(found))
      and parting(first, exact(found)) == 0
      and parting(second, exact(found)) == 0
  }

  claim if result is none {
    hold_theory.has_no_escape_between(pushes, jolt, first, second)
  }

  line = first.cross(second)
  motion = if jolt.dot(line) < 0 { line.scaled(-1) } else { line }
  if jolt.dot(motion) > 0 and pushes.all(push => push.dot(motion) >= 0) { return motion }
  proof hold_theory.line_is_enough(pushes, jolt, first, second)
  none
}

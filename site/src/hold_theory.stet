// The words that the claims in hold.stet use, and the geometry behind its search. None of this
// runs.
import ./triple { Push, Triple }

// A motion whose numbers have no limit, so that a claim about all of them leaves none out.
pub spec data AnyMotion { x: Int, y: Int, turn: Int }

pub spec fn exact(triple: Triple) -> AnyMotion {
  AnyMotion { x: triple.x, y: triple.y, turn: triple.turn }
}

pub spec fn is_still(motion: AnyMotion) -> Bool {
  motion.x == 0 and motion.y == 0 and motion.turn == 0
}

// This is positive if the motion leads away from the wedge, zero if along it and negative if into
// it.
pub spec fn parting(push: Push, motion: AnyMotion) -> Int {
  push.x * motion.x + push.y * motion.y + push.turn * motion.turn
}

pub spec fn is_free(pushes: [Push], motion: AnyMotion) -> Bool {
  every push in pushes { parting(push, motion) >= 0 }
}

// Every slide, every turn and every mixture of the two runs into some wedge.
pub spec fn blocks_everything(pushes: [Push]) -> Bool {
  every motion: AnyMotion { is_still(motion) or not is_free(pushes, motion) }
}

// The motion is free, and goes at least partly the way that the jolt throws the cat.
pub spec fn escapes(pushes: [Push], jolt: Push, motion: AnyMotion) -> Bool {
  is_free(pushes, motion) and parting(jolt, motion) > 0
}

// No escape from the pushes runs exactly along one more wedge.
pub spec fn has_no_escape_along(pushes: [Push], jolt: Push, wedge: Push) -> Bool {
  every motion: AnyMotion {
    parting(wedge, motion) != 0 or not escapes(pushes, jolt, motion)
  }
}

// The mixture of two motions that runs exactly along a wedge.
spec fn mixed(wedge: Push, into: AnyMotion, clear: AnyMotion) -> AnyMotion {
  (a, b) = (parting(wedge, clear), -parting(wedge, into))
  AnyMotion {
    x: a * into.x + b * clear.x,
    y: a * into.y + b * clear.y,
    turn: a * into.turn + b * clear.turn,
  }
}

proof fn mixing_is_linear(wedge: Push, into: AnyMotion, clear: AnyMotion, push: Push) {
  claim parting(push, mixed(wedge, into, clear))
    == parting(wedge, clear) * parting(push, into) - parting(wedge, into) * parting(push, clear)
}

// If one escape runs into a new wedge and another doesn't, then a mixture of them runs along it.
proof fn mixture_escapes(
  pushes: [Push],
  jolt: Push,
  wedge: Push,
  into: AnyMotion,
  clear: AnyMotion,
) {
  require escapes(pushes, jolt, into) and parting(wedge, into) < 0
  require escapes(pushes, jolt, clear) and parting(wedge, clear) >= 0
  claim escapes(pushes, jolt, mixed(wedge, into, clear))
  claim parting(wedge, mixed(wedge, into, clear)) == 0

  mixing_is_linear(wedge, into, clear, jolt)
  prove every push in pushes { parting(push, mixed(wedge, into, clear)) >= 0 } by {
    mixing_is_linear(wedge, into, clear, push)
  }
}

// So when a new wedge stops one escape, it's enough to look for another along that wedge.
pub proof fn along_is_enough(pushes: [Push], jolt: Push, wedge: Push, into: AnyMotion) {
  require escapes(pushes, jolt, into) and parting(wedge, into) < 0
  require has_no_escape_along(pushes, jolt, wedge)
  claim every motion: AnyMotion {
    parting(wedge, motion) < 0 or not escapes(pushes, jolt, motion)
  } by {
    mixture_escapes(pushes, jolt, wedge, into, motion)
  }
}

// No escape from the pushes runs exactly along both of two more wedges.
pub spec fn has_no_escape_between(pushes: [Push], jolt: Push, first: Push, second: Push) -> Bool {
  every motion: AnyMotion {
    parting(first, motion) != 0 or parting(second, motion) != 0 or not escapes(pushes, jolt, motion)
  }
}

// The same goes for escapes that already run along a first wedge.
pub proof fn between_is_enough(
  pushes: [Push],
  jolt: Push,
  first: Push,
  second: Push,
  into: AnyMotion,
) {
  require escapes(pushes, jolt, into) and parting(first, into) == 0 and parting(second, into) < 0
  require has_no_escape_between(pushes, jolt, first, second)
  claim every motion: AnyMotion {
    parting(first, motion) != 0 or parting(second, motion) < 0 or not escapes(pushes, jolt, motion)
  } by {
    mixture_escapes(pushes, jolt, second, into, motion)
    mixing_is_linear(second, into, motion, first)
  }
}

pub spec fn crossed(a: Push, b: Push) -> AnyMotion {
  AnyMotion {
    x: a.y * b.turn - a.turn * b.y,
    y: a.turn * b.x - a.x * b.turn,
    turn: a.x * b.y - a.y * b.x,
  }
}

// A motion along two wedges is a multiple of their cross product, so any two pushes see the two in
// the same proportion.
proof fn in_proportion(first: Push, second: Push, motion: AnyMotion, a: Push, b: Push) {
  spec line = crossed(first, second)

  require parting(first, motion) == 0 and parting(second, motion) == 0

  claim parting(a, motion) * parting(b, line) == parting(b, motion) * parting(a, line)
  claim if parting(a, line) == 0 and not is_still(line) { parting(a, motion) == 0 }

  // The cross product of the motion and the line is zero.
  prove motion.x * line.y == motion.y * line.x
  prove motion.y * line.turn == motion.turn * line.y
  prove motion.turn * line.x == motion.x * line.turn  // Together, these say that they're parallel.
  prove parting(a, motion) * line.x == motion.x * parting(a, line)
  prove parting(a, motion) * line.y == motion.y * parting(a, line)
  prove parting(a, motion) * line.turn == motion.turn * parting(a, line)
}

// So there's no escape between them if the jolt is square to that line, or a push opposes it there.
pub proof fn line_is_enough(pushes: [Push], jolt: Push, first: Push, second: Push) {
  spec line = crossed(first, second)

  require not is_still(line)
  require parting(jolt, line) == 0
    or any push in pushes { parting(push, line) * parting(jolt, line) < 0 }

  claim has_no_escape_between(pushes, jolt, first, second)

  prove every motion: AnyMotion {
    parting(first, motion) != 0 or parting(second, motion) != 0 or not escapes(pushes, jolt, motion)
  } by {
    in_proportion(first, second, motion, jolt, jolt)
    prove every push in pushes { parting(push, line) * parting(jolt, line) >= 0 } by {
      in_proportion(first, second, motion, jolt, push)
    }
  }
}

// What's left of a jolt once one wedge has taken all that it can, scaled up to whole numbers.
pub spec fn glanced(jolt: Push, wedge: Push) -> AnyMotion {
  (size, taken) = (parting(wedge, exact(wedge)), parting(wedge, exact(jolt)))
  AnyMotion {
    x: jolt.x * size - wedge.x * taken,
    y: jolt.y * size - wedge.y * taken,
    turn: jolt.turn * size - wedge.turn * taken,
  }
}

// That's an escape along the wedge, unless nothing is left, and then there's no such escape at all.
pub proof fn glancing_escapes(jolt: Push, wedge: Push) {
  spec rest = glanced(jolt, wedge)

  require not is_still(exact(wedge))

  claim parting(wedge, rest) == 0
  claim is_still(rest) or parting(jolt, rest) > 0
  claim if is_still(rest) {
    every motion: AnyMotion { parting(wedge, motion) != 0 or parting(jolt, motion) == 0 }
  }

  size = parting(wedge, exact(wedge))
  prove size > 0
  prove rest.x * rest.x + rest.y * rest.y + rest.turn * rest.turn == size * parting(jolt, rest)
  prove every motion: AnyMotion {
    rest.x * motion.x + rest.y * motion.y + rest.turn * motion.turn
      == size * parting(jolt, motion) - parting(wedge, exact(jolt)) * parting(wedge, motion)
  }
}

// Two pushes aren't parallel if some motion runs along one of them and into the other.
pub proof fn not_parallel(first: Push, second: Push, motion: AnyMotion) {
  spec line = crossed(first, second)

  require not is_still(exact(first)) and parting(first, motion) == 0 and parting(second, motion) < 0

  claim not is_still(line)

  (a, b) = (parting(first, motion), parting(second, motion))

  // Cross the motion with the line, one part at a time.
  prove first.x * b - second.x * a == motion.y * line.turn - motion.turn * line.y
  prove first.y * b - second.y * a == motion.turn * line.x - motion.x * line.turn

  // If the line were zero, these three would make every part of `first` zero.
  prove first.turn * b - second.turn * a == motion.x * line.y - motion.y * line.x
}

// Three wedges are never enough, wherever they are and whichever way they point.
pub proof fn takes_four(pushes: [Push]) {
  require pushes.size < 4
  claim not blocks_everything(pushes)

  (a, b, c) = (pushes.get(0) else Push {}, pushes.get(1) else Push {}, pushes.get(2) else Push {})
  line = along_both(a, b)
  way = if parting(c, line) >= 0 {
    line
  } else {
    AnyMotion { x: -line.x, y: -line.y, turn: -line.turn }
  }

  prove parting(a, way) == 0 and parting(b, way) == 0 and parting(c, way) >= 0
  prove not is_still(way) and is_free(pushes, way)
}

// Any two wedges leave a line to move on, and a third can block only one end of it.
spec fn along_both(a: Push, b: Push) -> AnyMotion {
  opaque

  claim not is_still(result) and parting(a, result) == 0 and parting(b, result) == 0

  if not is_still(crossed(a, b)) { return crossed(a, b) }
  if a.x != 0 or a.y != 0 { return AnyMotion { x: -a.y, y: a.x, turn: 0 } }
  if b.x != 0 or b.y != 0 { return AnyMotion { x: -b.y, y: b.x, turn: 0 } }
  AnyMotion { x: 1, y: 0, turn: 0 }
}

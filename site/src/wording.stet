// Puts the game's findings into words.
import ./cat { Cat }
import ./glide { Glide }
import ./hint { Hint, Move }
import ./ledger { Bill }
import ./vector
import ./wedge { Refusal, Wedge }

pub const still_loose = "She'd arrive in pieces! Block every escape first."
pub const out_of_foam = "The tray is empty. Move a wedge that's already in the box."

pub table refusal(reason: Refusal) -> Text {
  :fragile(:ear)   => "Not on her ear! It would snap."
  :fragile(:tail)  => "Not on her tail! It would snap."
  :fragile(:crack) => "Not on a mended crack! It would open."
  :fragile(_)      => "Not on her raised paw! It would snap."
  :no_room         => "There's no room for a wedge there."
  :crowded         => "Another wedge is in the way."
}

const compass: List<Text> = [
  "right", "down and right", "down", "down and left", "left", "up and left", "up", "up and right",
]

const sides: List<Text> = [
  "right", "lower right", "bottom", "lower left", "left", "upper left", "top", "upper right",
]

pub fn escape(glide: Glide) -> Text { "She can {motion(glide, "red cross")}." }
pub fn weak_way(glide: Glide) -> Text { "Her weak way is to {motion(glide, "purple cross")}." }

fn motion(glide: Glide, cross: Str) -> Text {
  if glide.pivot() is not none {
    way = if glide.spin > 0.0 { "clockwise" } else { "counterclockwise" }
    return "twist {way} around the {cross}"
  }

  verb = if glide.spin == 0.0 { "slide" } else { "swing" }
  "{verb} {direction(glide.velocity.degrees())}"
}

pub fn whereabouts(cat: Cat, slot: Wedge?) -> Text {
  wedge = slot else return "in the tray"
  "pushing {direction(wedge.stance(cat).angle)}"
}

fn direction(degrees: F64) -> Text { compass[eighth(degrees)] }
fn eighth(degrees: F64) -> Int { vector.rounded(degrees / 45.0).floor_mod(8) }

pub fn suggestion(hint: Hint, cat: Cat) -> Text {
  move = hint.move() else return "This box already earns three stars."
  outcome = if move.grip == 0 {
    "She'd be loose for now."
  } else {
    "She'd have a grip of {move.grip}."
  }

  "{instruction(move, cat)}. {outcome}"
}

fn instruction(move: Move, cat: Cat) -> Text {
  meant = move.from.map(from => "the marked wedge {place(from, cat)}") else "a wedge"
  to = move.to else return "Put back {meant}"
  tilt = if to.tilt == 0 { "square to her" } else { "tilted {angle(to.tilt)}" }
  from = move.from else return "Add {meant} {place(to, cat)}, {tilt}"
  if from.spot == to.spot { return "Turn {meant} by {angle(to.tilt - from.tilt)}" }
  "Move {meant} to the dashed one {place(to, cat)}, {tilt}"
}

fn place(wedge: Wedge, cat: Cat) -> Text {
  "at the {sides[eighth(wedge.stance(cat).tip.degrees())]}"
}

fn angle(degrees: Int) -> Text {
  "{degrees.abs()}° {if degrees > 0 { "clockwise" } else { "counterclockwise" }}"
}

// What it would take to earn another star.
pub fn advice(bill: Bill, firm_grip: Int) -> Text {
  if not bill.is_thrifty() {
    return "Four wedges would be enough, and would earn another star."
  }

  if not bill.is_firm {
    return "A grip of {firm_grip} would earn a tip and another star."
  }

  "She won't feel a thing."
}

pub fn dollars(amount: Int) -> Text {
  if amount < 0 { "−${-amount}" } else { "${amount}" }
}

// The two differ in shape, since a browser may be told to draw them in one color.
pub fn star(is_earned: Bool) -> Str {
  if is_earned { "★" } else { "☆" }
}

// Chooses the one move that a hint offers for a box.
import ./goal { nearest_goal }
import ./grip { grip }
import ./ledger { Bill }
import ./orders { Order }
import ./parcel { Parcel, fits }
import ./wedge { Wedge }

// A slot's wedge goes from one place to another, where none is the tray. That gives this grip.
pub data Move { slot: Int, from: Wedge?, to: Wedge?, grip: Int }

pub type Hint = has_three_stars | make(Move)

// The move is a real change to a wedge that's where it says, and the wedge fits where it's going.
spec fn can_make(move: Move, parcel: Parcel) -> Bool {
  parcel.slots.get(move.slot) == some(move.from)
    and move.to != move.from
    and if move.to is some(wedge) { fits(parcel, move.slot, wedge) }
}

// It can be made, and gives the grip that it promises.
pub spec fn is_honest(move: Move, parcel: Parcel) -> Bool {
  can_make(move, parcel) and grip(parcel.changed(move.slot, move.to).parcel.pushes()) == move.grip
}

pub fn Hint.new(parcel: Parcel, order: Order) -> Hint {
  claim (result is :has_three_stars)
    == (parcel.dealt - parcel.left() <= 4 and grip(parcel.pushes()) >= order.terms.firm_grip)

  claim if result is :make(move) { is_honest(move, parcel) }

  // No hint would have the player press on gold or a crack.
  claim if result is :make(move) and move.to is some(wedge) {
    parcel.cat.spots.get(wedge.spot)?.part == :body
  }

  if Bill(parcel, order.terms.firm_grip).stars() == 3 { return :has_three_stars }
  moves = moves_toward(parcel, nearest_goal(parcel, order))
  :make(moves.min_by(move => move.rank(parcel)) else panic("no wedge can move toward the goal"))
}

pub fn Hint.move(self) -> Move? {
  if self is :make(move) { move } else { none }
}

// Where a slot's wedge would snap to. It has to be the one that's meant, which for an add is any
// that's in the tray.
pub fn Hint.place_for(self, parcel: Parcel, slot: Int) -> Wedge? {
  move = try @move()
  if parcel.slots[slot] == move.from { move.to } else { none }
}

// A wedge that's in the goal is left alone, and any that's set against her goes into the goal.
spec fn leads_to(move: Move, goal: [Wedge]) -> Bool {
  leaves_goal_alone = if move.from is some(wedge) { not goal.has(wedge) }
  leaves_goal_alone and if move.to is some(wedge) { goal.has(wedge) }
}

// Each stray moves once, into the goal or else to the tray, and wedges are added only to make up
// four. So the whole way takes no more moves than there are wedges in the box, or four.
fn moves_toward(parcel: Parcel, goal: [Wedge]) -> List<Move> {
  claim every move in result { is_honest(move, parcel) and leads_to(move, goal) }

  placed = parcel.placed()
  var moves = List<Move>()
  for slot, from in parcel.slots {
    invariant every move in moves { is_honest(move, parcel) and leads_to(move, goal) }

    is_stray = from is some(wedge) and not goal.has(wedge)
    is_needed = placed.size < goal.size and parcel.spare() == slot
    if not (is_stray or is_needed) { continue }
    if placed.size > goal.size and tried(parcel, slot, none) is some(move) { moves.push(move) }
    for place in goal {
      if not placed.has(place) and tried(parcel, slot, place) is some(move) { moves.push(move) }
    }
  }

  moves
}

// Makes a move on a copy of the box. It's none if the wedge doesn't fit.
fn tried(parcel: Parcel, slot: Int, to: Wedge?) -> Move? {
  claim if result is some(move) {
    parcel.slots.get(slot) == some(move.from)
      and move.to == to
      and (move.from == to or is_honest(move, parcel))
  }

  change = parcel.changed(slot, to)
  if change.refusal is not none { return none }
  Move { slot, from: parcel.slots[slot], to, grip: grip(change.parcel.pushes()) }
}

// The moves toward a goal can come in any order, so the first is the one that leaves her firmest,
// and then the shortest. Slots play no part, since the player can't see them.
fn Move.rank(self, parcel: Parcel) -> (Int, F64, (Int, Int), (Int, Int)) {
  shift = if (@from, @to) is (some(from), some(to)) {
    from.stance(parcel.cat).tip.distance_to(to.stance(parcel.cat).tip)
  } else {
    0.0
  }

  (-@grip, shift, sort_key(@from), sort_key(@to))
}

fn sort_key(place: Wedge?) -> (Int, Int) {
  if place is some(wedge) { (wedge.spot, wedge.tilt) } else { (-1, 0) }
}

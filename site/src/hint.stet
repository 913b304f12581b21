// Chooses the one move that a hint offers for a box.
import ./goal { nearest_goal }
import ./grip { grip }
import ./ledger { Bill }
import ./orders { Order }
import ./parcel { Parcel }
import ./wedge { Wedge }

// A slot's wedge goes from one place to another, where none is the tray. That gives this grip.
pub data Move { slot: Int, from: Wedge?, to: Wedge?, grip: Int }

pub type Hint = has_three_stars | make(Move)

pub fn Hint.new(parcel: Parcel, order: Order) -> Hint {
  if Bill(parcel, order.terms.firm_grip).stars() == 3 { return :has_three_stars }
  moves = moves_toward(parcel, nearest_goal(parcel, order))
  :make(moves.min_by(move => move.rank(parcel)) else panic("no wedge can move toward the goal"))
}

pub fn Hint.move(self) -> Move? {
  if self is :make(move) { move } else { none }
}

// Where a slot's wedge would snap to. It has to be the one that's meant, which for an add is any
// that's in the tray.
pub fn Hint.place_for(self, parcel: Parcel, slot: Int) -> Wedge? {
  move = try @move()
  if parcel.slots[slot] == move.from { move.to } else { none }
}

// Each stray moves once, into the goal or else to the tray, and wedges are added only to make up
// four. So the whole way takes no more moves than there are wedges in the box, or four.
fn moves_toward(parcel: Parcel, goal: [Wedge]) -> List<Move> {
  placed = parcel.placed()
  var moves = List<Move>()
  for slot, from in parcel.slots {
    is_stray = from is some(wedge) and not goal.has(wedge)
    is_needed = placed.size < goal.size and parcel.spare() == slot
    if not (is_stray or is_needed) { continue }
    if placed.size > goal.size and tried(parcel, slot, none) is some(move) { moves.push(move) }
    for place in goal {
      if not placed.has(place) and tried(parcel, slot, place) is some(move) { moves.push(move) }
    }
  }

  moves
}

// Makes a move on a copy of the box. It's none if the wedge doesn't fit.
fn tried(parcel: Parcel, slot: Int, to: Wedge?) -> Move? {
  var after = copy parcel
  after.take_back(slot)
  if to is some(wedge) and after.put(slot, wedge) is not none { return none }
  Move { slot, from: parcel.slots[slot], to, grip: grip(after.pushes()) }
}

// The moves toward a goal can come in any order, so the first is the one that leaves her firmest,
// and then the shortest. Slots play no part, since the player can't see them.
fn Move.rank(self, parcel: Parcel) -> (Int, F64, (Int, Int), (Int, Int)) {
  shift = if (@from, @to) is (some(from), some(to)) {
    from.stance(parcel.cat).tip.distance_to(to.stance(parcel.cat).tip)
  } else {
    0.0
  }

  (-@grip, shift, sort_key(@from), sort_key(@to))
}

fn sort_key(place: Wedge?) -> (Int, Int) {
  if place is some(wedge) { (wedge.spot, wedge.tilt) } else { (-1, 0) }
}

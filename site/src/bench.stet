// The parcel that's being packed, and what the player's hands are doing to it.
import extra/undo
import ./cat { Cat }
import ./drag { Drag }
import ./orders { Order }
import ./parcel { Parcel }
import ./vector { Vector }
import ./wedge { Wedge }
import ./wording

// This is the parcel as it was when a wedge was last let go.
var settled = Parcel(Cat(:sitting), 6)
var pointer_id = 0
var complaint: Text? = none

pub var in_hand: Drag? = none
pub var selected: Int? = none
pub var hints: List<Wedge> = []
pub var unseen_hints: List<Wedge> = []
pub var is_sealed = false
pub var history = undo.History<Parcel>.new()

// During a drag, the whole page shows what letting go would do.
pub live packing = if @in_hand is some(held) { held.dropped(@settled) } else { @settled }
pub live hand_stance = @in_hand.map(held => held.stance(@settled))
pub live hand_refusal = if @in_hand is some(held) { held.refusal(@settled) } else { none }
pub live selected_wedge = if @selected is some(slot) { @packing.slots[slot] } else { none }

pub live notice: Text? = if @hand_refusal is some(refusal) {
  wording.refusal(refusal)
} else {
  @complaint
}

pub fn start(order: Order) {
  let_go()
  @settled = Parcel(order.cat, order.terms.dealt)
  @is_sealed = false
  @history.clear()
  @hints = []
  @unseen_hints = order.plan
}

// Abandons any drag, and whatever was said about the last one.
pub fn interrupt() {
  @in_hand = none
  @complaint = none
}

pub fn let_go() {
  interrupt()
  @selected = none
}

// Closes the box if the parcel passes, and returns whether it did.
pub fn seal() -> Bool {
  let_go()
  @is_sealed = @settled.passes()
  if not @is_sealed { @complaint = wording.still_loose }
  @is_sealed
}

pub fn unseal() { @is_sealed = false }

pub fn press(pointer: Int, at: Vector) {
  if @is_sealed { return }
  if @in_hand is not none and pointer != @pointer_id { return }
  @pointer_id = pointer
  @in_hand = drag.begin(@settled, @selected, at).map(begun => Drag { ..begun, hints: @hints })
  @selected = @in_hand?.slot
  is_out_of_foam = @in_hand is none and drag.is_by_outline(@settled, at)
  @complaint = if is_out_of_foam { wording.out_of_foam } else { none }
}

pub fn move(pointer: Int, at: Vector) {
  if pointer == @pointer_id and @in_hand is some(held) { @in_hand = Drag { ..held, at } }
}

pub fn release(pointer: Int) {
  if pointer != @pointer_id or @in_hand is none { return }
  @complaint = @notice
  settle(@packing)
  @in_hand = none
}

pub fn lose_pointer(pointer: Int) {
  if pointer == @pointer_id { @in_hand = none }
}

// A button that's let go in another window may never be reported.
task forget_drag_on_blur {
  loop {
    await Window.wait_for(["blur"])
    @in_hand = none
  }
}

pub fn select(slot: Int) {
  if @in_hand is none { @selected = slot }
}

pub fn add() {
  slot = @settled.spare() else return
  @selected = slot
  if @settled.next_opening(slot, Wedge { spot: 0 }, 1) is some(wedge) { put(slot, wedge) }
}

pub fn slide(steps: Int) {
  (some(slot), some(wedge)) = (@selected, @selected_wedge) else return
  if @settled.next_opening(slot, wedge, steps) is some(moved) { put(slot, moved) }
}

pub fn turn(degrees: Int) {
  (some(slot), some(wedge)) = (@selected, @selected_wedge) else return
  put(slot, wedge.turned(degrees))
}

fn put(slot: Int, wedge: Wedge) {
  var changed = @settled
  @complaint = changed.put(slot, wedge).map(wording.refusal)
  settle(changed)
}

pub fn remove() {
  var changed = @settled
  changed.take_back(@selected else return)
  settle(changed)
}

pub fn show_hint() {
  if @unseen_hints.pop() is some(hint) { @hints.push(hint) }
}

pub fn clear() { settle(Parcel(@settled.cat, @settled.dealt)) }
pub fn step_back() { @history.undo(edit @settled) }
pub fn step_forward() { @history.redo(edit @settled) }

fn settle(take changed: Parcel) {
  if changed.slots != @settled.slots { @history.record(replace(edit @settled, changed)) }
}

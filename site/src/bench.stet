// The parcel that's being packed, and what the player's hands are doing to it.
import ./cat { Cat }
import ./drag { Drag }
import ./foam { Stance }
import ./orders { Number, Order }
import ./parcel { Parcel }
import ./shipment { Shipment }
import ./stockroom
import ./target
import ./vector { Vector }
import ./wedge { Wedge }
import ./wording

var order_number: Number = 1
var shipment = Shipment(Parcel(Cat(:sitting), 6))
var pointer_id = 0
var complaint: Text? = none

pub var in_hand: Drag? = none
pub var selected: Int? = none

live settled = @shipment.settled

pub live is_sealed = @shipment.is_sealed
pub live hint = @shipment.hint
pub live hinted_move = @hint?.move()
pub live can_undo = @shipment.history.can_undo()
pub live can_redo = @shipment.history.can_redo()
pub live is_touched = @in_hand is not none or @can_undo or @can_redo
pub live packing = @shipment.shown(@in_hand)
pub live hand_stance = @in_hand.map(held => held.stance(@settled))
pub live hand_refusal = if @in_hand is some(held) { held.refusal(@settled) } else { none }
pub live selected_wedge = if @selected is some(slot) { @packing.slots[slot] } else { none }

pub live notice: Text? = if @hand_refusal is some(refusal) {
  wording.refusal(refusal)
} else {
  @complaint
}

pub fn start(order: Order) {
  let_go()
  @order_number = order.number
  @shipment = Shipment(stockroom.fetch(order))
}

// Every move goes through here. One that changes nothing isn't saved, since that would wipe out a
// later move in another tab.
fn make_move(change: fn(edit Shipment)) {
  before = copy @settled.slots
  change(edit @shipment)
  if @settled.slots != before { stockroom.keep(@order_number, @settled) }
}

// Abandons any drag, and whatever was said about the last one. Each tool begins with this.
fn interrupt() {
  @in_hand = none
  @complaint = none
}

pub fn let_go() {
  interrupt()
  @selected = none
}

// Closes the box if the parcel passes, and returns whether it did.
pub fn seal() -> Bool {
  let_go()
  passes = @shipment.seal()
  if not passes { @complaint = wording.still_loose }
  passes
}

pub fn unseal() { @shipment.unseal() }

pub fn press(pointer: Int, drawn: [Stance], at: Vector) {
  if @is_sealed { return }
  if @in_hand is not none and pointer != @pointer_id { return }
  @pointer_id = pointer
  pressed = target.of_press(@settled, @selected, drawn, at)
  @in_hand = pressed.map(it => Drag(@settled, it, at, @hint))
  @selected = @in_hand?.slot
  is_out_of_foam = @in_hand is none and target.is_by_outline(@settled, at)
  @complaint = if is_out_of_foam { wording.out_of_foam } else { none }
}

pub fn follow_pointer(pointer: Int, at: Vector) {
  if pointer == @pointer_id and @in_hand is some(held) { @in_hand = held.moved(at) }
}

pub fn release(pointer: Int) {
  if pointer != @pointer_id { return }
  held = @in_hand else return
  @complaint = @notice
  make_move(it => it.end_drag(held))
  @in_hand = none
}

pub fn lose_pointer(pointer: Int) {
  if pointer == @pointer_id { @in_hand = none }
}

// A button that's let go in another window may never be reported.
task forget_drag_on_blur {
  loop {
    await Window.wait_for(["blur"])
    @in_hand = none
  }
}

pub fn select(slot: Int) {
  if @in_hand is none { @selected = slot }
}

pub fn add() {
  interrupt()
  slot = @settled.spare() else return
  @selected = slot
  if @settled.next_opening(slot, Wedge { spot: 0 }, 1) is some(wedge) { put(slot, wedge) }
}

pub fn slide(steps: Int) {
  interrupt()
  (some(slot), some(wedge)) = (@selected, @selected_wedge) else return
  if @settled.next_opening(slot, wedge, steps) is some(moved) { put(slot, moved) }
}

pub fn turn(degrees: Int) {
  interrupt()
  (some(slot), some(wedge)) = (@selected, @selected_wedge) else return
  put(slot, wedge.turned(degrees))
}

fn put(slot: Int, wedge: Wedge) {
  make_move(it => @complaint = it.put(slot, wedge).map(wording.refusal))
}

pub fn remove() {
  interrupt()
  slot = @selected else return
  make_move(it => it.take_back(slot))
}

// Returns whether there's a hint to pay for.
pub fn show_hint(order: Order) -> Bool {
  claim Storage.set never called
  claim Shipment.ask.calls.size == 1 and result == (Shipment.ask returned true)

  interrupt()
  @shipment.ask(order)
}

pub fn follow_hint() {
  interrupt()
  @selected = @hinted_move?.slot
  make_move(it => it.follow_hint())
}

pub fn clear() {
  interrupt()
  make_move(it => it.clear())
}

pub fn step_back() {
  interrupt()
  make_move(it => it.step_back())
}

pub fn step_forward() {
  interrupt()
  make_move(it => it.step_forward())
}

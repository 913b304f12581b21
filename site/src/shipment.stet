// One order's box, from the first wedge until it's taped shut.
import extra/undo
import ./drag { Drag }
import ./grip { grip }
import ./hint { Hint, is_honest }
import ./orders { Order }
import ./parcel { Change, Parcel, fits }
import ./wedge { Refusal, Wedge }

// `settled` is the parcel as it was when a wedge was last let go.
pub type Shipment {
  pub readonly settled: Parcel,
  pub readonly is_sealed: Bool,
  pub readonly history: undo.History<Parcel>,
  pub readonly hint: Hint?,
}
  // The box is only ever sealed on a parcel that passes.
  claim if @is_sealed { @settled.passes() }
  // Nothing reaches into a sealed box.
  claim every method {
    if old @is_sealed { identical(@settled, old @settled) }
  }
  // A hint that's showing is always for the box as it stands, and a sealed box has none.
  claim if @hint is some(:make(move)) { is_honest(move, @settled) }
  claim if @is_sealed { @hint is none }

pub fn Shipment.new(take parcel: Parcel) -> Shipment {
  claim identical(result.settled, parcel) and not result.is_sealed and result.hint is none

  Shipment { settled: parcel, is_sealed: false, history: undo.History<Parcel>.new(), hint: none }
}

// During a drag, the whole page shows what letting go would do.
pub fn Shipment.shown(self, in_hand: Drag?) -> Parcel {
  claim if @is_sealed or in_hand is none { identical(result, @settled) }
  claim if not @is_sealed and in_hand is some(held) { result.slots == held.dropped(@settled).slots }
  claim result.dealt == @settled.dealt and identical(result.cat, @settled.cat)

  if not @is_sealed and in_hand is some(held) { held.dropped(@settled) } else { @settled }
}

pub fn Shipment.seal(edit self) -> Bool {
  claim result == @settled.passes() and @is_sealed == result
  claim identical(@settled, old @settled)

  @is_sealed = @settled.passes()
  if @is_sealed { @hint = none }
  @is_sealed
}

pub fn Shipment.unseal(edit self) { @is_sealed = false }

pub fn Shipment.put(edit self, slot: Int, wedge: Wedge) -> Refusal? {
  claim (result is none) == fits(old @settled, slot, wedge)
  claim every i, before in (old @settled).slots {
    @settled.slots.get(i)
      == some(if i == slot and result is none and not @is_sealed { some(wedge) } else { before })
  }

  Change { parcel, refusal } = @settled.changed(slot, wedge)
  @settle(parcel)
  refusal
}

pub fn Shipment.take_back(edit self, slot: Int) {
  claim every i, before in (old @settled).slots {
    @settled.slots.get(i) == some(if i == slot and not @is_sealed { none } else { before })
  }

  @settle(@settled.changed(slot, none).parcel)
}

pub fn Shipment.end_drag(edit self, held: Drag) {
  // Letting go does just what the page showed that it would.
  claim @settled.slots == (old self).shown(held).slots

  @settle(held.dropped(@settled))
}

pub fn Shipment.clear(edit self) { @settle(@settled.emptied()) }

// Returns whether there's a hint to pay for, which is a new one that offers a move.
pub fn Shipment.ask(edit self, order: Order) -> Bool {
  claim result == (old @hint is none and @hint is some(:make(_)))
  claim identical(self, Shipment { ..old self, hint: @hint })
  claim (@hint is none) == @is_sealed
  claim if old @hint is not none { @hint == old @hint }

  if @is_sealed or @hint is not none { return false }
  @hint = Hint(@settled, order)
  @hint is some(:make(_))
}

pub fn Shipment.follow_hint(edit self) {
  // It changes the one wedge, gives just the grip that was promised, and uses the hint up.
  claim if old @hint is some(:make(hinted)) {
    grip(@settled.pushes()) == hinted.grip
      and @hint is none
      and every i, before in (old @settled).slots {
        @settled.slots.get(i) == some(if i == hinted.slot { hinted.to } else { before })
      }
  }

  move = @hint?.move() else return
  @settle(@settled.changed(move.slot, move.to).parcel)
}

fn Shipment.settle(edit self, take changed: Parcel) {
  // No move swaps the cat, or changes how many wedges were dealt.
  proved require changed.dealt == @settled.dealt and identical(changed.cat, @settled.cat)
  claim if not @is_sealed { @settled.slots == changed.slots }
  claim @hint == if @settled.slots == (old @settled).slots { old @hint } else { none }

  if @is_sealed or changed.slots == @settled.slots { return }
  @hint = none
  @history.record(replace(edit @settled, changed))
}

pub fn Shipment.step_back(edit self) {
  if @is_sealed or not @history.can_undo() { return }
  @hint = none
  @history.undo(edit @settled)
}

pub fn Shipment.step_forward(edit self) {
  if @is_sealed or not @history.can_redo() { return }
  @hint = none
  @history.redo(edit @settled)
}

// A cat in her box, with the wedges that were dealt for her.
import ./cat { Cat }
import ./foam { Stance }
import ./hold { Jolt }
import ./hold_theory { AnyMotion, blocks_everything, escapes, exact, is_still, parting }
import ./triple { Motion, Push }
import ./wedge { Refusal, Wedge, are_apart, pushes_of, suits }

// There's a slot for each wedge that was dealt, which is none while that wedge is in the tray.
pub type Parcel {
  pub readonly cat: Frozen<Cat>,
  pub readonly dealt: Size,
  pub readonly slots: List<Wedge?>,
}
  claim @slots.size == @dealt
  // No wedge presses on a fragile part.
  claim every slot in @slots {
    if slot is some(wedge) {
      @cat.spots.get(wedge.spot) is some(spot) and spot.part == :body
    }
  }
  // Every wedge is within the walls, and clear of the cat and of all the others.
  claim every slot in @slots {
    if slot is some(wedge) { suits(wedge, @cat) }
  }
  claim every i, first in @slots {
    every j, second in @slots {
      if i != j and first is some(one) and second is some(other) { are_apart(one, other, @cat) }
    }
  }

// The box after a change to one wedge. If that was refused, it's as it was before.
pub data Change { parcel: Parcel, refusal: Refusal? }

// A slot's own wedge is never in the way, since it's the one that's being moved.
pub spec fn fits(parcel: Parcel, slot: Int, wedge: Wedge) -> Bool {
  suits(wedge, parcel.cat) and every i, held in parcel.slots {
    if i != slot and held is some(other) { are_apart(wedge, other, parcel.cat) }
  }
}

// Each wedge fits where it is, on this cat and among the others.
pub spec fn all_fit(slots: [Wedge?], cat: Cat) -> Bool {
  all_suit = every slot in slots {
    if slot is some(wedge) { suits(wedge, cat) }
  }

  all_suit and every i, first in slots {
    every j, second in slots {
      if i != j and first is some(one) and second is some(other) { are_apart(one, other, cat) }
    }
  }
}

pub fn Parcel.new(take cat: Cat, dealt: Size) -> Parcel {
  claim result.dealt == dealt and result.left() == dealt
  claim identical(result.cat, Frozen.of(cat))

  Parcel { cat: Frozen.of(cat), dealt, slots: List<Wedge?>.filled(dealt, none) }
}

pub fn Parcel.emptied(self) -> Parcel {
  claim result.dealt == @dealt and result.left() == @dealt and identical(result.cat, @cat)

  Parcel { ..self, slots: List<Wedge?>.filled(@dealt, none) }
}

// The same cat and deal with just these wedges, or with none unless all of them can go in.
pub fn Parcel.repacked(self, slots: [Wedge?]) -> Parcel {
  claim result.dealt == @dealt and identical(result.cat, @cat)
  claim if slots.size <= @dealt and all_fit(slots, @cat) {
    every i, slot in result.slots { slot == (slots.get(i) else none) }
  } else {
    result.left() == @dealt
  }

  if slots.size > @dealt { return @emptied() }
  var packed = @emptied()
  for i, slot in slots {
    invariant every j, held in packed.slots {
      held == if j < i { slots[j] } else { none }
    }

    wedge = slot else continue
    is_on_outline = 0 <= wedge.spot < @cat.spots.size
    if not is_on_outline or packed.put(i, wedge) is not none { return @emptied() }
  }

  packed
}

pub fn Parcel.placed(self) -> List<Wedge> {
  claim result.size + @left() == @dealt
  claim every wedge in result { @slots.has(some(wedge)) }
  claim every slot in @slots {
    if slot is some(wedge) { result.has(wedge) }
  }

  var wedges = List<Wedge>()
  for i, slot in @slots {
    invariant wedges.size + @slots[..i].count(earlier => earlier is none) == i

    if slot is some(wedge) { wedges.push(wedge) }
  }

  wedges
}

// Where the wedges that are in the box lie, while they're at rest.
pub fn Parcel.placed_stances(self) -> List<Stance> { @placed().map(wedge => wedge.stance(@cat)) }

pub fn Parcel.left(self) -> Size { @slots.count(slot => slot is none) }

// The slot of the first wedge that's still in the tray.
pub fn Parcel.spare(self) -> Size? { @slots.find_where(slot => slot is none) }

pub fn Parcel.refusal(self, slot: Int, wedge: Wedge) -> Refusal? {
  claim (result is none) == fits(self, slot, wedge)
  claim if result is none {
    @cat.spots.get(wedge.spot) is some(spot) and spot.part == :body
  }

  var others = copy self
  others.take_back(slot)
  wedge.refusal(@cat, others.placed())
}

// The first place where a wedge fits, going around the cat by so many spots at a time.
pub fn Parcel.next_opening(self, slot: Int, from: Wedge, stride: Int) -> Wedge? {
  claim if result is some(found) { fits(self, slot, found) and found.tilt == from.tilt }
  claim if result is none {
    every strides in 1..=@cat.spots.size {
      not fits(self, slot, Wedge { ..from, spot: @cat.spot_after(from.spot, strides * stride) })
    }
  }

  for strides in 1..=@cat.spots.size {
    moved = Wedge { ..from, spot: @cat.spot_after(from.spot, strides * stride) }
    if @refusal(slot, moved) is none { return moved }
  }

  none
}

// Sets a slot's wedge against the cat, from the tray or from wherever it was.
pub fn Parcel.put(edit self, slot: Int, wedge: Wedge) -> Refusal? {
  claim (result is none) == fits(old self, slot, wedge)
  claim if result is none {
    @slots.get(slot) == some(some(wedge))
  } else {
    identical(self, old self)
  }

  claim @dealt == old @dealt and identical(@cat, old @cat)
  claim every other in 0..@dealt { other == slot or @slots[other] == (old @slots)[other] }

  if @refusal(slot, wedge) is some(refusal) { return refusal }
  @slots[slot] = wedge
  none
}

pub fn Parcel.take_back(edit self, slot: Int) {
  claim @slots.get(slot) is some(none)
  claim @dealt == old @dealt and identical(@cat, old @cat)
  claim every other in 0..@dealt { other == slot or @slots[other] == (old @slots)[other] }

  @slots[slot] = none
}

// Changes one wedge on a copy of the box. It goes against the cat, or if `to` is none, to the tray.
pub fn Parcel.changed(self, slot: Int, to: Wedge?) -> Change {
  var parcel = self, refusal: Refusal? = none
  if to is some(wedge) { refusal = parcel.put(slot, wedge) } else { parcel.take_back(slot) }
  Change { parcel, refusal }
}

pub fn Parcel.pushes(self) -> List<Push> { pushes_of(@placed(), @cat) }

pub fn Parcel.passes(self) -> Bool {
  claim result == blocks_everything(@placed().map(wedge => wedge.contact(@cat).push()))
  claim if result { @dealt - @left() >= 4 }

  pushes = @pushes()
  if pushes.size < 4 {
    proof hold_theory.takes_four(pushes)
  }

  hold.is_held(pushes)
}

pub fn Parcel.escape(self, jolt: Jolt) -> Motion? {
  // An escape really moves her, and leads away from or along every wedge in the box.
  claim if result is some(motion) {
    not is_still(exact(motion)) and every slot in @slots {
      if slot is some(wedge) { parting(wedge.contact(@cat).push(), exact(motion)) >= 0 }
    }
  }

  claim if result is some(motion) { parting(jolt.push, exact(motion)) > 0 }
  claim if result is none {
    every other: AnyMotion { not escapes(@pushes(), jolt.push, other) }
  }

  hold.escape(@pushes(), jolt.push)
}

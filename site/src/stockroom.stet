// Keeps each order's box in the browser. Each has its own key, so that a tab writes only the order
// that it's packing, and a spoiled box takes nothing else with it.
import json { Json }
import ./orders { Number, Order }
import ./parcel { Parcel, all_fit }
import ./wedge { Wedge }

// Only the wedges are saved. The cat and the deal always come from the order.
data SavedBox { slots: List<Wedge?> }
SavedBox is Json { is_saved = true }

fn key_of(number: Number) -> Text { "box/{number}" }

fn to_text(parcel: Parcel) -> Text { json.encode(SavedBox { slots: parcel.slots }) }

fn from_text(order: Order, text: Str?) -> Parcel {
  // Unless the text is a box that a player could have packed, every wedge is in the tray.
  claim result.left() == order.terms.dealt
    or (text is some(found)
      and json.try_decode<SavedBox>(found) is some(box)
      and box.slots.size <= order.terms.dealt
      and all_fit(box.slots, order.cat))

  empty = Parcel(order.cat, order.terms.dealt)
  saved = json.try_decode<SavedBox>(text else return empty) else return empty
  empty.repacked(saved.slots)
}

// If the browser can't save, packing goes on all the same.
pub fn keep(number: Number, parcel: Parcel) {
  claim Storage.set.calls.size == 1
  claim before Storage.set(area, key, text) {
    area == :local and key == key_of(number) and text == to_text(parcel)
  }

  _ = Storage.set(:local, key_of(number), to_text(parcel))
}

pub fn fetch(order: Order) -> Parcel {
  claim result.dealt == order.terms.dealt and identical(result.cat, Frozen.of(order.cat))
  claim Storage.set never called
  claim any Storage.get(area, key) returned text {
    area == :local and key == key_of(order.number) and result.slots == from_text(order, text).slots
  }

  from_text(order, Storage.get(:local, key_of(order.number)))
}

// Any packing reads back with each wedge in its own slot, at exactly its place and tilt.
pub proof fn comes_back_as_left(order: Order, parcel: Parcel) {
  require parcel.dealt == order.terms.dealt and identical(parcel.cat, Frozen.of(order.cat))
  claim if to_text(parcel) returns text {
    if from_text(order, text) returns opened { opened.slots == parcel.slots }
  }
}

// A box is never saved over another order's, or over the money and the stars.
pub proof fn has_own_key(number: Number, other: Number) {
  claim number == other or key_of(number) != key_of(other)
  claim key_of(number) != "ledger"
}

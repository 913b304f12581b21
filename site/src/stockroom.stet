// Keeps each order's box in the browser. Each has its own key, so that a tab writes only the order
// that it's packing, and a spoiled box takes nothing else with it.
import json { Json }
import ./orders { Number, Order }
import ./parcel { Parcel }
import ./wedge { Wedge }

// Only the wedges are saved. The cat and the deal always come from the order.
data SavedBox { slots: List<Wedge?> }
SavedBox is Json { is_saved = true }

fn key_of(number: Number) -> Text { "box/{number}" }

fn to_text(parcel: Parcel) -> Text { json.encode(SavedBox { slots: parcel.slots }) }

fn from_text(order: Order, text: Str?) -> Parcel {
  empty = Parcel(order.cat, order.terms.dealt)
  saved = json.try_decode<SavedBox>(text else return empty) else return empty
  empty.repacked(saved.slots)
}

// If the browser can't save, packing goes on all the same.
pub fn keep(number: Number, parcel: Parcel) {
  _ = Storage.set(:local, key_of(number), to_text(parcel))
}

pub fn fetch(order: Order) -> Parcel { from_text(order, Storage.get(:local, key_of(order.number))) }

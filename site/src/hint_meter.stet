// Counts the hints that are charged to each order. A browser has no lock on its storage, so if tabs
// shared a count, one could save over another's hint. Each visit to the page saves its own instead,
// and an order's count is their sum.
import ./orders { Number }

pub const key_prefix = "hints/"

// `own` has this visit's hints by order, whether or not the browser could save them.
pub type Meter { visit: Text, own: Map<Int, Size> = Map() }

pub fn Meter.new(take visit: Text) -> Meter { Meter { visit } }

fn prefix_of(number: Number) -> Text { "{key_prefix}{number}/" }

fn Meter.key_of(self, number: Number) -> Text { "{prefix_of(number)}{@visit}" }

fn Meter.own_count(self, number: Int) -> Size { @own.get(number) else 0 }

// If the browser can't save, the hint is charged all the same.
pub fn Meter.charge(edit self, number: Number) {
  @own[number] = @own_count(number) + 1
  _ = Storage.set(:local, @key_of(number), "{@own_count(number)}")
}

pub fn Meter.count(self, number: Number) -> Size {
  var total = @own_count(number)
  for key in Storage.keys(:local) {
    if key.starts_with(prefix_of(number)) and key != @key_of(number) {
      total += from_text(Storage.get(:local, key))
    }
  }

  total
}

// A count that can't be read is zero. So is one that no visit could reach, which might overflow.
fn from_text(text: Str?) -> u32 { u32.of(text?.to_int() else 0) else 0 }

// Counts the hints that are charged to each order. A browser has no lock on its storage, so if tabs
// shared a count, one could save over another's hint. Each visit to the page saves its own instead,
// and an order's count is their sum.
import ./orders { Number }

pub const key_prefix = "hints/"

// `own` has this visit's hints by order, whether or not the browser could save them.
pub type Meter { visit: Text, own: Map<Int, Size> = Map() }

pub fn Meter.new(take visit: Text) -> Meter { Meter { visit } }

fn prefix_of(number: Number) -> Text { "{key_prefix}{number}/" }

fn Meter.key_of(self, number: Number) -> Text { "{prefix_of(number)}{@visit}" }

fn Meter.own_count(self, number: Int) -> Size { @own.get(number) else 0 }

// If the browser can't save, the hint is charged all the same.
pub fn Meter.charge(edit self, number: Number) {
  claim @visit == old @visit
  claim every order: Int {
    @own_count(order) == (old self).own_count(order) + if order == number { 1 } else { 0 }
  }

  claim Storage.set.calls.size == 1
  claim before Storage.set(area, key, text) {
    area == :local
      and key == (old self).key_of(number)
      and text == "{(old self).own_count(number) + 1}"
  }

  @own[number] = @own_count(number) + 1
  _ = Storage.set(:local, @key_of(number), "{@own_count(number)}")
}

pub fn Meter.count(self, number: Number) -> Size {
  claim result
    == @own_count(number) + Storage.get.calls.sum(call => Int(from_text(call.result else none)))
  claim Storage.set never called
  claim before Storage.get(area, key) {
    area == :local and key.starts_with(prefix_of(number)) and key != @key_of(number)
  }

  var total = @own_count(number)
  for key in Storage.keys(:local) {
    if key.starts_with(prefix_of(number)) and key != @key_of(number) {
      total += from_text(Storage.get(:local, key))
    }
  }

  total
}

// A count that can't be read is zero. So is one that no visit could reach, which might overflow.
fn from_text(text: Str?) -> u32 { u32.of(text?.to_int() else 0) else 0 }

pub proof fn reads_back(count: u32) { claim from_text("{count}") == count }

// A count is found under its own order and no other, and is never saved over another visit's, a
// box or the ledger.
pub proof fn has_own_key(meter: Meter, number: Number, other_meter: Meter, other: Number) {
  claim if meter.key_of(number) returns key {
    key.starts_with(prefix_of(other)) == (number == other)
  }

  claim meter.visit == other_meter.visit or meter.key_of(number) != other_meter.key_of(number)
  claim not meter.key_of(number).starts_with("box/") and meter.key_of(number) != "ledger"

  if meter.key_of(number) returns key and key.starts_with(prefix_of(other)) {
    // The key names both orders, so they're the same one.
    names_its_order(key, number)
    names_its_order(key, other)
  }
}

// The number in a key ends at its slash, so order 1 doesn't find order 10's hints.
proof fn names_its_order(key: Str, number: Number) {
  require key.starts_with(prefix_of(number))
  claim key.bytes[key_prefix.size..].cut('/').0 == "{number}".bytes
}

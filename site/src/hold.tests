// These press on the sides of a square, which reaches 100 each way from the middle of the box.
fn on_left(y: Int) -> Push { Contact { x: -100, y, dx: 1, dy: 0 }.push() }
fn on_right(y: Int) -> Push { Contact { x: 100, y, dx: -1, dy: 0 }.push() }
fn on_top(x: Int) -> Push { Contact { x, y: -100, dx: 0, dy: 1 }.push() }
fn on_bottom(x: Int) -> Push { Contact { x, y: 100, dx: 0, dy: -1 }.push() }

fn loose_jolts(pushes: [Push]) -> List<Jolt> {
  Jolt.all.filter(jolt => escape(pushes, jolt.push) is not none)
}

test "with no wedges, she goes just the way that she's thrown" {
  for jolt in Jolt.all { expect escape([], jolt.push) == jolt.push }
}

test "a wedge in the middle of each side leaves a square free to turn" {
  pushes = [on_left(0), on_right(0), on_top(0), on_bottom(0)]
  expect loose_jolts(pushes) == [:counterclockwise, :clockwise]
  expect not is_held(pushes)
}

test "a pinwheel of wedges stops only one of the turns" {
  pushes = [on_left(-50), on_top(50), on_right(50), on_bottom(-50)]
  expect loose_jolts(pushes).has(:clockwise)
  expect not loose_jolts(pushes).has(:counterclockwise)
}

test "two pairs that twist against each other hold a square, however narrowly" {
  offset = each(1, 50)
  expect is_held([on_left(-offset), on_right(offset), on_top(-offset), on_bottom(offset)])
}

test "a square slides along a corridor of wedges" {
  expect loose_jolts([on_top(-50), on_top(50), on_bottom(-50), on_bottom(50)]) == [:left, :right]
}

// Small numbers make ties, and parallel and opposite pushes, common.
type Small = Int where -2 <= it <= 2

test "the verdict agrees with trying every small motion" (rows: [(Small, Small, Small); 5]) {
  pushes = rows.map(((x, y, turn)) => Push { x, y, turn })
  var is_loose = false
  for x in -8..=8 {
    for y in -8..=8 {
      for turn in -8..=8 {
        motion = Motion { x, y, turn }
        if motion != Motion {} and pushes.all(push => push.dot(motion) >= 0) { is_loose = true }
      }
    }
  }

  expect is_held(pushes) == not is_loose
  expect not is_held(pushes[..3])
}

import random
import ./cat { Cat }
import ./hold { Contact }
import ./poses { Pose }
import ./wedge { Wedge }

// Two pairs of wedges on a square, which twist against each other by levers of `offset`.
fn around_square(offset: Int) -> List<Push> {
  [
    Contact { x: -200, y: -offset, dx: 500, dy: 0 }.push(),
    Contact { x: 200, y: offset, dx: -500, dy: 0 }.push(),
    Contact { x: -offset, y: -200, dx: 0, dy: 500 }.push(),
    Contact { x: offset, y: 200, dx: 0, dy: -500 }.push(),
  ]
}

// With h = offset / 128, the pushes make a tetrahedron whose faces are h / √(1 + 4h²) from zero.
test "longer levers give a firmer grip, and even the narrowest hold has some" {
  expect grip(around_square(0)) == 0
  expect grip(around_square(1)) == 1
  expect grip(around_square(40)) == 26
  expect grip(around_square(128)) == 44
}

test "of four motions that tie, the weakest is the same one in any order of the wedges" {
  var pushes = around_square(40), rng = random.new(1)
  first = weakest(pushes).motion
  for _ in 0..100 {
    rng.shuffle(edit pushes)
    expect weakest(pushes).motion == first
  }
}

// How fast a motion runs into the wedge that it meets most squarely, where 100 is head on.
fn measured(pushes: [Push], x: F64, y: F64, turn: F64) -> F64 {
  rates = pushes.map(push => -(F64(push.x) * x + F64(push.y) * y + F64(push.turn) * turn))
  (rates.max() else panic("there are no wedges")) / (x * x + y * y + turn * turn).sqrt() / 640.0
}

test "the weakest motion is resisted by just the grip, and no motion that's sampled by less" {
  set_time_limit(120s)
  cat = Cat(each(Pose.all))
  var rng = random.new(1), boxes = 0
  while boxes < 20 {
    pushes = List.filled_by(rng.between(4, 6), _ => {
      Wedge { spot: rng.below(cat.spots.size) }.turned(rng.between(-30, 30)).contact(cat).push()
    })

    if grip(pushes) == 0 { continue }
    boxes += 1
    Motion { x, y, turn } = weakest(pushes).motion
    least = measured(pushes, F64(x), F64(y), F64(turn))
    expect max(least.floor(), 1.0) == F64(grip(pushes))
    for _ in 0..3000 {
      expect measured(pushes, rng.float() - 0.5, rng.float() - 0.5, rng.float() - 0.5) >= least
    }
  }
}

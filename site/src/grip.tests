import ./hold { Contact }

// Two pairs of wedges on a square, which twist against each other by levers of `offset`.
fn around_square(offset: Int) -> List<Push> {
  [
    Contact { x: -200, y: -offset, dx: 500, dy: 0 }.push(),
    Contact { x: 200, y: offset, dx: -500, dy: 0 }.push(),
    Contact { x: -offset, y: -200, dx: 0, dy: 500 }.push(),
    Contact { x: offset, y: 200, dx: 0, dy: -500 }.push(),
  ]
}

// With h = offset / 128, the pushes make a tetrahedron whose faces are h / √(1 + 4h²) from zero.
test "longer levers give a firmer grip, and even the narrowest hold has some" {
  expect grip(around_square(0)) == 0
  expect grip(around_square(1)) == 1
  expect grip(around_square(40)) == 26
  expect grip(around_square(128)) == 44
}

import ./orders { Order }

test "a sealed box ignores a move, Undo and Redo, until it's opened again" {
  order = Order(1)
  var shipment = Shipment(Parcel(order.cat, 4))
  for slot, wedge in order.plan {
    expect not shipment.seal()
    expect shipment.put(slot, wedge) is none
  }

  shipment.clear()
  shipment.step_back()
  expect shipment.seal()
  is_opened = each(false, true)
  if is_opened { shipment.unseal() }
  (step, left) = each(("clear", 4), ("undo", 1), ("redo", 4))
  match step {
    "clear" => shipment.clear()
    "undo" => shipment.step_back()
    else => shipment.step_forward()
  }

  expect shipment.settled.left() == if is_opened { left } else { 0 }
}

test "a hint lasts until the packing changes or the box is sealed, and a sealed box gives none" {
  order = Order(1)
  var shipment = Shipment(Parcel(order.cat, 4))
  for placed in 1..=4 {
    expect shipment.ask(order)
    shipment.step_forward()
    expect not shipment.seal() and shipment.put(0, Wedge { spot: 10 }) == :fragile(:ear)
    expect not shipment.ask(order)
    shipment.follow_hint()
    expect shipment.settled.left() == 4 - placed and shipment.hint is none
  }

  expect not shipment.ask(order)
  shipment.follow_hint()
  expect shipment.hint == :has_three_stars
  shipment.step_back()
  expect shipment.hint is none and shipment.settled.left() == 1
  expect shipment.ask(order)
  shipment.step_forward()
  expect shipment.hint is none
  expect not shipment.ask(order)
  expect shipment.seal() and shipment.hint is none
  expect not shipment.ask(order)
  expect shipment.hint is none
}

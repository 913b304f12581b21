import ./orders { Order }

test "a sealed box ignores a move, Undo and Redo, until it's opened again" {
  order = Order(1)
  var shipment = Shipment(Parcel(order.cat, 4))
  for slot, wedge in order.plan {
    expect not shipment.seal()
    expect shipment.put(slot, wedge) is none
  }

  shipment.clear()
  shipment.step_back()
  expect shipment.seal()
  is_opened = each(false, true)
  if is_opened { shipment.unseal() }
  (step, left) = each(("clear", 4), ("undo", 1), ("redo", 4))
  match step {
    "clear" => shipment.clear()
    "undo" => shipment.step_back()
    else => shipment.step_forward()
  }

  expect shipment.settled.left() == if is_opened { left } else { 0 }
}

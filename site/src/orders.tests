import ./grip { grip }
import ./parcel { Parcel }

test "every order can be held firmly by four wedges" {
  set_time_limit(120s)
  order = Order(each(1..=300))
  var parcel = Parcel(order.cat, order.terms.dealt)
  for slot, wedge in order.plan { expect parcel.put(slot, wedge) is none }

  expect parcel.placed().size == 4 and grip(parcel.pushes()) >= order.terms.firm_grip
}

test "each order has a new pose, and only the antiques are cracked and askew" {
  number = each(1..=18)
  cat = Order(number).cat
  expect cat.pose != Order(number + 1).cat.pose
  expect cat.spots.any(spot => spot.part == :crack) == (number > 6)
  expect (cat.angle != 0) == (number > 6)
}

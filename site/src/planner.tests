import ./parcel { Parcel }
import ./poses { Pose }

test "a plan has four wedges that fit, and hold her as firmly as was asked" {
  var parcel = Parcel(Cat(each(Pose.all)), 4)
  for slot, wedge in (plan(parcel.cat, 33, 1) else []) { expect parcel.put(slot, wedge) is none }

  expect parcel.passes() and grip(parcel.pushes()) >= 33
}

test "there's no plan for a grip that can't be had" { expect plan(Cat(:loaf), 100, 1) is none }

import ./foam
import ./poses { Pose }
import ./vector { Vector }
import ./wedge { Tilt }

fn near(parcel: Parcel, x: F64, y: F64, tilt: Tilt = 0) -> Wedge {
  Wedge { spot: parcel.cat.nearest_spot(Vector { x, y }), tilt }
}

test "a wedge is refused on an ear, on the tail and in the gap behind the tail" {
  var parcel = Parcel(Cat(:sitting), 6)
  expect parcel.put(0, near(parcel, -95, -215)) == :fragile(:ear)
  expect parcel.put(0, near(parcel, 190, 140)) == :fragile(:tail)
  expect parcel.put(0, near(parcel, 106, 115)) == :no_room
  expect parcel.left() == 6
}

test "a wedge can't go on top of another, but can move within its own place" {
  var parcel = Parcel(Cat(:sitting), 6)
  expect parcel.put(0, near(parcel, 20, 210)) is none
  expect parcel.put(1, near(parcel, 30, 210)) == :crowded
  expect parcel.put(0, near(parcel, 30, 210)) is none
  expect parcel.left() == 5 and parcel.spare() == 1
}

test "a wedge under her pushes up, and up and to the right once it's turned clockwise" {
  parcel = Parcel(Cat(:sitting), 6)
  square = near(parcel, 30, 210).contact(parcel.cat)
  expect (square.y, square.dx, square.dy) == (210, 0, -500)
  turned = near(parcel, 30, 210, tilt: 30).contact(parcel.cat)
  expect (turned.x, turned.dx, turned.dy) == (square.x, 250, -433)
}

test "two wedges under her and one on each shoulder hold her, and each is needed" {
  var parcel = Parcel(Cat(:sitting), 6)
  for slot, (x, y) in [(-100.0, 210.0), (40.0, 210.0), (-125.0, 0.0), (65.0, 0.0)] {
    expect not parcel.passes()
    expect parcel.put(slot, near(parcel, x, y)) is none
  }

  expect parcel.passes()
  parcel.take_back(each(0..4))
  expect not parcel.passes()
}

test "a box is repacked with each wedge in its own slot, and the rest in the tray" {
  var parcel = Parcel(Cat(:sitting), 4)
  (under, beside) = (near(parcel, 40, 210, tilt: -30), near(parcel, -125, 0, tilt: 7))
  expect parcel.put(3, under) is none
  expect parcel.repacked([beside, none, under]).slots == [beside, none, under, none]
  expect parcel.repacked([]).left() == 4
}

test "one wedge that doesn't fit, or one too many, leaves a repacked box empty" {
  parcel = Parcel(Cat(:sitting), 2)
  good = near(parcel, 40, 210)
  (on_ear, behind_tail) = (near(parcel, -95, -215), near(parcel, 106, 115))
  off_outline = [-1, parcel.cat.spots.size, Int.max_value()].map(spot => Wedge { spot })
  for bad in off_outline + [on_ear, behind_tail, good, near(parcel, 30, 210)] {
    expect parcel.repacked([good, bad]).left() == 2 and parcel.repacked([bad, good]).left() == 2
  }

  expect parcel.repacked([good, near(parcel, -125, 0)]).left() == 0
  expect parcel.repacked([good, near(parcel, -125, 0), near(parcel, 65, 0)]).left() == 2
}

type Slot = Int where 0 <= it < 6
type Move = put(slot: Slot, spot: u16, tilt: Tilt) | take_back(slot: Slot)

test "whatever is tried, the wedges stay in the box and apart" (pose: Pose, moves: List<Move>) {
  var parcel = Parcel(Cat(pose), 6)
  for move in moves {
    match move {
      :put(slot, spot, tilt) =>
        _ = parcel.put(slot, Wedge { spot: parcel.cat.spot_after(0, Int(spot) * 7), tilt })
      :take_back(slot) => parcel.take_back(slot)
    }
  }

  stances = parcel.placed_stances()
  for i, stance in stances {
    expect stance.corners().all(foam.is_in_box)
    expect not stances[..i].any(other => other.overlaps(stance))
  }

  if stances.size < 4 { expect not parcel.passes() }
}

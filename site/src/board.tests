import test_tabs { BrowserTab, css, open_tab, wait }
import ./player {
  Hand, board, carry, charges, click_at, drag, drawn, is_wedge_at, place, selected, shown_grip,
  stances, tally, the_four, the_weak_four,
}
import ./ruler
import ./vector { Vector }

with test_tabs

const first_in_tray = (-160.0, 405.0)

test "a wedge that's dragged from the tray snaps squarely to her outline" {
  tab = open_tab("/")
  expect tally(tab) == "0 + 6"
  drag(tab, first_in_tray, (30, 245))
  expect is_wedge_at(tab, 0, 30, 210) and drawn(tab, "#wedge-0").angle == -90.0
  expect tally(tab) == "1 + 5"
}

test "a wedge stays put when it's clicked, slides when it's dragged, and can be pulled off" {
  tab = open_tab("/")
  click_at(tab, 30, 215)
  click_at(tab, 42, 255)
  expect is_wedge_at(tab, 0, 30, 210) and tally(tab) == "1 + 5"
  drag(tab, (30, 250), (-70, 250))
  expect is_wedge_at(tab, 0, -70, 210) and tally(tab) == "1 + 5"
  carry(tab, (-70, 250), (-290, -200))
  expect tally(tab) == "0 + 6"
  tab.pointer_up()
  expect is_wedge_at(tab, 0, -160, 366) and tally(tab) == "0 + 6"
}

test "a press that wobbles only selects a wedge, but a drag that comes back near its start moves it" {
  set_time_limit(120s)
  tab = open_tab("/")
  place(tab, the_four)
  drag(tab, (-99, 246), (-94, 246))
  expect selected(tab) == "wedge-0"
  expect drawn(tab, "#wedge-0").tip == Vector { x: -99.0, y: 210.0 } and shown_grip(tab) == 15
  carry(tab, (-99, 246), (-87, 246))
  tab.point_at(board, -96, 246)
  tab.pointer_up()
  expect drawn(tab, "#wedge-0").tip == Vector { x: -96.0, y: 210.0 } and shown_grip(tab) == 14
}

test "a finger that wobbles on any wedge leaves the hint showing" {
  set_time_limit(120s)
  tab = open_tab("/")
  place(tab, the_weak_four)
  tab.press("h")
  for x in [-51.0, 40.0] {
    tab.finger_down(board, x, 246)
    tab.finger_move(board, x + 6.0, 249)
    tab.finger_up()
    expect tab.is_visible("Do it") and shown_grip(tab) == 5
  }
}

test "a wedge that's dropped on her ear or tail goes back to where it came from" {
  tab = open_tab("/")
  carry(tab, first_in_tray, (-110, -190))
  expect tab.count(css(".wedge.refused")) == 1
  tab.pointer_up()
  expect tab.is_visible("Not on her ear! It would snap.") and tally(tab) == "0 + 6"
  click_at(tab, 30, 215)
  expect not tab.is_visible("Not on her ear! It would snap.")
  drag(tab, (30, 250), (200, 150))
  expect tab.is_visible("Not on her tail! It would snap.")
  expect is_wedge_at(tab, 0, 30, 210) and tally(tab) == "1 + 5"
}

test "the knob turns a wedge about its tip, by up to 30 degrees" {
  tab = open_tab("/")
  click_at(tab, 30, 215)
  drag(tab, (30, 298), (-2, 298))
  expect drawn(tab, "#wedge-0").angle.is_near(-70.0, 1.0)
  drag(tab, (0, 293), (200, 260))
  expect drawn(tab, "#wedge-0").angle == -120.0 and is_wedge_at(tab, 0, 30, 210)

  // The knob is drawn behind the wedge, which now points up and to the left.
  expect tab.bounding_box(css(".knob circle")).x > tab.bounding_box(css("#wedge-0 .pin")).x
}

test "there's no seventh wedge" {
  tab = open_tab("/")
  place(tab, [(-100, 215), (-40, 215), (30, 215), (-125, 0), (65, 0), (-160, 80), (-168, 160)])
  expect tally(tab) == "6 + 0"
  expect tab.is_visible("The tray is empty. Move a wedge that's already in the box.")
}

test "a second finger is ignored, and a touch that's interrupted changes nothing" {
  tab = open_tab("/")
  tab.finger_down(board, -160, 405)
  tab.finger_move(board, 30, 245)
  tab.finger_down(board, -125, 0, finger: 2)
  tab.finger_move(board, -160, 80, finger: 2)
  tab.finger_up(finger: 2)
  expect is_wedge_at(tab, 0, 30, 210) and tally(tab) == "1 + 5"
  tab.cancel_touch()
  expect is_wedge_at(tab, 0, -160, 366) and tally(tab) == "0 + 6"
}

test "a click that selects a wedge doesn't pull it onto a hint" {
  tab = open_tab("/")
  place(tab, the_weak_four)
  tab.press("h")
  tuned = drawn(tab, "#wedge-0")
  expect drawn(tab, ".hint").tip == tuned.tip
  click_at(tab, tuned.behind(36).x, tuned.behind(36).y)
  expect drawn(tab, "#wedge-0") == tuned
}

test "a wedge that's carried off and back snaps to a hint that only turns it" {
  tab = open_tab("/")
  place(tab, the_weak_four)
  tab.press("h")
  dashed = drawn(tab, ".hint")
  carry(tab, (-51, 250), (-120, 250))
  tab.point_at(board, each(-51.0, -48.0), 250)
  tab.pointer_up()
  expect drawn(tab, "#wedge-0") == dashed
}

test "any wedge from the tray snaps to a hint that adds one, but none from the box does" {
  tab = open_tab("/")
  place(tab, the_four[..3])
  tab.press("h")
  dashed = drawn(tab, ".hint")
  carry(tab, (-100, 250), (dashed.tip.x, dashed.tip.y))
  expect drawn(tab, "#wedge-0").tip == dashed.tip and drawn(tab, "#wedge-0").angle != dashed.angle
  tab.press("h")
  tab.pointer_up()
  expect is_wedge_at(tab, 0, -100, 210) and drawn(tab, ".hint") == dashed
  drag(tab, (160, 405), (dashed.tip.x, dashed.tip.y))
  expect drawn(tab, "#wedge-5") == dashed and shown_grip(tab) == 19
}

test "a press on a wedge takes it though another's knob is near, and that knob is on top" {
  set_time_limit(120s)
  hand = each(Hand.all)
  tab = open_tab("/")
  place(tab, the_weak_four)
  click_at(tab, -87, -78)
  tab.press("h")
  before = stances(tab)
  hand.drag(tab, (-146, -17), (-146, -12))
  expect selected(tab) == "wedge-2" and stances(tab) == before
  expect tab.is_visible("Do it") and tab.is_visible("1 hint at $1")
  expect charges(tab) == "$20 −$15 −$1 $4 $8"

  hand.tap(tab, before[4].behind(36).x, before[4].behind(36).y)
  expect selected(tab) == "wedge-4"

  // SVG draws in the order of its elements.
  expect tab.count(css(".wedge ~ .knob circle")) == 1 and tab.count(css(".knob ~ .wedge")) == 0
  hand.drag(tab, (-162, -31), (-168, -45))
  var turned = copy before
  turned[4].angle += 10.0
  expect selected(tab) == "wedge-4" and stances(tab) == turned
}

test "a press on a wedge's corner takes it, though its neighbor's middle is nearer" {
  set_time_limit(120s)
  tab = open_tab("/")
  place(tab, [(-100, 215), (40, 215), (-125, 0), (56, -12), (33, -88)])
  tab.press("escape")
  each(Hand.all).tap(tab, 75, -47)
  expect selected(tab) == "wedge-4"
  tab.press("backspace")
  expect tab.is_visible("She's held.") and shown_grip(tab) == 12
  expect charges(tab) == "$20 −$12 $0 $0 $8"
}

// Three wedges along her base, as close as they'll go, and one on each shoulder.
fn open_crowded_box() -> BrowserTab {
  tab = open_tab("/")
  place(tab, [(-51, 215), (-6, 215), (39, 215), (-125, 0), (-87, -78)])
  expect tally(tab) == "5 + 1"
  tab
}

test "a mouse or a finger on any corner of a wedge selects that one, and moves none" {
  set_time_limit(120s)
  hand = each(Hand.all)
  tab = open_crowded_box()
  before = stances(tab)
  for slot, stance in before[..5] {
    for corner in ruler.placed("-3,0 -61.5,20.3 -61.5,-20.3", stance.tip, stance.angle) {
      tab.press("escape")
      hand.tap(tab, corner.x, corner.y)
      expect selected(tab) == "wedge-{slot}" and stances(tab) == before
    }
  }
}

test "a mouse or a finger on a knob that lies over another wedge keeps the knob's own" {
  set_time_limit(120s)
  hand = each(Hand.all)
  tab = open_crowded_box()
  knob = drawn(tab, "#wedge-4").behind(88)
  for degrees in 0..360 by 45 {
    at = knob + vector.heading(F64(degrees)) * 13.0
    hand.tap(tab, at.x, at.y)
    expect selected(tab) == "wedge-4"
  }
}

test "a wedge that has rocked aside is taken where it's drawn, right to the line around its tip" {
  set_time_limit(120s)
  tab = open_tab("/")
  tab.set_frame_rate(10)
  place(tab, [(-125.0, 0.0), (-140.0, 45.0), (-22.0, -180.0)])
  tab.press("escape")
  resting = stances(tab)
  tab.click(css(".jolt[aria-label^='Jolt up']"))
  wait(900ms)
  at = drawn(tab, "#wedge-2").behind(-0.7)
  expect at.distance_to(resting[2].tip) > 10.0
  click_at(tab, at.x, at.y)
  expect selected(tab) == "wedge-2" and stances(tab) == resting
}

test "a tap on a raised paw or a mended crack is refused" {
  (number, x, y, refusal) = each(
    (4, 105.0, -184.0, "Not on her raised paw! It would snap."),
    (7, 222.0, 18.0, "Not on a mended crack! It would open."),
  )
  tab = player.open_at_order(number)
  click_at(tab, x, y)
  expect tab.is_visible(refusal) and tally(tab) == "0 + 5"
}

test "the first antique's five wedges lie evenly about the middle of the tray" {
  tab = player.open_at_order(7)
  expect tab.texts(css("hgroup :is(.order, h2)")) == ["Order 7, to Mobile", "Minton"]
  expect stances(tab).map(stance => stance.tip)
    == vector.parse_points("-128,366 -64,366 0,366 64,366 128,366")
}

test "a carried wedge snaps to the dashed one just while it's within range" {
  set_time_limit(120s)
  tab = open_tab("/")
  place(tab, the_four[..3])
  tab.press("h")
  dashed = drawn(tab, ".hint")
  expect dashed.tip == Vector { x: 36.0, y: -41.0 }
  carry(tab, (160, 405), (84, -62))
  expect drawn(tab, "#wedge-5").tip == Vector { x: 43.0, y: -32.0 } and shown_grip(tab) == 9
  tab.point_at(board, 83, -62)
  expect drawn(tab, "#wedge-5") == dashed and shown_grip(tab) == 19
  tab.point_at(board, 84, -62)
  expect shown_grip(tab) == 9
}

test "with the four in place she's content, and a screen reader hears how each wedge pushes" {
  tab = open_tab("/")
  place(tab, the_four)
  expect tab.count(css("#cat .face.content")) == 1
  expect List.filled_by(6, slot => tab.name_of(css("#wedge-{slot}"))) == [
    "Wedge 1, pushing up",
    "Wedge 2, pushing up",
    "Wedge 3, pushing down and right",
    "Wedge 4, pushing down and left",
    "Wedge 5, in the tray",
    "Wedge 6, in the tray",
  ]
}

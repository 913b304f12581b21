import random
import test_tabs { BrowserTab, css, open_tab, wait }
import ./cat { Cat }
import ./foam { Stance }
import ./parcel { Parcel }
import ./player { carry, click_at, drawn, place, the_four }
import ./ruler { depth_in }
import ./vector { Vector }
import ./wedge { Wedge }

with test_tabs

const at_rest = Stance { tip: Vector {}, angle: 0.0 }

// The furthest that the cat is drawn from rest, in the time of one wiggle.
fn furthest(tab: BrowserTab) -> Stance {
  tab.set_frame_rate(10)
  var found = at_rest
  for _ in 0..15 {
    wait(100ms)
    now = drawn(tab, "#cat")
    if now.tip.length() + now.angle.abs() > found.tip.length() + found.angle.abs() { found = now }
  }

  found
}

test "with no wedges she slides, and she twists when that jolt is chosen" {
  tab = open_tab("/")
  expect tab.is_visible("She can slide left.") and tab.is_visible("0 of 6 jolts held")
  slide = furthest(tab)
  expect slide.tip.x < -15.0 and slide.tip.y == 0.0 and slide.angle == 0.0
  expect drawn(tab, ".arrow:first-child").angle.abs() == 180.0 and tab.count(css(".pivot")) == 0
  tab.click("Jolt clockwise: 100% loose")
  expect tab.is_visible("She can twist clockwise around the red cross.")
  expect furthest(tab).angle > 3.0 and drawn(tab, ".pivot") == at_rest
}

test "thrown down on one wedge, she tips over it, and a second wedge holds that jolt" {
  tab = open_tab("/")
  click_at(tab, 40, 215)

  // The wedge pushes up with a lever of 39, so she keeps 39 / √(39² + 128²) of her speed.
  tab.click("Jolt down: 29% loose")
  expect tab.is_visible("She can twist counterclockwise around the red cross.")
  expect drawn(tab, ".pivot").tip.distance_to(Vector { x: 39.0 }) < 0.1
  expect furthest(tab).angle < -2.0
  click_at(tab, -66, 215)
  expect tab.is_disabled("Jolt down: held") and tab.is_visible("1 of 6 jolts held")
}

test "she keeps still while a wedge is in hand, and for good once she's held" {
  tab = open_tab("/")
  wait(700ms)
  carry(tab, (-100, 215), (-100, 215))
  expect furthest(tab) == at_rest
  tab.pointer_up()
  expect furthest(tab) != at_rest
  place(tab, the_four)
  expect tab.is_visible("She's held.") and tab.is_visible("6 of 6 jolts held")
  expect furthest(tab) == at_rest and tab.count(css(".arrow")) == 0
}

// Where a point of the cat is drawn, when she's drawn in this stance.
fn moved(point: Vector, cat: Stance) -> Vector { cat.tip + point.turned(cat.angle) }

// The points of the line around the cat, as it's drawn when she's at rest.
fn drawn_outline(tab: BrowserTab) -> List<Vector> {
  path = tab.attribute(css("#cat .rim"), "d") else ""
  rotation = tab.attribute(css("#cat .figurine"), "transform") else ""
  angle = rotation.replace("rotate(", "").replace(")", "").to_float() else panic("it has no angle")
  pairs = path.replace("M", "").replace("Z", "").replace(" ", ",").replace("L", " ")
  vector.parse_points(pairs).map(point => point.turned(angle))
}

test "as it's drawn, an antique touches her wedges and never moves toward the pin of one" {
  set_time_limit(120s)
  tab = player.open_at_order(each(8, 9))
  var resting = List<Stance>()
  for slot in 0..3 { resting.push(player.drag_onto_hint(tab, slot)) }

  outline = drawn_outline(tab)
  cat = furthest(tab)
  expect cat != at_rest
  for slot, wedge in resting {
    expect outline.any(point => point.distance_to(wedge.tip) < 1.0)
    pin = wedge.behind(48)
    expect moved(wedge.tip, cat).distance_to(pin) > 47.8
    expect drawn(tab, "#wedge-{slot}").behind(48).distance_to(pin) < 0.05
  }
}

test "as it's drawn, her hind leg comes up to a wedge's heel and no further" {
  set_time_limit(120s)
  tab = player.open_at_order(3)
  tab.set_frame_rate(10)
  click_at(tab, 52, 102)
  expect player.tally(tab) == "1 + 4"
  expect tab.attribute(css("#wedge-0 .foam"), "d") == "M0 0L-62 21V-21Z"
  resting = drawn_outline(tab)
  var leftmost = 0.0
  for _ in 0..15 {
    wait(100ms)
    (cat, wedge) = (drawn(tab, "#cat"), drawn(tab, "#wedge-0"))
    outline = resting.map(point => moved(point, cat))
    corners = ruler.wedge_corners(wedge.tip, wedge.angle)
    for corner in corners { expect depth_in(outline, corner) < 1.5 }
    for point in outline { expect depth_in(corners, point) < 1.5 }

    leftmost = min(leftmost, cat.tip.x)
  }

  expect leftmost < -10.0
}

test "a tilted wedge rocks to follow her as she slips past it" {
  tab = open_tab("/")
  click_at(tab, 40, 215)
  for _ in 0..6 { tab.press("down") }

  tab.click(css(".jolt:nth-child(4)"))
  wait(850ms)
  wedge = drawn(tab, "#wedge-0")
  expect wedge.angle > -55.0
  expect wedge.tip.distance_to(moved(Vector { x: 39.0, y: 210.0 }, drawn(tab, "#cat"))) < 3.0
}

test "for someone who prefers less motion, she wiggles just once" {
  tab = open_tab("/")
  tab.set_reduced_motion(true)
  expect furthest(tab) != at_rest
  wait(500ms)
  expect furthest(tab) == at_rest
}

test "someone who prefers less motion can see the same wiggle again" {
  tab = open_tab("/")
  tab.set_reduced_motion(true)
  wait(2s)
  tab.click("Jolt left: 100% loose")
  expect furthest(tab).tip.x < -15.0
}

test "every press of a loose jolt plays a whole wiggle, whatever was playing before" {
  set_time_limit(120s)
  tab = open_tab("/")
  tab.set_reduced_motion(each(false, true))
  tab.set_frame_rate(10)
  var rng = random.new(1)
  for jolt in 1..=6 {
    for _ in 0..2 {
      wait(100ms * rng.below(10))
      tab.click(css(".jolt:nth-child({jolt})"))
      expect drawn(tab, "#cat") == at_rest
      wait(900ms)
      cat = drawn(tab, "#cat")
      expect cat.tip.length() > 14.0 or cat.angle.abs() > 3.0
    }
  }
}

test "the slip names the way that she goes" {
  tab = open_tab("/")
  for way in ["up", "right", "down"] {
    tab.click("Jolt {way}: 100% loose")
    expect tab.texts(css(".verdict p")) == ["She can slide {way}."]
  }

  // Her left shoulder's wedge pushes down and right, so a jolt upward glances off it to the right.
  click_at(tab, -125, 0)
  tab.click(css(".jolt:nth-child(3)"))
  expect tab.texts(css(".verdict p")) == ["She can swing up and right."]
}

// The pointer can't reach the middle of the cross if anything lies over it.
fn expect_cross_in_sight(tab: BrowserTab) {
  expect tab.has_text(css(".verdict"), "around the red cross")
  cross = tab.bounding_box(css(".pivot"))
  tab.point_at(css(".pivot"), cross.width / 2.0, cross.height / 2.0)
  expect tab.count(css(".pivot:hover")) == 1
}

test "the red cross isn't hidden by the wedge at her neck" {
  tab = open_tab("/")
  click_at(tab, 21, -64)
  tab.click(css(".jolt:nth-child(2)"))
  expect drawn(tab, ".pivot").tip.distance_to(drawn(tab, "#wedge-0").behind(46)) < 8.0
  expect_cross_in_sight(tab)

  // The wedge can still be picked up through it.
  tab.pointer_down()
  tab.point_at(player.board, 280, -250)
  tab.pointer_up()
  expect player.tally(tab) == "0 + 6"
}

// Draws packings until she twists about a point that's so far behind the last wedge's tip.
fn twisting_behind(distance: F64, edit rng: random.Rng) -> List<Stance> {
  var parcel = Parcel(Cat(:sitting), 3)
  loop {
    _ = parcel.put(rng.below(3), Wedge { spot: rng.below(parcel.cat.spots.size) })
    stances = parcel.placed_stances()
    pivot = Escape.under(parcel, :right)?.glide.pivot() else continue
    if pivot.distance_to(stances[stances.size - 1].behind(distance)) < 6.0 { return stances }
  }
}

test "the red cross is in sight on any part of a wedge, and on its knob" {
  set_time_limit(120s)
  tab = open_tab("/")
  var rng = random.new(1)
  for distance in [12.0, 24.0, 36.0, 48.0, 56.0, 88.0] {
    stances = twisting_behind(distance, edit rng)
    for stance in stances { click_at(tab, stance.tip.x, stance.tip.y) }

    tab.click(css(".jolt:nth-child(2)"))
    expect drawn(tab, ".pivot").tip.distance_to(drawn(tab, ".selected").behind(distance)) < 6.0
    expect_cross_in_sight(tab)
    tab.click("Put every wedge back")
  }
}

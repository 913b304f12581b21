import test_tabs { BrowserTab, css, open_tab, wait }
import ./foam { Stance }
import ./player { carry, click_at, drawn }
import ./vector { Vector }

with test_tabs

const at_rest = Stance { tip: Vector {}, angle: 0.0 }

// The furthest that the cat is drawn from rest, in the time of one wiggle.
fn furthest(tab: BrowserTab) -> Stance {
  tab.set_frame_rate(10)
  var found = at_rest
  for _ in 0..15 {
    wait(100ms)
    now = drawn(tab, "#cat")
    if now.tip.length() + now.angle.abs() > found.tip.length() + found.angle.abs() { found = now }
  }

  found
}

test "with no wedges she slides, and she twists when that jolt is chosen" {
  tab = open_tab("/")
  expect tab.is_visible("She can slide left.") and tab.is_visible("0 of 6 jolts held")
  slide = furthest(tab)
  expect slide.tip.x < -15.0 and slide.tip.y == 0.0 and slide.angle == 0.0
  expect drawn(tab, ".arrow:first-child").angle.abs() == 180.0 and tab.count(css(".pivot")) == 0
  tab.click("Jolt clockwise: 100% loose")
  expect tab.is_visible("She can twist clockwise around the red cross.")
  expect furthest(tab).angle > 3.0 and drawn(tab, ".pivot") == at_rest
}

test "thrown down on one wedge, she tips over it, and a second wedge holds that jolt" {
  tab = open_tab("/")
  click_at(tab, 40, 215)

  // The wedge pushes up with a lever of 39, so she keeps 39 / √(39² + 128²) of her speed.
  tab.click("Jolt down: 29% loose")
  expect tab.is_visible("She can twist counterclockwise around the red cross.")
  expect drawn(tab, ".pivot").tip.distance_to(Vector { x: 39.0 }) < 0.1
  expect furthest(tab).angle < -2.0
  click_at(tab, -66, 215)
  expect tab.is_disabled("Jolt down: held") and tab.is_visible("1 of 6 jolts held")
}

test "she keeps still while a wedge is in hand, and for good once she's held" {
  tab = open_tab("/")
  wait(700ms)
  carry(tab, (-100, 215), (-100, 215))
  expect furthest(tab) == at_rest
  tab.pointer_up()
  expect furthest(tab) != at_rest
  player.pack_sitting_cat(tab)
  expect tab.is_visible("She's held.") and tab.is_visible("6 of 6 jolts held")
  expect furthest(tab) == at_rest and tab.count(css(".arrow")) == 0
}

import test_tabs { BrowserTab, css, open_blank_tab, wait }
import ./player { Hand, charges, pack_sitting_cat, ship, shown_grip, tally }
import ./vector { Vector }

with test_tabs

fn open_screen(hand: Hand, width: Int, height: Int) -> BrowserTab {
  tab = open_blank_tab()
  if hand == :finger { tab.add_touch_screen() }
  tab.resize(width, height)
  tab.visit("/")
  tab.set_frame_rate(10)
  tab
}

fn open_phone() -> BrowserTab { open_screen(:finger, 390, 664) }

fn middle_of(tab: BrowserTab, target: Str) -> Vector {
  box = tab.bounding_box(target)
  Vector { x: box.x + box.width / 2.0, y: box.y + box.height / 2.0 }
}

// Taps a place on the screen, whatever is there by now.
fn tap_screen(tab: BrowserTab, hand: Hand, at: Vector) {
  page = tab.bounding_box(css("html"))
  if hand == :finger {
    tab.finger_down(css("html"), at.x - page.x, at.y - page.y)
    tab.finger_up()
  } else {
    tab.point_at(css("html"), at.x - page.x, at.y - page.y)
    tab.pointer_down()
    tab.pointer_up()
  }
}

fn tap_twice(tab: BrowserTab, hand: Hand, at: Vector, gap: Duration) {
  tap_screen(tab, hand, at)
  wait(gap)
  tap_screen(tab, hand, at)
}

test "a double tap or click on Repack her opens the box as it was" {
  set_time_limit(120s)
  (hand, width, height, x) = each((Hand.finger, 390, 664, 0.0), (Hand.mouse, 1280, 800, -45.0))
  tab = open_screen(hand, width, height)
  pack_sitting_cat(tab)
  ship(tab)
  tap_twice(tab, hand, middle_of(tab, "Repack her") + Vector { x }, 150ms)
  expect tab.is_enabled("Ship her") and tally(tab) == "4 + 2"
  expect charges(tab) == "$20 −$12 $0 $4 $12"
  tab.reload()
  player.choose(tab, 1)
  expect tab.is_visible("Order 1, to Portland") and tally(tab) == "4 + 2"
}

test "a double tap on Next cat doesn't press on the new cat" {
  set_time_limit(120s)
  tab = open_phone()
  pack_sitting_cat(tab)
  ship(tab)
  tap_twice(tab, :finger, middle_of(tab, "Next cat"), 430ms)
  expect tab.is_visible("Order 2, to Santa Fe") and tally(tab) == "0 + 6"
  expect tab.texts(css(".notice p")) == []
}

test "a double tap on Ship her, which scrolls the box under the finger, keeps the hint" {
  set_time_limit(120s)
  tab = open_screen(:finger, 667, 331)
  tab.press("h")
  tab.scroll_by(css("html"), 0, 2000)
  wait(500ms)
  tap_twice(tab, :finger, Vector { x: 280.0, y: 173.0 }, 150ms)
  expect tab.is_visible("She'd arrive in pieces! Block every escape first.")
  expect tally(tab) == "0 + 6" and tab.count(css(".hint")) == 1 and tab.is_visible("1 hint at $1")
}

test "a tap that's elsewhere, or later, still counts after a button" {
  set_time_limit(120s)
  tab = open_phone()
  pack_sitting_cat(tab)
  ship(tab)
  button = middle_of(tab, "Repack her")
  if each(true, false) {
    tap_screen(tab, :finger, button)
    wait(150ms)
    Hand.finger.tap(tab, -22, -180)
    expect shown_grip(tab) == 16
  } else {
    tap_twice(tab, :finger, button, 1s)
  }

  expect tally(tab) == "5 + 1"
}

test "quick taps on one tool all count" {
  set_time_limit(120s)
  tab = open_phone()
  player.pack_sitting_cat_weakly(tab)
  Hand.finger.tap(tab, -51, 246)
  tap_twice(tab, :finger, middle_of(tab, "Turn the wedge counterclockwise"), 150ms)
  expect player.drawn(tab, "#wedge-0").angle == -100.0 and shown_grip(tab) == 11
}

import random
import test_tabs { BoundingBox, BrowserTab, css, open_blank_tab, wait }
import ./player { Hand, charges, place, ship, shown_grip, tally, the_four, the_weak_four }
import ./vector { Vector }

with test_tabs

fn open_screen(hand: Hand, width: Int, height: Int) -> BrowserTab {
  tab = open_blank_tab()
  if hand == :finger { tab.add_touch_screen() }
  tab.resize(width, height)
  tab.visit("/")
  tab.set_frame_rate(10)
  tab
}

fn open_phone() -> BrowserTab { open_screen(:finger, 390, 664) }

fn middle(box: BoundingBox) -> Vector {
  Vector { x: box.x + box.width / 2.0, y: box.y + box.height / 2.0 }
}

fn middle_of(tab: BrowserTab, target: Str) -> Vector { middle(tab.bounding_box(target)) }

fn is_help_open(tab: BrowserTab) -> Bool { tab.count(css("dialog")) > 0 }

// Taps a place on the screen, whatever is there by now. Returns whether that took hold of a wedge.
fn tap_screen(tab: BrowserTab, hand: Hand, at: Vector) -> Bool {
  surface = if is_help_open(tab) { css("dialog") } else { css("html") }
  page = tab.bounding_box(surface)
  if hand == :finger {
    tab.finger_down(surface, at.x - page.x, at.y - page.y)
  } else {
    tab.point_at(surface, at.x - page.x, at.y - page.y)
    tab.pointer_down()
  }

  took_hold = tab.count(css("#board.dragging")) > 0
  if hand == :finger { tab.finger_up() } else { tab.pointer_up() }
  took_hold
}

fn tap_twice(tab: BrowserTab, hand: Hand, at: Vector, gap: Duration) {
  _ = tap_screen(tab, hand, at)
  wait(gap)
  _ = tap_screen(tab, hand, at)
}

test "a double tap or click on Repack her opens the box as it was" {
  set_time_limit(120s)
  (hand, width, height, x) = each((Hand.finger, 390, 664, 0.0), (Hand.mouse, 1280, 800, -45.0))
  tab = open_screen(hand, width, height)
  place(tab, the_four)
  ship(tab)
  tap_twice(tab, hand, middle_of(tab, "Repack her") + Vector { x }, 150ms)
  expect tab.is_enabled("Ship her") and tally(tab) == "4 + 2"
  expect charges(tab) == "$20 −$12 $0 $4 $12"
  tab.reload()
  player.choose(tab, 1)
  expect tab.is_visible("Order 1, to Portland") and tally(tab) == "4 + 2"
}

test "a double tap on Next cat doesn't press on the new cat" {
  set_time_limit(120s)
  tab = open_phone()
  place(tab, the_four)
  ship(tab)
  tap_twice(tab, :finger, middle_of(tab, "Next cat"), 430ms)
  expect tab.is_visible("Order 2, to Santa Fe") and tally(tab) == "0 + 6"
  expect tab.texts(css(".notice p")) == []
}

test "a double tap on Ship her, which scrolls the box under the finger, keeps the hint" {
  set_time_limit(120s)
  tab = open_screen(:finger, 667, 331)
  tab.press("h")
  tab.scroll_by(css("html"), 0, 2000)
  wait(500ms)
  tap_twice(tab, :finger, Vector { x: 280.0, y: 173.0 }, 150ms)
  expect tab.is_visible("She'd arrive in pieces! Block every escape first.")
  expect tally(tab) == "0 + 6" and tab.count(css(".hint")) == 1 and tab.is_visible("1 hint at $1")
}

test "a tap that's elsewhere, or later, still counts after a button" {
  set_time_limit(120s)
  tab = open_phone()
  place(tab, the_four)
  ship(tab)
  button = middle_of(tab, "Repack her")
  if each(true, false) {
    _ = tap_screen(tab, :finger, button)
    wait(150ms)
    Hand.finger.tap(tab, -22, -180)
    expect shown_grip(tab) == 16
  } else {
    tap_twice(tab, :finger, button, 1s)
  }

  expect tally(tab) == "5 + 1"
}

test "quick taps on one tool all count" {
  set_time_limit(120s)
  tab = open_phone()
  place(tab, the_weak_four)
  Hand.finger.tap(tab, -51, 246)
  tap_twice(tab, :finger, middle_of(tab, "Turn the wedge counterclockwise"), 150ms)
  expect player.drawn(tab, "#wedge-0").angle == -100.0 and shown_grip(tab) == 11
}

test "a second tap on a wedge selects it only beyond half a second or 40 pixels" {
  set_time_limit(120s)
  hand = each(Hand.all)
  tab = open_screen(hand, 390, 664)
  place(tab, the_four)
  on_wedge = middle_of(tab, css("#wedge-0"))
  for (gap, pixels, counts) in [(490ms, 39.0, false), (510ms, 39.0, true), (0ms, 41.0, true)] {
    ship(tab)
    _ = tap_screen(tab, hand, on_wedge - Vector { y: pixels })
    wait(gap)
    expect tap_screen(tab, hand, on_wedge) == counts
    expect (player.selected(tab) == "wedge-0") == counts and tally(tab) == "4 + 2"
  }
}

test "a button that's pressed by a key doesn't hold up a tap" {
  set_time_limit(120s)
  tab = open_phone()
  place(tab, the_four)
  ship(tab)
  button = middle_of(tab, "Repack her")
  tab.press_in("Repack her", "enter")
  expect tap_screen(tab, :finger, button) and tally(tab) == "5 + 1"
}

fn is_in(box: BoundingBox, at: Vector) -> Bool {
  box.x < at.x < box.x + box.width and box.y < at.y < box.y + box.height
}

// What a press on the board can change. Where the wedges are drawn is left out, since they may
// rock.
fn board_state(tab: BrowserTab) -> (Text?, List<Text>, Text?) {
  (player.selected(tab), tab.texts(css(".notice p, .tally")), tab.stored(:local, "box/1"))
}

// Every kind of button, in an order that can be played. Redo is disabled when it's tapped.
const tour: List<Text> = [
  "Redo",
  "Add a wedge",
  "Move clockwise around her",
  "Turn the wedge clockwise",
  "Put the wedge back",
  "Put every wedge back",
  css(".jolt:nth-child(3)"),
  "Ship her",
  "Show a hint for $1",
  "Do it",
  "Undo",
  "Undo",
  "Turn the sound off",
  "How to play",
  "Back to the bench",
  "Ship her",
  "Repack her",
  "Ship her",
  "Next cat",
  css(".niche:first-child"),
]

test "whichever button is tapped, a second tap that lands on the board does nothing" {
  set_time_limit(240s)
  (hand, width, height) =
    each((Hand.finger, 390, 664), (Hand.finger, 667, 331), (Hand.mouse, 1280, 800))
  tab = open_screen(hand, width, height)
  place(tab, the_four)
  var rng = random.new(width), landed = 0
  for button in tour {
    wait(1.3s)
    tab.hover(button)
    box = tab.bounding_box(button)
    first = middle(box) + Vector { x: box.width, y: box.height } * (0.6 * rng.float() - 0.3)
    _ = tap_screen(tab, hand, first)
    wait(if button == "Next cat" { 450ms } else { 1ms * rng.below(390) })
    if is_help_open(tab) { continue }

    // Of some places that are near enough, try the one that's closest to a wedge.
    (board, buttons) = (tab.bounding_box(player.board), tab.bounding_boxes(css("button")))
    wedges = tab.bounding_boxes(css(".wedge")).map(middle)
    second = List
        .filled_by(100, _ => first + vector.heading(360.0 * rng.float()) * (39.0 * rng.float()))
        .filter(at => is_in(board, at) and 0.0 < at.y < F64(height))
        .filter(at => not buttons.any(other => is_in(other, at)))
        .min_by(at => vector.rounded(wedges.map(wedge => wedge.distance_to(at)).min() else 0.0))
      else continue
    before = board_state(tab)
    expect not tap_screen(tab, hand, second) and board_state(tab) == before
    landed += 1
  }

  // The other buttons are too far from the board on that screen.
  expect landed >= 6
  wait(500ms)
  expect tab.is_visible("Order 1, to Portland") and tab.is_enabled("Order 2, Biscuit, 0 stars")
}

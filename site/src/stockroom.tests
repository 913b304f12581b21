import test_tabs { BrowserTab, becomes_true, css, open_tab, wait }
import ./foam { Stance }
import ./player { click_at, drawn, pack_sitting_cat, tally }

with test_tabs

fn choose(tab: BrowserTab, number: Int) {
  tab.click(css(".niche[aria-label^='Order {number},']"))
  wait(500ms)
}

fn ship(tab: BrowserTab) {
  tab.click("Ship her")
  wait(1.3s)
}

fn take_next_cat(tab: BrowserTab) {
  tab.press_in("Next cat", "enter")
  wait(500ms)
}

fn earned(tab: BrowserTab) -> Text { tab.texts(css(".takings")).join("") }

fn has_grip_of_15(tab: BrowserTab) -> Bool {
  tab.texts(css(".grip h3")) == ["Grip 15 15 earns a $4 tip"]
}

// Where each wedge is drawn, in the box or the tray. None rocks until 300 ms after a change.
fn wedges(tab: BrowserTab) -> List<Stance> {
  List.filled_by(tab.count(css(".wedge")), slot => drawn(tab, "#wedge-{slot}"))
}

test "a half-packed box comes back after a reload, with each wedge's place and tilt" {
  tab = open_tab("/")
  for (x, y) in [(-100.0, 215.0), (40.0, 215.0), (-125.0, 0.0)] { click_at(tab, x, y) }

  square = drawn(tab, "#wedge-2").angle
  tab.click("Turn the wedge clockwise")
  left = wedges(tab)
  tab.reload()
  expect wedges(tab) == left and left[2].angle == square + 5.0
  expect tally(tab) == "3 + 3" and tab.is_visible("She's loose!")
  at_rest = drawn(tab, "#cat")
  expect becomes_true(1s, () => drawn(tab, "#cat") != at_rest)
  expect tab.is_disabled("Undo") and earned(tab) == "Earned $0"
}

test "a box that holds her earns nothing by being kept, and can be shipped after a reload" {
  tab = open_tab("/")
  pack_sitting_cat(tab)
  tab.reload()
  expect tab.is_visible("Order 1, to Portland") and tab.count(css(".label")) == 0
  expect tab.is_visible("She's held.") and has_grip_of_15(tab)
  expect tab.texts(css(".charge dd")) == ["$20", "−$12", "$4", "$12"]
  expect earned(tab) == "Earned $0" and tab.is_disabled("Order 2, Biscuit, 0 stars")
  ship(tab)
  expect earned(tab) == "Earned $12" and tab.is_enabled("Order 1, Duchess, 3 stars")
}

test "each order has its own box, and a shipped one can be reopened for another star" {
  set_time_limit(120s)
  tab = open_tab("/")
  pack_sitting_cat(tab)
  click_at(tab, -168, 130)
  duchess = wedges(tab)
  ship(tab)
  expect earned(tab) == "Earned $9" and tab.is_enabled("Order 1, Duchess, 2 stars")
  take_next_cat(tab)
  for _ in 0..2 { tab.click("Add a wedge") }

  biscuit = wedges(tab)
  tab.reload()
  expect tab.is_visible("Order 2, to Santa Fe") and tally(tab) == "2 + 4"
  choose(tab, 1)
  expect tally(tab) == "5 + 1" and wedges(tab) == duchess
  expect tab.count(css(".label")) == 0 and tab.is_disabled("Undo")
  player.drag(tab, (-200, 128), (-290, -250))
  ship(tab)
  expect earned(tab) == "Earned $12" and tab.is_enabled("Order 1, Duchess, 3 stars")
  take_next_cat(tab)
  expect tab.is_visible("Order 2, to Santa Fe") and wedges(tab) == biscuit
  expect tab.count(css(".wedge.selected")) == 0
}

test "emptying a shipped box is kept, and so is undoing that, at no cost in money or stars" {
  tab = open_tab("/")
  pack_sitting_cat(tab)
  ship(tab)
  tab.press_in("Repack her", "enter")
  tab.click("Put every wedge back")
  (presses, counts) = each((0, "0 + 6"), (1, "4 + 2"), (2, "0 + 6"))
  for button in ["Undo", "Redo"][..presses] { tab.click(button) }

  tab.reload()
  choose(tab, 1)
  expect tab.is_visible("Order 1, to Portland") and tally(tab) == counts
  expect earned(tab) == "Earned $12" and tab.is_enabled("Order 1, Duchess, 3 stars")
}

test "a wedge that's still in hand is kept where it was before the drag" {
  tab = open_tab("/")
  pack_sitting_cat(tab)
  left = wedges(tab)
  player.carry(tab, (-100, 250), (-290, -250))
  expect tally(tab) == "3 + 3"
  tab.reload()
  expect tally(tab) == "4 + 2" and wedges(tab) == left and has_grip_of_15(tab)
}

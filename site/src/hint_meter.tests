import test_tabs { BrowserTab, css, open_tab, wait }
import ./player { charges, choose, click_at, earned, pack_sitting_cat_weakly, ship, tally }

with test_tabs

fn hints(tab: BrowserTab) -> Text { tab.texts(css(".charge dt"))[2] }

test "a new hint costs a dollar, but asking again is free, and so is having three stars" {
  set_time_limit(120s)
  tab = open_tab("/")
  pack_sitting_cat_weakly(tab)
  expect tab.texts(css(".charge dt"))
    == ["Packing fee", "4 wedges at $3", "0 hints at $1", "Tip", "You keep"]
  expect charges(tab) == "$20 −$12 $0 $0 $8"
  for _ in 0..2 { tab.press("h") }

  expect hints(tab) == "1 hint at $1" and charges(tab) == "$20 −$12 −$1 $0 $7"
  tab.click("Do it")
  expect charges(tab) == "$20 −$12 −$1 $4 $11"
  tab.press("h")
  expect tab.is_visible("This box already earns three stars.") and hints(tab) == "1 hint at $1"
  expect earned(tab) == "Earned $0"
  ship(tab)
  expect tab.has_text(css(".advice"), "You made $11.")
  expect earned(tab) == "Earned $11" and tab.is_enabled("Order 1, Duchess, 3 stars")
}

test "four hints from an empty box cost four dollars and no stars, and the next cat has none" {
  set_time_limit(120s)
  tab = open_tab("/")
  tab.press("h")
  expect hints(tab) == "1 hint at $1" and charges(tab) == "$20 $0 −$1 $0 —"
  for key in ["d", "h", "d", "h", "d", "h", "d"] { tab.press(key) }

  expect charges(tab) == "$20 −$12 −$4 $4 $8"
  ship(tab)
  expect earned(tab) == "Earned $8" and tab.is_enabled("Order 1, Duchess, 3 stars")
  choose(tab, 2)
  expect tab.is_visible("Order 2, to Santa Fe") and hints(tab) == "0 hints at $1"
}

test "Undo, emptying the box and reloading give no hint back" {
  set_time_limit(120s)
  tab = open_tab("/")
  pack_sitting_cat_weakly(tab)
  tab.press("h")
  for button in ["Do it", "Undo", "Put every wedge back", "Undo"] {
    tab.click(button)
    expect hints(tab) == "1 hint at $1"
  }

  tab.reload()
  expect tally(tab) == "4 + 2" and player.shown_grip(tab) == 5 and not tab.is_visible("Do it")
  expect hints(tab) == "1 hint at $1" and charges(tab) == "$20 −$12 −$1 $0 $7"
  tab.press("h")
  expect hints(tab) == "2 hints at $1" and charges(tab) == "$20 −$12 −$2 $0 $6"
  tab.click("Do it")
  expect charges(tab) == "$20 −$12 −$2 $4 $10"
}

test "a hint that's taken while repacking is paid for, and stays on her bill" {
  set_time_limit(120s)
  tab = open_tab("/")
  pack_sitting_cat_weakly(tab)
  ship(tab)
  expect earned(tab) == "Earned $8" and tab.is_enabled("Order 1, Duchess, 2 stars")
  tab.press_in("Repack her", "enter")
  tab.press_in(css("#wedge-0"), "h")
  expect earned(tab) == "Earned $8"
  tab.click("Do it")
  ship(tab)
  expect earned(tab) == "Earned $11" and tab.is_enabled("Order 1, Duchess, 3 stars")
  choose(tab, 2)
  choose(tab, 1)
  expect hints(tab) == "1 hint at $1" and charges(tab) == "$20 −$12 −$1 $4 $11"
}

// Undo and Redo leave the box as it was, but the hint has gone.
fn waste_hints(tab: BrowserTab, count: Int) {
  for _ in 0..count {
    tab.press_in(css("#wedge-0"), "h")
    for button in ["Undo", "Redo"] { tab.click(button) }
  }
}

test "hints take no more than the bill leaves, and take the rest once there's more" {
  set_time_limit(120s)
  tab = open_tab("/")
  pack_sitting_cat_weakly(tab)
  click_at(tab, -168, 130)
  click_at(tab, -22, -180)
  expect charges(tab) == "$20 −$18 $0 $0 $2"
  waste_hints(tab, 3)
  expect hints(tab) == "3 hints at $1" and charges(tab) == "$20 −$18 −$2 $0 $0"
  ship(tab)
  expect earned(tab) == "Earned $0" and tab.is_enabled("Order 1, Duchess, 1 star")
  expect tab.has_text(css(".advice"), "You made $0.")
    and tab.is_enabled("Order 2, Biscuit, 0 stars")
  tab.press_in("Repack her", "enter")
  for slot in [4, 5] { tab.press_in(css("#wedge-{slot}"), "backspace") }

  expect charges(tab) == "$20 −$12 −$3 $0 $5"
}

test "a new star goes on the shelf even if hints made it pay less, and the money stays" {
  set_time_limit(120s)
  tab = open_tab("/")
  pack_sitting_cat_weakly(tab)
  ship(tab)
  tab.press_in("Repack her", "enter")
  waste_hints(tab, 4)
  for key in ["h", "d"] { tab.press_in(css("#wedge-0"), key) }

  ship(tab)
  expect tab.has_text(css(".advice"), "You made $7.")
  tab.reload()
  expect earned(tab) == "Earned $8" and tab.is_enabled("Order 1, Duchess, 3 stars")
}

test "hints from two tabs all count" {
  set_time_limit(120s)
  first = open_tab("/")
  pack_sitting_cat_weakly(first)
  second = open_tab("/")
  expect tally(second) == "4 + 2"
  for tab in [first, second] { tab.press("h") }

  third = open_tab("/")
  for tab in [first, second, third] {
    expect hints(tab) == "2 hints at $1" and charges(tab) == "$20 −$12 −$2 $0 $6"
  }
}

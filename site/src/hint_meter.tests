import random
import test_tabs { BrowserTab, css, open_blank_tab, open_tab, wait }
import ./cat { Cat }
import ./vector { Vector }
import ./player { charges, choose, click_at, earned, place, ship, tally, the_weak_four }

with test_tabs

fn hints(tab: BrowserTab) -> Text { tab.texts(css(".charge dt"))[2] }

test "a new hint costs a dollar, but asking again is free, and so is having three stars" {
  set_time_limit(120s)
  tab = open_tab("/")
  place(tab, the_weak_four)
  expect tab.texts(css(".charge dt"))
    == ["Packing fee", "4 wedges at $3", "0 hints at $1", "Tip", "You keep"]
  expect charges(tab) == "$20 −$12 $0 $0 $8"
  for _ in 0..2 { tab.press("h") }

  expect hints(tab) == "1 hint at $1" and charges(tab) == "$20 −$12 −$1 $0 $7"
  tab.click("Do it")
  expect charges(tab) == "$20 −$12 −$1 $4 $11"
  tab.press("h")
  expect tab.is_visible("This box already earns three stars.") and hints(tab) == "1 hint at $1"
  expect earned(tab) == "Earned $0"
  ship(tab)
  expect tab.has_text(css(".advice"), "You made $11.")
  expect earned(tab) == "Earned $11" and tab.is_enabled("Order 1, Duchess, 3 stars")
}

test "four hints from an empty box cost four dollars and no stars, and the next cat has none" {
  set_time_limit(120s)
  tab = open_tab("/")
  tab.press("h")
  expect hints(tab) == "1 hint at $1" and charges(tab) == "$20 $0 −$1 $0 —"
  for key in ["d", "h", "d", "h", "d", "h", "d"] { tab.press(key) }

  expect charges(tab) == "$20 −$12 −$4 $4 $8"
  ship(tab)
  expect earned(tab) == "Earned $8" and tab.is_enabled("Order 1, Duchess, 3 stars")
  choose(tab, 2)
  expect tab.is_visible("Order 2, to Santa Fe") and hints(tab) == "0 hints at $1"
}

test "Undo, emptying the box and reloading give no hint back" {
  set_time_limit(120s)
  tab = open_tab("/")
  place(tab, the_weak_four)
  tab.press("h")
  for button in ["Do it", "Undo", "Put every wedge back", "Undo"] {
    tab.click(button)
    expect hints(tab) == "1 hint at $1"
  }

  tab.reload()
  expect tally(tab) == "4 + 2" and player.shown_grip(tab) == 5 and not tab.is_visible("Do it")
  expect hints(tab) == "1 hint at $1" and charges(tab) == "$20 −$12 −$1 $0 $7"
  tab.press("h")
  expect hints(tab) == "2 hints at $1" and charges(tab) == "$20 −$12 −$2 $0 $6"
  tab.click("Do it")
  expect charges(tab) == "$20 −$12 −$2 $4 $10"
}

test "a hint that's taken while repacking is paid for, and stays on her bill" {
  set_time_limit(120s)
  tab = open_tab("/")
  place(tab, the_weak_four)
  ship(tab)
  expect earned(tab) == "Earned $8" and tab.is_enabled("Order 1, Duchess, 2 stars")
  tab.press_in("Repack her", "enter")
  tab.press_in(css("#wedge-0"), "h")
  expect earned(tab) == "Earned $8"
  tab.click("Do it")
  ship(tab)
  expect earned(tab) == "Earned $11" and tab.is_enabled("Order 1, Duchess, 3 stars")
  choose(tab, 2)
  choose(tab, 1)
  expect hints(tab) == "1 hint at $1" and charges(tab) == "$20 −$12 −$1 $4 $11"
}

// Undo and Redo leave the box as it was, but the hint has gone.
fn waste_hints(tab: BrowserTab, count: Int) {
  for _ in 0..count {
    tab.press_in(css("#wedge-0"), "h")
    for button in ["Undo", "Redo"] { tab.click(button) }
  }
}

test "hints take no more than the bill leaves, and take the rest once there's more" {
  set_time_limit(120s)
  tab = open_tab("/")
  place(tab, the_weak_four)
  click_at(tab, -168, 130)
  click_at(tab, -22, -180)
  expect charges(tab) == "$20 −$18 $0 $0 $2"
  waste_hints(tab, 3)
  expect hints(tab) == "3 hints at $1" and charges(tab) == "$20 −$18 −$2 $0 $0"
  ship(tab)
  expect earned(tab) == "Earned $0" and tab.is_enabled("Order 1, Duchess, 1 star")
  expect tab.has_text(css(".advice"), "You made $0.")
    and tab.is_enabled("Order 2, Biscuit, 0 stars")
  tab.press_in("Repack her", "enter")
  for slot in [4, 5] { tab.press_in(css("#wedge-{slot}"), "backspace") }

  expect charges(tab) == "$20 −$12 −$3 $0 $5"
}

test "a new star goes on the shelf even if hints made it pay less, and the money stays" {
  set_time_limit(120s)
  tab = open_tab("/")
  place(tab, the_weak_four)
  ship(tab)
  tab.press_in("Repack her", "enter")
  waste_hints(tab, 4)
  for key in ["h", "d"] { tab.press_in(css("#wedge-0"), key) }

  ship(tab)
  expect tab.has_text(css(".advice"), "You made $7.")
  tab.reload()
  expect earned(tab) == "Earned $8" and tab.is_enabled("Order 1, Duchess, 3 stars")
}

test "hints from two tabs all count" {
  set_time_limit(120s)
  first = open_tab("/")
  place(first, the_weak_four)
  second = open_tab("/")
  expect tally(second) == "4 + 2"
  for tab in [first, second] { tab.press("h") }

  third = open_tab("/")
  for tab in [first, second, third] {
    expect hints(tab) == "2 hints at $1" and charges(tab) == "$20 −$12 −$2 $0 $6"
  }
}

// Opens the page on Duchess, with the weak four already in her box.
fn open_weak_four() -> BrowserTab {
  (tab, cat) = (open_blank_tab(), Cat(:sitting))
  spots = the_weak_four.map(((x, y)) => cat.nearest_spot(Vector { x, y }))
  tab.store(:local, "box/1", player.box_of(spots.map(spot => (spot, 0))))
  tab.visit("/")
  tab
}

test "a sealed box keeps the bill that was paid, until she's repacked" {
  set_time_limit(120s)
  (first, second) = (open_weak_four(), open_tab("/"))
  second.press("h")
  ship(first)
  for key in ["d", "ctrl+z", "h"] { second.press(key) }

  expect hints(second) == "2 hints at $1"
  expect charges(first) == "$20 −$12 −$1 $0 $7" and first.has_text(css(".advice"), "You made $7.")
  expect earned(first) == "Earned $7"
  first.press_in("Repack her", "enter")
  expect charges(first) == "$20 −$12 −$2 $0 $6" and earned(first) == "Earned $7"
}

test "shipping pays for hints that this tab hadn't heard of" {
  tab = open_weak_four()
  tab.store(:local, "hints/1/other", "3", is_heard: false)
  expect hints(tab) == "0 hints at $1"
  ship(tab)
  expect tab.has_text(css(".advice"), "You made $5.") and earned(tab) == "Earned $5"
}

// The page saved this, before hints had a price, once Duchess and Biscuit had shipped.
const saved_before_prices: List<(Text, Text)> = [
  (
    "box/1",
    `{"slots":[{"spot":427,"tilt":0},{"spot":397,"tilt":0},`
      + `{"spot":531,"tilt":0},{"spot":153,"tilt":0},null,null]}`,
  ),
  (
    "box/2",
    `{"slots":[{"spot":44,"tilt":0},{"spot":190,"tilt":15},`
      + `{"spot":319,"tilt":10},{"spot":126,"tilt":-27},null,null]}`,
  ),
  ("ledger", `{"best":[[1,{"wedges":4,"is_firm":false}],[2,{"wedges":4,"is_firm":true}]]}`),
]

test "what was saved before hints had a price opens as it did, with none charged" {
  tab = open_blank_tab()
  for (key, text) in saved_before_prices { tab.store(:local, key, text) }

  tab.visit("/")
  expect tab.is_enabled("Order 1, Duchess, 2 stars") and tab.is_enabled("Order 2, Biscuit, 3 stars")
  expect earned(tab) == "Earned $20"
  choose(tab, 1)
  expect tally(tab) == "4 + 2" and player.is_wedge_at(tab, 0, -51, 210)
  expect hints(tab) == "0 hints at $1" and charges(tab) == "$20 −$12 $0 $0 $8"
}

test "a count that can't be read is zero, and spoils neither the box nor another count" {
  set_time_limit(120s)
  tab = open_weak_four()
  tab.store(:local, "hints/1/sound", "2")
  tab.store(:local, "hints/10/sound", "7")
  for i, text in ["", "smashed", "-1", "1.5", "null", "9223372036854775807", "9".repeat(30)] {
    tab.store(:local, "hints/1/spoiled-{i}", text)
  }

  tab.reload()
  expect tally(tab) == "4 + 2" and hints(tab) == "2 hints at $1"
  tab.press("h")
  tab.reload()
  expect hints(tab) == "3 hints at $1"
}

test "with the storage full, hints are given and charged, and are saved with a later one" {
  set_time_limit(120s)
  tab = player.open_at_order(2)
  tab.set_storage_full(true)
  for key in ["h", "d", "h"] { tab.press(key) }

  expect tally(tab) == "1 + 5" and tab.is_visible("Do it") and hints(tab) == "2 hints at $1"
  choose(tab, 1)
  expect hints(tab) == "0 hints at $1"
  choose(tab, 2)
  expect hints(tab) == "2 hints at $1"
  tab.set_storage_full(false)
  tab.press("h")
  expect hints(tab) == "3 hints at $1"
  tab.reload()
  expect hints(tab) == "3 hints at $1"
}

test "a hint that's asked for as the box slides away is charged to neither order" {
  tab = player.open_at_order(2)
  tab.click("Order 1, Duchess, 2 stars")
  tab.press("h")
  wait(500ms)
  expect tab.is_visible("Order 1, to Portland") and hints(tab) == "0 hints at $1"
  choose(tab, 2)
  expect hints(tab) == "0 hints at $1"
}

test "whatever two tabs do, each hint that appears is counted once, on its own order" {
  set_time_limit(120s)
  tabs = [player.open_at_order(2), open_tab("/")]
  for tab in tabs { tab.set_frame_rate(4) }

  var rng = random.new(1), on_bench = [2, 2], given = [0, 0, 0]
  for _ in 0..40 {
    who = rng.below(2)
    tab = tabs[who]
    match rng.below(8) {
      0 => {
        tab.reload()
        on_bench[who] = 2
      }
      1 | 2 => {
        on_bench[who] = 3 - on_bench[who]
        choose(tab, on_bench[who])
      }
      3 => tab.press("d")
      4 => tab.press("ctrl+z")
      else => {
        was_showing = tab.is_visible("Do it")
        tab.press("h")
        if tab.is_visible("Do it") and not was_showing { given[on_bench[who]] += 1 }
      }
    }

    for i in 0..2 {
      expect hints(tabs[i]) == "{given[on_bench[i]].with_noun("hint", "hints")} at $1"
    }
  }

  expect given[1] > 1 and given[2] > 1
}

test "a hint that's asked for as the box slides away costs nothing, until she's called back" {
  set_time_limit(120s)
  tab = open_tab("/")
  place(tab, the_weak_four)
  ship(tab)
  tab.click("Repack her")
  tab.click("Order 2, Biscuit, 0 stars")
  wait(100ms)
  if each(true, false) { tab.press("h") } else { tab.click("Show a hint for $1") }
  wait(500ms)
  expect tab.is_visible("Order 2, to Santa Fe") and not tab.is_visible("Do it")
  expect hints(tab) == "0 hints at $1"
  choose(tab, 1)
  expect hints(tab) == "0 hints at $1" and charges(tab) == "$20 −$12 $0 $0 $8"

  tab.click("Order 2, Biscuit, 0 stars")
  wait(100ms)
  tab.click("Order 1, Duchess, 2 stars")
  wait(1s)
  tab.press("h")
  expect tab.is_visible("Do it") and hints(tab) == "1 hint at $1"
  expect charges(tab) == "$20 −$12 −$1 $0 $7"
}

test "however quickly cats are chosen, a hint is charged just when it stays to be read" {
  set_time_limit(120s)
  tab = player.open_at_order(2)
  tab.set_frame_rate(4)
  var rng = random.new(1), counts = [0, 0], on_bench = 2, times_refused = 0
  for _ in 0..14 {
    for _ in 0..rng.between(1, 2) {
      on_bench = rng.between(1, 2)
      tab.click(css(".niche:nth-child({on_bench})"))
      wait(130ms * rng.below(5))
    }

    if rng.below(2) == 0 { tab.press("h") } else { tab.click("Show a hint for $1") }
    wait(500ms)
    if tab.is_visible("Do it") {
      counts[on_bench - 1] += 1
      for key in ["n", "backspace"] { tab.press(key) }
    } else {
      times_refused += 1
    }

    expect hints(tab) == "{counts[on_bench - 1].with_noun("hint", "hints")} at $1"
  }

  expect times_refused >= 3 and counts.sum() >= 3
}

test "asking as the box slides away leaves a refusal showing, and asking afterward clears it" {
  set_time_limit(120s)
  tab = player.open_at_order(2)
  choose(tab, 1)
  click_at(tab, -95, -215)
  tab.click("Order 2, Biscuit, 0 stars")
  tab.press("h")
  choose(tab, 1)
  expect tab.is_visible("Not on her ear! It would snap.") and hints(tab) == "0 hints at $1"
  tab.press("h")
  expect tab.texts(css(".notice p")) == [] and tab.is_visible("Do it")
  expect hints(tab) == "1 hint at $1"
}

// Duchess shipped for $8 and two stars, and then for $7 and three.
const saved_with_prices: List<(Text, Text)> = [
  (
    "ledger",
    `{"best":[[1,{"wedges":4,"is_firm":true,"hints":5}]],`
      + `"best_paid":[[1,{"wedges":4,"is_firm":false,"hints":0}]]}`,
  ),
  (
    "box/1",
    `{"slots":[{"spot":427,"tilt":-30},{"spot":397,"tilt":0},`
      + `{"spot":531,"tilt":0},{"spot":153,"tilt":0},null,null]}`,
  ),
  ("hints/1/earlier", "5"),
]

test "a save whose best money and best stars came from two shipments opens with both" {
  tab = open_blank_tab()
  for (key, text) in saved_with_prices { tab.store(:local, key, text) }

  tab.visit("/")
  expect tab.is_visible("Order 2, to Santa Fe") and earned(tab) == "Earned $8"
  expect tab.is_enabled("Order 1, Duchess, 3 stars")
  choose(tab, 1)
  expect tally(tab) == "4 + 2" and player.shown_grip(tab) == 16
  expect hints(tab) == "5 hints at $1" and charges(tab) == "$20 −$12 −$5 $4 $7"
}

import random
import test_tabs { BrowserTab, becomes_true, css, open_tab, role, wait }
import ./cat { Cat }
import ./foam { Stance }
import ./player {
  box_of, charges, choose, click_at, drawn, earned, open_at_order, place, selected, ship,
  shown_grip, stances, take_next_cat, tally, the_four,
}
import ./vector { Vector }

with test_tabs

test "a half-packed box comes back after a reload, with each wedge's place and tilt" {
  tab = open_tab("/")
  place(tab, the_four[..3])
  square = drawn(tab, "#wedge-2").angle
  tab.click("Turn the wedge clockwise")
  left = stances(tab)
  tab.reload()
  expect stances(tab) == left and left[2].angle == square + 5.0
  expect tally(tab) == "3 + 3" and tab.is_visible("She's loose!")
  at_rest = drawn(tab, "#cat")
  expect becomes_true(1s, () => drawn(tab, "#cat") != at_rest)
  expect tab.is_disabled("Undo") and earned(tab) == "Earned $0"
}

test "a box that holds her earns nothing by being kept, and can be shipped after a reload" {
  tab = open_tab("/")
  place(tab, the_four)
  tab.reload()
  expect tab.is_visible("Order 1, to Portland") and tab.count(css(".label")) == 0
  expect tab.is_visible("She's held.") and shown_grip(tab) == 15
  expect charges(tab) == "$20 −$12 $0 $4 $12"
  expect earned(tab) == "Earned $0" and tab.is_disabled("Order 2, Biscuit, 0 stars")
  ship(tab)
  expect earned(tab) == "Earned $12" and tab.is_enabled("Order 1, Duchess, 3 stars")
}

test "each order has its own box, and a shipped one can be reopened for another star" {
  set_time_limit(120s)
  tab = open_tab("/")
  place(tab, the_four)
  click_at(tab, -168, 130)
  duchess = stances(tab)
  ship(tab)
  expect earned(tab) == "Earned $9" and tab.is_enabled("Order 1, Duchess, 2 stars")
  take_next_cat(tab)
  for _ in 0..2 { tab.click("Add a wedge") }

  biscuit = stances(tab)
  tab.reload()
  expect tab.is_visible("Order 2, to Santa Fe") and tally(tab) == "2 + 4"
  choose(tab, 1)
  expect tally(tab) == "5 + 1" and stances(tab) == duchess
  expect tab.count(css(".label")) == 0 and tab.is_disabled("Undo")
  player.drag(tab, (-200, 128), (-290, -250))
  ship(tab)
  expect earned(tab) == "Earned $12" and tab.is_enabled("Order 1, Duchess, 3 stars")
  take_next_cat(tab)
  expect tab.is_visible("Order 2, to Santa Fe") and stances(tab) == biscuit
  expect selected(tab) is none
}

test "emptying a shipped box is kept, and so is undoing that, at no cost in money or stars" {
  set_time_limit(120s)
  tab = open_tab("/")
  place(tab, the_four)
  ship(tab)
  tab.press_in("Repack her", "enter")
  tab.click("Put every wedge back")
  (presses, counts) = each((0, "0 + 6"), (1, "4 + 2"), (2, "0 + 6"))
  for button in ["Undo", "Redo"][..presses] { tab.click(button) }

  tab.reload()
  choose(tab, 1)
  expect tab.is_visible("Order 1, to Portland") and tally(tab) == counts
  expect earned(tab) == "Earned $12" and tab.is_enabled("Order 1, Duchess, 3 stars")
}

test "a wedge that's still in hand is kept where it was before the drag" {
  tab = open_tab("/")
  place(tab, the_four)
  left = stances(tab)
  player.carry(tab, (-100, 250), (-290, -250))
  expect tally(tab) == "3 + 3"
  tab.reload()
  expect tally(tab) == "4 + 2" and stances(tab) == left and shown_grip(tab) == 15
}

test "an antique opens with her wedges, but no selection, hints or history" {
  tab = open_at_order(7)
  for slot in 0..3 { _ = player.drag_onto_hint(tab, slot) }

  tab.click("Undo")
  tab.press_in(css("#wedge-0"), "backspace")
  tab.press_in(css("#wedge-1"), "backspace")
  tab.click("Undo")
  tab.press("h")
  expect tab.count(css(".wedge.selected")) == 1 and tab.count(css(".hint")) == 1
  expect tab.is_enabled(role(:button, "Undo")) and tab.is_enabled("Redo")
  left = stances(tab)

  // Duchess has the same pose.
  tab.click("Earlier orders")
  choose(tab, 1)
  expect tally(tab) == "0 + 6"
  tab.click("Later orders")
  choose(tab, 7)
  expect tally(tab) == "1 + 4" and stances(tab) == left
  expect tab.count(css(".wedge.selected, .hint")) == 0
  expect tab.is_disabled("Undo") and tab.is_disabled("Redo")
}

test "a move that's made as the box slides away is kept with that box" {
  tab = open_at_order(2)
  tab.click("Order 1, Duchess, 2 stars")
  tab.press("n")
  wait(500ms)
  expect tab.is_visible("Order 1, to Portland") and tally(tab) == "0 + 6"
  choose(tab, 2)
  expect tally(tab) == "1 + 5"
}

// Otherwise she'd pass through them on her way in.
test "the wedges slide in with their box, and one that had the focus isn't selected in the next" {
  tab = open_at_order(2)
  tab.press("n")
  choose(tab, 1)
  tab.press("n")
  tab.click("Order 2, Biscuit, 0 stars")
  tab.focus(css("#wedge-0"))
  wait(500ms)
  expect tab.count(css(".parcel .wedge")) == 6 and selected(tab) is none
  tab.press("n")
  expect tab.is_visible("Order 2, to Santa Fe") and tally(tab) == "2 + 4"
}

test "two tabs that pack different orders keep both boxes" {
  set_time_limit(120s)
  first = open_at_order(2)
  second = open_tab("/")
  first.click("Add a wedge")
  wait(500ms)
  expect second.is_visible("Order 2, to Santa Fe") and tally(second) == "0 + 6"
  choose(second, 1)
  expect tally(second) == "0 + 6"
  for _ in 0..2 { second.click("Add a wedge") }

  third = open_tab("/")
  expect third.is_visible("Order 2, to Santa Fe") and tally(third) == "1 + 5"
  choose(third, 1)
  expect tally(third) == "2 + 4"
}

test "on one order, the last move is kept, and nothing else that a tab does counts as one" {
  set_time_limit(120s)
  (first, second) = (open_at_order(2), open_tab("/"))
  for tab in [first, second] { choose(tab, 1) }

  place(first, the_four)
  second.click("Add a wedge")
  click_at(first, -100, 250)
  player.drag(first, (-100, 250), (-95, -215))
  first.press("h")
  choose(first, 1)
  expect tally(first) == "4 + 2" and first.is_enabled("Undo")
  ship(first)
  first.press_in("Repack her", "enter")
  choose(first, 2)
  choose(first, 1)
  expect tally(first) == "1 + 5" and earned(first) == "Earned $12"
  expect first.stored_keys(:local) == ["box/1", "ledger"]
}

const saved_sample = `{"slots":[{"spot":443,"tilt":0},null,null,{"spot":153,"tilt":5},null,null]}`

// Spots are saved by number, so renumbering her outline would move the wedges in players' boxes.
test "a box that was saved by this version opens with its wedges in the same places" {
  tab = open_tab("/")
  tab.store(:local, "box/1", saved_sample)
  tab.reload()
  expect tally(tab) == "2 + 4" and player.is_wedge_at(tab, 0, -100, 210)
  expect drawn(tab, "#wedge-3") == Stance { tip: Vector { x: 65.0, y: 1.0 }, angle: 152.0 }
}

test "a saved box that's cut short or garbled anywhere opens empty" {
  order = Order(1)
  for at in 0..saved_sample.size {
    expect from_text(order, saved_sample[..at]).left() == 6
    expect from_text(order, saved_sample[..at] + `"` + saved_sample[at..]).left() == 6
  }
}

test "an antique's box is refused for a wedge on a crack, where the uncracked cat would take it" {
  order = Order(7)
  mint = Order { ..order, cat: Cat(order.cat.pose, angle: order.cat.angle) }
  var fitted = 0
  for i, spot in order.cat.spots {
    if spot.part != :crack { continue }
    expect from_text(order, box_of([(i, 0)])).left() == 5
    fitted += from_text(mint, box_of([(i, 0)])).placed().size
  }

  expect fitted > 0
}

test "a spoiled box opens empty, costs nothing, and can be packed as usual" {
  set_time_limit(120s)
  cat = Order(1).cat
  var roomy = Parcel(cat, 7)
  for slot in 0..7 {
    wedge = roomy.next_opening(slot, Wedge { spot: 0 }, 1) else panic("it's full")
    expect roomy.put(slot, wedge) is none
  }

  seven = roomy.placed().map(wedge => (wedge.spot, 0))
  under = cat.nearest_spot(Vector { x: 40.0, y: 215.0 })
  ear = cat.nearest_spot(Vector { x: -95.0, y: -215.0 })
  bad_wedges = [(ear, 0), seven[0], (under, 31), (Int(cat.spots.size), 0), (-1, 0)]
  spoiled: List<Text> = ["smashed", box_of(seven)]

  tab = open_tab("/")
  place(tab, the_four)
  ship(tab)
  for text in spoiled + bad_wedges.map(bad => box_of([seven[0], bad])) {
    reopen_duchess_from(tab, text)
    expect tally(tab) == "0 + 6" and tab.stored(:local, "box/1") == text
    expect earned(tab) == "Earned $12" and tab.is_enabled("Order 1, Duchess, 3 stars")
    tab.click("Add a wedge")
    tab.reload()
    choose(tab, 1)
    expect tally(tab) == "1 + 5"
  }

  // Without their faults, those boxes do open.
  reopen_duchess_from(tab, box_of(seven[..6]))
  expect tally(tab) == "6 + 0"
  reopen_duchess_from(tab, box_of([seven[0], (under, 30)]))
  expect tally(tab) == "2 + 4"
}

fn reopen_duchess_from(tab: BrowserTab, text: Str) {
  tab.store(:local, "box/1", text)
  tab.reload()
  choose(tab, 1)
  expect tab.is_visible("Order 1, to Portland")
}

test "with the storage full, she's packed, shipped and repacked as usual" {
  (tab, roomy) = (open_tab("/"), open_tab("/", browser: "roomy"))
  tab.set_storage_full(true)
  for each_tab in [tab, roomy] { place(each_tab, the_four) }

  expect tab.screen() == roomy.screen()
  ship(tab)
  expect tab.is_visible("You made $12. She won't feel a thing.")
  expect tab.count(css(".label .earned")) == 3
  tab.press_in("Repack her", "enter")
  expect tally(tab) == "4 + 2"
}

test "whatever two tabs do, an order opens as the last move in either one left it" {
  set_time_limit(240s)
  tabs = [open_at_order(3), open_tab("/")]
  keys = ["n", "right", "shift+left", "down", "backspace", "ctrl+z", "ctrl+shift+z"]
  for tab in tabs { tab.set_frame_rate(4) }

  var latest = Map<Int, List<Stance>>(), on_bench = [3, 3]
  for number in 1..=3 {
    choose(tabs[0], number)
    latest[number] = stances(tabs[0])
  }

  var rng = random.new(1), moves = 0
  for _ in 0..12 {
    who = rng.below(2)
    tab = tabs[who]
    number = rng.between(1, 3)
    if number == on_bench[who] { tab.reload() } else { choose(tab, number) }
    on_bench[who] = if number == on_bench[who] { 3 } else { number }
    expect stances(tab) == latest[on_bench[who]]

    // The other keys need a selected wedge, so add one.
    if tab.is_disabled("Add a wedge") { tab.click("Put every wedge back") }
    tab.press("n")
    for _ in 0..4 { tab.press(keys[rng.below(keys.size)]) }

    if stances(tab) != latest[on_bench[who]] { moves += 1 }
    latest[on_bench[who]] = stances(tab)
  }

  expect moves > 6 and earned(tabs[0]) == "Earned $16"
}

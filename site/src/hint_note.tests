import test_tabs { BrowserTab, css, open_tab, wait }
import ./player {
  charges, choose, click_at, drawn, earned, place, ship, shown_grip, shows_weak_way, tally,
  the_four, the_four_by_her_head, the_weak_four,
}
import ./vector { Vector }

with test_tabs

fn words(tab: BrowserTab) -> Text { tab.texts(css("#hint-note [role=status]")).join("") }

fn marked(tab: BrowserTab) -> Text? { tab.attribute(css(".wedge.marked"), "id") }

fn offers_no_move(tab: BrowserTab) -> Bool {
  tab.count(css(".hint, .mark")) == 0 and not tab.is_visible("Do it")
}

test "a hint turns one wedge of the weak four, and doing it is one ordinary move" {
  set_time_limit(120s)
  tab = open_tab("/")
  place(tab, the_weak_four)
  for _ in 0..2 { tab.click("Show a hint for $1") }

  dashed = drawn(tab, ".hint")
  turn = vector.rounded(drawn(tab, "#wedge-0").angle - dashed.angle)
  expect dashed.tip == Vector { x: -51.0, y: 210.0 } and 20 <= turn <= 30
  expect words(tab)
    == "Turn the marked wedge at the bottom by {turn}° counterclockwise. She'd have a grip of 16."
  expect marked(tab) == "wedge-0" and shown_grip(tab) == 5
  tab.click("Do it")
  expect tally(tab) == "4 + 2" and shown_grip(tab) == 16 and drawn(tab, "#wedge-0") == dashed
  expect words(tab) == "" and offers_no_move(tab) and not shows_weak_way(tab)
  tab.press("h")
  expect words(tab) == "This box already earns three stars." and offers_no_move(tab)
  tab.click("Undo")
  expect shown_grip(tab) == 5 and words(tab) == ""
  tab.click("Redo")
  tab.reload()
  expect shown_grip(tab) == 16
}

test "only the marked wedge snaps to the dashed one, and an abandoned drag leaves the hint" {
  set_time_limit(120s)
  tab = open_tab("/")
  place(tab, the_four_by_her_head)
  tab.press("h")
  dashed = drawn(tab, ".hint")
  expect dashed.tip == Vector { x: 56.0, y: -12.0 } and marked(tab) == "wedge-3"
  expect words(tab)
    == "Move the marked wedge at the top to the dashed one at the right, "
      + "tilted 30° counterclockwise. She'd have a grip of 15."
  player.carry(tab, (-200, 110), (56, -12))
  expect player.is_wedge_at(tab, 2, 56, -12) and drawn(tab, "#wedge-2").angle == dashed.angle + 30.0
  tab.press("escape")
  tab.pointer_up()
  expect drawn(tab, ".hint") == dashed and shown_grip(tab) == 5
  player.drag(tab, (-22, -212), (56, -12))
  expect drawn(tab, "#wedge-3") == dashed and offers_no_move(tab)
  ship(tab)
  expect tab.has_text(css(".advice"), "You made $11.") and tab.count(css(".label .earned")) == 3
}

test "a hint adds the fourth wedge, by keys alone" {
  tab = open_tab("/")
  place(tab, the_four[..3])
  expect tab.is_visible("She's loose!") and not shows_weak_way(tab)
  tab.press("d")
  expect tally(tab) == "3 + 3" and charges(tab) == "$20 −$9 $0 $0 —"
  tab.press("h")
  expect drawn(tab, ".hint").tip.distance_to(Vector { x: 37.0, y: -39.0 }) <= 5.0
  expect words(tab).starts_with("Add a wedge at the upper right, tilted ")
    and words(tab).ends_with("a grip of 19.")
  tab.press("d")
  expect tally(tab) == "4 + 2" and shown_grip(tab) == 19
  expect charges(tab) == "$20 −$12 −$1 $4 $11"
}

test "a hint puts back a fifth wedge, and outlasts a click and a refused drop, but not Undo" {
  set_time_limit(120s)
  tab = open_tab("/")
  place(tab, the_four)
  click_at(tab, -168, 130)
  expect shown_grip(tab) == 15 and not shows_weak_way(tab)
  tab.press("h")
  click_at(tab, -100, 250)
  player.drag(tab, (-100, 250), (-95, -215))
  expect tab.is_visible("Not on her ear! It would snap.")
  expect words(tab) == "Put back the marked wedge at the lower left. She'd have a grip of 15."
  expect marked(tab) == "wedge-4" and tab.count(css(".hint")) == 0 and tab.is_visible("Do it")
  tab.click("Undo")
  expect words(tab) == "" and offers_no_move(tab)
}

test "arrows make way for the dashed wedge, whether she's held or loose" {
  tab = open_tab("/")
  place(tab, the_four_by_her_head)
  is_loose = each(false, true)
  if is_loose {
    tab.click("Undo")
    tab.click(css(".jolt:nth-child(2)"))
  }

  arrows = css(if is_loose { ".arrow" } else { ".weak-arrow" })
  before = tab.count(arrows)
  tab.press("h")
  expect 0 < tab.count(arrows) < before
}

// Presses "Do it" until there's no move, holds each hint to its word, and counts the moves.
fn do_every_hint(tab: BrowserTab) -> Int {
  for made in 0..=6 {
    tab.press("h")
    if offers_no_move(tab) { return made }
    said = words(tab)
    tab.click("Do it")
    expect said.ends_with(
      if tab.is_visible("She's loose!") { "loose for now." } else { "a grip of {shown_grip(tab)}." }
    )
  }

  panic("six moves weren't enough")
}

test "hints mend a box with an empty tray that no single move improves" {
  set_time_limit(120s)
  tab = player.open_at_order(5)
  tab.store(:local, "box/5", player.box_of([(573, 0), (175, -29), (468, 0), (356, 19)]))
  tab.reload()
  expect tally(tab) == "4 + 0" and shown_grip(tab) == 18
  expect do_every_hint(tab) == 2
  expect tally(tab) == "4 + 0" and shown_grip(tab) >= 30
}

test "hints lead to three stars from an empty box, and from a full one" {
  set_time_limit(120s)
  tab = open_tab("/")
  expect do_every_hint(tab) == 4 and tab.count(css(".met")) == 3
  tab.click("Put every wedge back")
  place(tab, the_weak_four)
  click_at(tab, -168, 130)
  click_at(tab, -22, -180)
  expect tally(tab) == "6 + 0"
  expect do_every_hint(tab) <= 3 and tab.count(css(".met")) == 3
}

test "a hint is for this tab's box and saves no wedge, but doing it is saved" {
  set_time_limit(120s)
  first = open_tab("/")
  place(first, the_weak_four)
  second = open_tab("/")
  expect tally(second) == "4 + 2"
  second.click("Put every wedge back")
  first.press("h")
  expect marked(first) == "wedge-0" and words(first).ends_with("a grip of 16.")
  third = open_tab("/")
  expect tally(third) == "0 + 6"
  first.click("Do it")
  fourth = open_tab("/")
  expect tally(fourth) == "4 + 2" and shown_grip(fourth) == 16
  for tab in [first, second, third, fourth] { expect earned(tab) == "Earned $0" }
}

test "a hint that's asked for or done during a drag is for the box as it was before" {
  tab = open_tab("/")
  place(tab, the_weak_four)
  for key in ["h", "d"] {
    player.carry(tab, (40, 250), (-290, -250))
    expect tally(tab) == "3 + 3"
    tab.press(key)
    tab.pointer_up()
  }

  expect tally(tab) == "4 + 2" and shown_grip(tab) == 16
}

test "a hint goes when she's shipped or another order opens, but not when shipping is refused" {
  set_time_limit(120s)
  tab = player.open_at_order(2)
  tab.press("h")
  tab.click("Ship her")
  expect tab.is_visible("Do it")
  expect tab.is_enabled("Order 1, Duchess, 2 stars")
  choose(tab, 1)
  expect words(tab) == "" and offers_no_move(tab)
  place(tab, the_weak_four)
  tab.press("h")
  tab.click("Ship her")
  tab.press("h")
  expect words(tab) == "" and offers_no_move(tab)
  tab.press_in("Repack her", "enter")
  expect offers_no_move(tab)
}

test "on any phone, the words, the button and both wedges are on the screen at once" {
  set_time_limit(120s)
  tab = open_tab("/")
  place(tab, the_four_by_her_head)
  for (width, height) in [
    (320, 480), (360, 640), (412, 915), (568, 320), (640, 360), (844, 390), (932, 430),
  ] {
    tab.resize(width, height)
    tab.reload()
    wait(500ms)
    tab.click("Show a hint for $1")
    expect not tab.overflows_horizontally(css("html"))
      and not tab.overflows_horizontally(css("#hint-note"))
    for part in ["#hint-note p", "#hint-note button", ".marked .foam", ".hint"] {
      box = tab.bounding_box(css(part))
      expect box.x >= 0.0 and box.x + box.width <= F64(width)
      expect box.y >= 0.0 and box.y + box.height <= F64(height)
    }

    (note, board) = (tab.bounding_box(css("#hint-note")), tab.bounding_box(player.board))
    expect note.y >= board.y + board.height or note.x >= board.x + board.width
  }
}

// A search for slow boxes ended at this one. `stet profile` on this test times its hint.
test "the slowest box that's known gets its hints too" {
  set_time_limit(120s)
  tab = player.open_at_order(6)
  tab.store(:local, "box/6", player.box_of([(154, 25), (127, 30), (183, 8), (173, 8)]))
  tab.reload()
  expect tally(tab) == "4 + 0"
  expect do_every_hint(tab) <= 4 and tab.count(css(".met")) == 3
}

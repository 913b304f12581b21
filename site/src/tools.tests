import random
import test_tabs { BrowserTab, css, open_tab, wait }
import ./foam { Stance }
import ./player { carry, click_at, drawn, is_wedge_at, place, take_next_cat, tally, the_four }
import ./vector

with test_tabs

test "the keys move, turn and remove the wedge that has the focus" {
  tab = open_tab("/")
  click_at(tab, 30, 215)
  click_at(tab, -125, 0)
  tab.press_in(css("#wedge-0"), "right")
  expect is_wedge_at(tab, 0, 21, 210)
  for key in ["left", "left", "down", "down", "up"] { tab.press(key) }

  expect is_wedge_at(tab, 0, 39, 210) and drawn(tab, "#wedge-0").angle == -85.0
  tab.press(each("delete", "backspace"))
  expect is_wedge_at(tab, 0, -160, 366) and tally(tab) == "1 + 5"
}

test "a wedge that's moved by the keys hops over her ear" {
  tab = open_tab("/")
  tab.press("n")
  expect drawn(tab, "#wedge-0").tip.y < -170.0
  for _ in 0..8 { tab.click("Move clockwise around her") }

  tip = drawn(tab, "#wedge-0").tip
  expect tip.x > 0.0 and tip.y > -150.0
}

test "wedges are added until the tray is empty, and clearing them can be undone and redone" {
  tab = open_tab("/")
  expect tab.is_disabled("Undo") and tab.is_disabled("Put the wedge back")
  for placed in 1..=6 {
    tab.click("Add a wedge")
    expect tally(tab) == "{placed} + {6 - placed}"
  }

  expect tab.is_disabled("Add a wedge")
  tab.click("Put every wedge back")
  expect tally(tab) == "0 + 6"
  tab.press("ctrl+z")
  tab.click("Undo")
  expect tally(tab) == "5 + 1"
  tab.click("Redo")
  expect tally(tab) == "6 + 0"
}

test "a key that's pressed in the middle of a drag abandons it" {
  (key, after) = each(("escape", "1 + 5"), ("ctrl+z", "0 + 6"), ("delete", "1 + 5"))
  tab = open_tab("/")
  click_at(tab, 30, 215)
  carry(tab, (-96, 405), (-125, 0))
  expect tally(tab) == "2 + 4"
  tab.press(key)
  tab.pointer_up()
  expect tally(tab) == after
}

test "Undo can't reach into a sealed box, or bring back the last cat" {
  tab = open_tab("/")
  place(tab, the_four)
  tab.click("Ship her")
  tab.press("ctrl+z")
  click_at(tab, -30, 215)
  expect tally(tab) == "4 + 2"
  take_next_cat(tab)
  expect tab.is_disabled("Undo") and tab.is_enabled("Add a wedge")
}

test "following the hints earns three stars" {
  set_time_limit(120s)
  (number, dealt) = each((2, 6), (4, 5), (6, 4), (9, 5))
  tab = player.open_at_order(number)
  for slot in 0..4 { _ = player.drag_onto_hint(tab, slot) }

  tab.click("Show a hint for $1")
  expect tally(tab) == "4 + {dealt - 4}" and tab.is_visible("This box already earns three stars.")
  tab.click("Ship her")
  expect tab.count(css(".label .earned")) == 3
  take_next_cat(tab)
  expect tab.count(css(".hint")) == 0
}

test "a click on a wedge, or a drop that's refused, isn't a step to undo" {
  tab = open_tab("/")
  click_at(tab, 30, 215)
  click_at(tab, 30, 250)
  player.drag(tab, (30, 250), (200, 150))
  tab.click("Undo")
  expect tally(tab) == "0 + 6" and tab.is_disabled("Undo")
}

// Presses each key for as long as that brings the first wedge closer to where it's wanted.
fn close_in(tab: BrowserTab, keys: [Str], gap: fn(Stance) -> F64) {
  for key in keys {
    loop {
      before = drawn(tab, "#wedge-0")
      if gap(before) == 0.0 { return }
      tab.press(key)
      after = drawn(tab, "#wedge-0")
      if gap(after) < gap(before) { continue }
      if after != before { tab.press("ctrl+z") }
      break
    }
  }
}

fn steer(tab: BrowserTab, wanted: Stance) {
  close_in(
    tab,
    ["right", "left", "shift+right", "shift+left"],
    at => at.tip.distance_to(wanted.tip),
  )
  close_in(
    tab,
    ["down", "up", "shift+down", "shift+up"],
    at => vector.wrapped(at.angle - wanted.angle).abs(),
  )
}

test "the keys alone can set a wedge on a hint" {
  set_time_limit(120s)
  tab = player.open_at_order(4)
  tab.press("h")
  hint = drawn(tab, ".hint")
  tab.press("n")
  for _ in 0..200 {
    if drawn(tab, "#wedge-0").tip.distance_to(hint.tip) < 12.0 { break }
    tab.press("right")
  }

  steer(tab, hint)
  expect drawn(tab, "#wedge-0") == hint
}

test "wherever the mouse can move and turn a wedge to, the keys can too" {
  set_time_limit(120s)
  tab = open_tab("/")
  click_at(tab, -30, 215)
  var rng = random.new(1)
  for _ in 0..6 {
    start = drawn(tab, "#wedge-0")
    middle = start.behind(36)
    player.drag(tab, (middle.x, middle.y), (middle.x + F64(rng.between(-25, 25)), middle.y))
    knob = drawn(tab, "#wedge-0").behind(88)
    player.drag(tab, (knob.x, knob.y), (knob.x + F64(rng.between(-20, 20)), knob.y))
    wanted = drawn(tab, "#wedge-0")
    expect wanted != start
    while drawn(tab, "#wedge-0") != start { tab.click("Undo") }

    steer(tab, wanted)
    expect drawn(tab, "#wedge-0") == wanted
  }
}

// Whether the wedge that has the focus is marked, either as the selected one or by a ring.
fn is_focus_marked(tab: BrowserTab) -> Bool {
  tab.is_visible(css(".wedge.selected:focus, .wedge:focus .focus-ring"))
}

test "a wedge that's let go of still shows that it has the focus" {
  tab = open_tab("/")
  tab.press("n")
  tab.press_in(css("#wedge-0"), "escape")
  expect tab.is_focused(css("#wedge-0")) and is_focus_marked(tab)
}

test "whatever keys are pressed, a wedge that has the focus shows it, and no other has a ring" {
  set_time_limit(120s)
  tab = open_tab("/")
  keys = ["n", "n", "tab", "shift+tab", "shift+tab", "escape", "delete", "ctrl+z", "right"]
  var rng = random.new(1), times_focused = 0
  for _ in 0..80 {
    tab.press(keys[rng.below(keys.size)])
    expect not tab.is_visible(css(".wedge:not(:focus) .focus-ring"))
    if tab.count(css(".wedge:focus")) == 0 {
      tab.focus(css("#wedge-0"))
      continue
    }

    times_focused += 1
    expect is_focus_marked(tab)
  }

  expect times_focused > 40
}

test "a turn that's refused says why, and isn't a step to undo" {
  set_time_limit(120s)
  tab = open_tab("/")
  click_at(tab, 106, 115)
  expect tally(tab) == "0 + 6" and tab.is_visible("There's no room for a wedge there.")
  for x in [-51.0, -6.0] { click_at(tab, x, 215) }

  for key in ["up", "down"] { tab.press(key) }

  expect tab.texts(css(".notice p")) == []
  tab.press("down")
  expect tab.is_visible("Another wedge is in the way.") and drawn(tab, "#wedge-1").angle == -90.0
  tab.click("Undo")
  expect drawn(tab, "#wedge-1").angle == -95.0 and tab.texts(css(".notice p")) == []
}

// In the table's order, each tool can be used when its turn comes.
test "every tool abandons a drag, so letting go afterward does nothing" {
  set_time_limit(120s)
  tab = open_tab("/")
  tab.set_frame_rate(4)
  for tool in Tool.all {
    carry(tab, (160, 405), (30, 245))
    expect is_wedge_at(tab, 5, 30, 210)
    key = tool.keys.replace("mod", "ctrl")
    if key == "" { tab.press_in(tool.label, "enter") } else { tab.press(key) }
    tab.pointer_up()
    expect is_wedge_at(tab, 5, 160, 366)
  }
}
